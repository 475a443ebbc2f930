// The panel for finding a birth.
import ../rules/atlas { BirthId }
import ../state/births
import ../state/document
import ./results { Results }

pub view Finder() {
  <div class="finder">
    if births.id is some(id) and births.current is some(birth) {
      <label>
        "Looking for"
        <select value={Int(id)} on.change={births.choose(BirthId(value))}>
          for other, entry in document.atlas.births key Int(other) {
            <option value={Int(other)}>{entry.name}</option>
          }
        </select>
      </label>
      if birth.townland is some(place) {
        <Results townland={document.atlas.townland(place)} possible={birth.years}/>
      }
    }
  </div>
}
