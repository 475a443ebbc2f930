import ../rules/atlas { Search, SearchId }
import ../rules/events { LifeEvent }
import ../rules/land { TownlandId }
import ../rules/refusal { read_name, read_span }
import ../state/searches
import ../state/document
import ../state/forms
import ../state/selection
import ./form { FormDialog, YearFields }

pub view SearchForm(id: SearchId?) {
  live saved = if id is some(known) { document.atlas.searches.get(known) } else { none }
  var name = @saved?.name else ""
  var sought = @saved?.event else LifeEvent.birth
  live likely_place = if id is none { selection.townlands.first() } else { @saved?.townland }
  var place: Int? = @likely_place.map(townland => Int(townland))
  var first = @saved.map(search => "{search.years.first}") else ""
  var last = @saved.map(search => "{search.years.last}") else ""

  fn save() {
    forms.submit(it => {
      search = Search {
        name: read_name(@name, "the person's name"),
        townland: @place.map(number => TownlandId(number)),
        years: read_span(@first, @last),
        event: @sought,
      }

      if id is some(known) {
        it.change_search(known, search)
      } else {
        searches.choose(it.add_search(search), search)
      }
    })
  }

  <FormDialog
    title={if id is none { "Look for someone new" } else { "What's known of the {@sought.name}" }}
    accept="Save"
    remove={if id is none { none } else { "Delete" }}
    on.submit={save()}
    on.remove={if id is some(known) { forms.submit(it => it.remove_search(known)) }}
  >
    <label>"Name" <input autofocus autocomplete="off" value={edit @name}/></label>
    <label>
      "Event"
      <select value={edit @sought}>
        for choice in LifeEvent.all { <option value={choice.name}>{choice.title}</option> }
      </select>
    </label>
    <label>
      "Townland"
      <select value={edit @place}>
        <option value="">"Not known yet"</option>
        for townland in document.townlands key Int(townland) {
          <option value={Int(townland)}>{document.atlas.townland(townland).name}</option>
        }
      </select>
    </label>
    <YearFields
      first={edit @first}
      last={edit @last}
      first_label="Earliest year"
      last_label="Latest year"
    />
  </FormDialog>
}
