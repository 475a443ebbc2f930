import ../rules/atlas { Search, SearchId }
import ../rules/events { LifeEvent }
import ../rules/land { TownlandId }
import ../rules/refusal { read_name, read_span }
import ../state/document
import ../state/forms
import ../state/playhead
import ../state/searches
import ../state/selection
import ./form { FormDialog, YearFields }

// A new search can take its name and its townland from another.
pub view SearchForm(id: SearchId?, same_person_as: SearchId? = none) {
  live saved = if id is some(known) { document.atlas.searches.get(known) } else { none }
  live person = if same_person_as is some(other) {
    document.atlas.searches.get(other)
  } else {
    @saved
  }

  var name = @person?.name else ""
  var sought = @saved?.event else LifeEvent.birth
  live likely_place = if @person is none { selection.townlands.first() } else { @person?.townland }
  var place: Int? = @likely_place.map(townland => Int(townland))
  var first = @saved.map(search => "{search.years.first}") else ""
  var last = @saved.map(search => "{search.years.last}") else ""

  live title = match (id, same_person_as) {
    (some(_), _) => "What's known of the {@sought.name}"
    (none, some(_)) => "Look for another event"
    (none, none) => "Look for someone new"
  }

  fn save() {
    forms.submit(it => {
      search = Search {
        name: read_name(@name, "the person's name"),
        townland: @place.map(number => TownlandId(number)),
        years: read_span(@first, @last),
        event: @sought,
      }

      if id is some(known) {
        it.change_search(known, search)
        playhead.go_within(search.years)
      } else {
        searches.choose(it.add_search(search), search)
      }
    })
  }

  <FormDialog
    title={@title}
    accept="Save"
    remove={if id is none { none } else { "Delete" }}
    on.submit={save()}
    on.remove={if id is some(known) { forms.submit(it => it.remove_search(known)) }}
  >
    <label>"Name" <input autofocus autocomplete="off" value={edit @name}/></label>
    <label>
      "Event"
      <select value={edit @sought}>
        for choice in LifeEvent.all { <option value={choice.name}>{choice.title}</option> }
      </select>
    </label>
    <label>
      "Townland"
      <select value={edit @place}>
        <option value="">"Not known yet"</option>
        for townland in document.townlands key Int(townland) {
          <option value={Int(townland)}>{document.atlas.townland(townland).name}</option>
        }
      </select>
    </label>
    <YearFields
      first={edit @first}
      last={edit @last}
      first_label="Earliest year"
      last_label="Latest year"
    />
  </FormDialog>
}
