import ../rules/atlas { Search }
import ../rules/events { LifeEvent }
import ../rules/land { TownlandId }
import ../rules/refusal { read_name, read_span }
import ../rules/years { Span }
import ../state/document
import ../state/forms { SearchPurpose }
import ../state/playhead
import ../state/searches
import ../state/selection
import ./form { FormDialog, YearFields }

// What's in the form's fields. `place` is a townland's id.
data Fields {
  name: Text = "",
  sought: LifeEvent = :birth,
  place: Int? = none,
  first: Text = "",
  last: Text = "",
}

fn fields_for(purpose: SearchPurpose) -> Fields {
  match purpose {
    :new_person => Fields { place: selection.townlands.first().map(townland => Int(townland)) }
    :another_event(id) => person_in(document.atlas.search(id))
    :change(id) => {
      search = document.atlas.search(id)
      Span { first, last } = search.years
      Fields { ..person_in(search), sought: search.event, first: "{first}", last: "{last}" }
    }
  }
}

fn person_in(search: Search) -> Fields {
  Fields { name: search.name, place: search.townland.map(townland => Int(townland)) }
}

pub view SearchForm(purpose: SearchPurpose) {
  var fields = fields_for(purpose)
  live title = match purpose {
    :new_person => "Look for someone new"
    :another_event(_) => "Look for another event"
    :change(_) => "What's known of the {@fields.sought.name}"
  }

  fn save() {
    forms.submit(it => {
      search = Search {
        name: read_name(@fields.name, "the person's name"),
        townland: @fields.place.map(number => TownlandId(number)),
        years: read_span(@fields.first, @fields.last),
        event: @fields.sought,
      }

      if purpose is :change(id) {
        it.change_search(id, search)
        playhead.go_within(search.years)
      } else {
        searches.choose(it.add_search(search), search)
      }
    })
  }

  <FormDialog
    title={@title}
    accept="Save"
    remove={if purpose is :change(_) { "Delete" } else { none }}
    on.submit={save()}
    on.remove={if purpose is :change(id) { forms.submit(it => it.remove_search(id)) }}
  >
    <label>"Name" <input autofocus autocomplete="off" value={edit @fields.name}/></label>
    <label>
      "Event"
      <select value={edit @fields.sought}>
        for choice in LifeEvent.all { <option value={choice.name}>{choice.title}</option> }
      </select>
    </label>
    <label>
      "Townland"
      <select value={edit @fields.place}>
        <option value="">"Not known yet"</option>
        for townland in document.townlands key Int(townland) {
          <option value={Int(townland)}>{document.atlas.townland(townland).name}</option>
        }
      </select>
    </label>
    <YearFields
      first={edit @fields.first}
      last={edit @fields.last}
      first_label="Earliest year"
      last_label="Latest year"
    />
  </FormDialog>
}
