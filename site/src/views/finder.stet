// The panel for choosing a search, and reading its answer.
import icons { Icon }
import widgets/toasts
import ../rules/atlas { Search, SearchId, Townland }
import ../rules/search { answer }
import ../rules/wording
import ../state/document
import ../state/forms
import ../state/searches
import ./results { Results }

action copy_list(text: Text) {
  skip if running

  if await Clipboard.write(text) {
    toasts.show("The checklist is copied.", kind: :success)
  } else {
    toasts.show("This browser wouldn't copy it.", kind: :error)
  }
}

pub view Finder() {
  <div class="finder">
    if searches.id is some(id) and searches.current is some(search) {
      <Person id={id}/>
      <Question id={id} search={search}/>
      <button class="link another" on.click={forms.open(:search(:another_event(id)))}>
        "Another event for this person"
      </button>
      if search.townland is some(place) {
        <Findings search={search} townland={document.atlas.townland(place)}/>
      } else {
        <p class="muted">"Choose the townland, and the books to search will be listed here."</p>
      }
    } else {
      <p class="muted">
        "Say where someone was born, married or died, and roughly when. "
        "The books to search will be listed here."
      </p>
      <button class="primary" on.click={forms.open(:search(:new_person))}>
        "Look for someone"
      </button>
    }
  </div>
}

view Person(id: SearchId) {
  <div class="person">
    <select
      aria-label="Looking for"
      value={Int(id)}
      on.change={searches.choose(SearchId(value), document.atlas.search(SearchId(value)))}
    >
      for other, search in document.atlas.searches key Int(other) {
        <option value={Int(other)}>"{search.name}, {search.event.name}"</option>
      }
    </select>
    <button
      class="icon"
      aria-label="Look for someone"
      data-tip="Look for someone new"
      on.click={forms.open(:search(:new_person))}
    >
      <Icon name={icons.user_plus}/>
    </button>
  </div>
}

view Question(id: SearchId, search: Search) {
  live place = search.townland.map(townland => document.atlas.townland(townland).name)
  live when = if search.years.size() == 1 { "in" } else { "some time in" }

  <div class="question">
    <p>
      "{search.event.verb_title} in "
      <b>{@place else "an unknown townland"}</b>
      ", {@when} "
      <b>{search.years.label()}</b>
    </p>
    <button
      class="link"
      aria-label="Edit this {search.event.name}"
      on.click={forms.open(:search(:change(id)))}
    >
      "Edit"
    </button>
  </div>
}

// The page and the checklist are made from the same answer.
view Findings(search: Search, townland: Townland) {
  live found = answer(townland.history, document.atlas.registers, search.event, search.years)

  <Results answer={@found} townland={townland} sought={search.event} possible={search.years}/>
  <button
    class="copy"
    on.click={copy_list(wording.checklist(document.atlas, search, townland, @found))}
  >
    <Icon name={icons.clipboard_list}/>"Copy as a checklist"
  </button>
}
