// The panel for finding a birth.
import icons { Icon }
import widgets/toasts
import ../rules/atlas { Birth, BirthId }
import ../rules/wording
import ../state/births
import ../state/document
import ../state/forms
import ./results { Results }

action copy_list(text: Text) {
  skip if running

  if await Clipboard.write(text) {
    toasts.show("The checklist is copied.", kind: :success)
  } else {
    toasts.show("This browser wouldn't copy it.", kind: :error)
  }
}

pub view Finder() {
  <div class="finder">
    if births.id is some(id) and births.current is some(birth) {
      <Person id={id}/>
      <Question id={id} birth={birth}/>
      if birth.townland is some(place) {
        <Results townland={document.atlas.townland(place)} possible={birth.years}/>
        <button
          class="copy"
          on.click={copy_list(
            wording.checklist(
              document.atlas,
              birth.name,
              document.atlas.townland(place),
              birth.years,
            )
          )}
        >
          <Icon name={icons.clipboard_list}/>"Copy as a checklist"
        </button>
      } else {
        <p class="muted">"Choose the townland, and the books to search will be listed here."</p>
      }
    } else {
      <p class="muted">
        "Say where someone was born and roughly when, and the books to search will be listed here."
      </p>
      <button class="primary" on.click={forms.open(:birth(none))}>"Look for someone"</button>
    }
  </div>
}

view Person(id: BirthId) {
  <div class="person">
    <select
      aria-label="Looking for"
      value={Int(id)}
      on.change={births.choose(BirthId(value), document.atlas.birth(BirthId(value)))}
    >
      for other, birth in document.atlas.births key Int(other) {
        <option value={Int(other)}>{birth.name}</option>
      }
    </select>
    <button
      class="icon"
      aria-label="Look for someone"
      data-tip="Look for someone new"
      on.click={forms.open(:birth(none))}
    >
      <Icon name={icons.user_plus}/>
    </button>
  </div>
}

view Question(id: BirthId, birth: Birth) {
  live place = birth.townland.map(townland => document.atlas.townland(townland).name)
  live when = if birth.years.size() == 1 { "in" } else { "some time in" }

  <div class="question">
    <p>
      "Born in "
      <b>{@place else "an unknown townland"}</b>
      ", {@when} "
      <b>{birth.years.label()}</b>
    </p>
    <button class="link" aria-label="Edit this birth" on.click={forms.open(:birth(id))}>
      "Edit"
    </button>
  </div>
}
