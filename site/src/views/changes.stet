// The list of splits and transfers.
import ../rules/chronicle { Change }
import ../state/document
import ../state/playhead

pub view Changes() {
  if document.changes.is_empty() {
    <p class="muted">
      "No borders move yet. Select some townlands, and choose “Split or transfer”."
    </p>
  }
  <ol class="changes">
    for i, change in document.changes key i { <Entry change={change}/> }
  </ol>
}

view Entry(change: Change) {
  live tint = if change.move.to is some(to) { document.atlas.district(to).tint } else { none }

  fn show_on_map() {
    playhead.show(change.move.kind)
    playhead.go_to(change.move.year)
  }

  <li data-tint={@tint} class.to-come={change.move.year > playhead.year}>
    <button class="plain" aria-current={playhead.changes_now.has(change)} on.click={show_on_map()}>
      <b>{change.move.year}</b>
      " "
      <span>{change.sentence(document.atlas)}</span>
    </button>
  </li>
}
