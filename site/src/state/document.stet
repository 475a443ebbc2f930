// The atlas that's open. Every edit goes through `change`, which saves it and lets it be undone.
import locale
import storage
import extra/undo
import ../rules/atlas { Atlas }
import ../rules/chronicle
import ../rules/example
import ../rules/land { TownlandId }
import ../rules/outlines

var history = undo.History<Atlas>.new(max_steps: 200)

// The atlas as it would be if the handle that's being dragged were let go now.
var draft: Atlas? = none

// Undoing past another tab's edit would erase that edit.
live store = storage.slot(
  "atlas",
  example.atlas().contents(),
  shows_notice: false,
  on.outside_change: start_afresh(),
)

pub live saved = Atlas.from_browser(@store.value)
pub live atlas = @draft else @saved
pub live is_unreadable = @store.is_unreadable
pub live is_unsaved = @store.has_failed
pub live can_undo = @history.can_undo()
pub live can_redo = @history.can_redo()

pub live period = @saved.period()

pub live changes = chronicle.changes(@atlas)

// In the order of their names.
pub live townlands = by_name(@saved)

fn by_name(atlas: Atlas) -> List<TownlandId> {
  var ids = atlas.townlands.keys()
  locale.sort_by(edit ids, id => atlas.townland(id).name)
  ids
}

// Tracing is the slow part of drawing, so it follows the land alone and not the whole atlas.
live land = @saved.land
pub live map = outlines.trace(@land)

fn start_afresh() {
  @history.clear()
  @draft = none
}

// Drops any draft, and catches up with what other tabs have saved.
fn latest() -> Atlas {
  @draft = none
  @store.read_again()
  @saved
}

pub fn drop_preview() { @draft = none }

// Shows an edit without making it.
pub fn preview<E>(make_change: fn(edit Atlas) fails E) fails E {
  var next = copy @saved
  make_change(edit next)
  @draft = next
}

// An edit that fails partway leaves the atlas as it was.
pub fn change<E>(make_change: fn(edit Atlas) fails E) fails E {
  var next = latest()
  make_change(edit next)
  if next == @saved { return }
  @history.record(@saved)
  @store.set(next.contents())
}

pub fn step_back() {
  var next = latest()
  if @history.undo(edit next) { @store.set(next.contents()) }
}

pub fn step_forward() {
  var next = latest()
  if @history.redo(edit next) { @store.set(next.contents()) }
}
