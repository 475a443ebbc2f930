// The atlas that's open. Every edit goes through `change`, which saves it and lets it be undone.
import locale
import storage
import extra/undo
import ../rules/atlas { Atlas }
import ../rules/example
import ../rules/land { TownlandId }
import ../rules/outlines

var history = undo.History<Atlas>.new(max_steps: 200)

// Undoing past another tab's edit would erase that edit.
live store = storage.slot("atlas", example.atlas(), on.outside_change: @history.clear())

pub live atlas = @store.value
pub live is_unreadable = @store.is_unreadable
pub live can_undo = @history.can_undo()
pub live can_redo = @history.can_redo()

pub live period = @atlas.period()

// In the order of their names.
pub live townlands = by_name(@atlas)

fn by_name(atlas: Atlas) -> List<TownlandId> {
  var ids = atlas.townlands.keys()
  locale.sort_by(edit ids, id => atlas.townland(id).name)
  ids
}

// Tracing is the slow part of drawing, so it follows the land alone and not the whole atlas.
live land = @atlas.land
pub live map = outlines.trace(@land)

// An edit that fails partway leaves the atlas as it was.
pub fn change<E>(make_change: fn(edit Atlas) fails E) fails E {
  @store.read_again()
  var next = copy @store.value
  make_change(edit next)
  if next == @store.value { return }
  @history.record(@store.value)
  @store.set(next)
}

pub fn step_back() {
  @store.read_again()
  var next = copy @store.value
  if @history.undo(edit next) { @store.set(next) }
}

pub fn step_forward() {
  @store.read_again()
  var next = copy @store.value
  if @history.redo(edit next) { @store.set(next) }
}
