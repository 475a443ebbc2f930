// The atlas that's open. Every edit goes through `change`, which saves it and lets it be undone.
import locale
import storage
import extra/undo
import ../rules/atlas { Atlas }
import ../rules/chronicle
import ../rules/example
import ../rules/land { TownlandId }
import ../rules/outlines
import ./unreadable

pub const storage_key = "atlas"

var history = undo.History<Atlas>.new(max_steps: 200)

// The atlas as it would be if the handle that's being dragged were let go now.
var draft: Atlas? = none

// The atlas with changes that the browser doesn't have, and what it held when it refused them.
var unsaved: Atlas? = none
var stored_at_failure: Text? = none

// Another tab has saved since then, so this one writes nothing more until it's reloaded.
pub var is_overtaken = false

// Undoing past another tab's edit would erase that edit.
live store = storage.slot(
  storage_key,
  example.atlas().contents(),
  shows_notice: false,
  on.outside_change: start_afresh(),
)

// A slot that has failed to save stops following other tabs.
live other_tabs = storage.watch(storage_key, on.outside_change: check_if_overtaken())

pub live saved = @unsaved else Atlas.from_contents(@store.value)
pub live atlas = @draft else @saved
pub live is_unsaved = @unsaved is not none
pub live can_undo = @history.can_undo()
pub live can_redo = @history.can_redo()

pub live period = @saved.period()

pub live changes = chronicle.changes(@atlas)

// In the order of their names.
pub live townlands = by_name(@saved)

fn by_name(atlas: Atlas) -> List<TownlandId> {
  var ids = atlas.townlands.keys()
  locale.sort_by(edit ids, id => atlas.townland(id).name)
  ids
}

// Tracing is the slow part of drawing, so it follows the land alone and not the whole atlas.
live land = @saved.land
pub live map = outlines.trace(@land)

fn start_afresh() {
  @history.clear()
  @draft = none
}

// Drops any draft, and catches up with what other tabs have saved.
fn latest() -> Atlas {
  @draft = none
  @store.read_again()
  if @store.is_unreadable { unreadable.look_again() }
  @saved
}

fn check_if_overtaken() {
  if @is_unsaved and Storage.get(:local, storage_key) is some(text) and text != @stored_at_failure {
    @is_overtaken = true
  }
}

fn save(next: Atlas) {
  // A tab that was frozen may not have heard of another's save.
  check_if_overtaken()
  if not @is_overtaken { @store.set(next.contents()) }
  if @is_overtaken or @store.has_failed {
    @unsaved = next
    @stored_at_failure = Storage.get(:local, storage_key)
  } else {
    @unsaved = none
  }
}

// Erases what the browser holds. The open atlas takes its place, unless that's just the example.
pub fn replace_stored() {
  open = copy @saved
  _ = Storage.set(:local, storage_key, none)
  if @is_unsaved or open != example.atlas() { save(open) }
}

pub fn drop_preview() { @draft = none }

// Shows an edit without making it.
pub fn preview<E>(make_change: fn(edit Atlas) fails E) fails E {
  var next = copy @saved
  make_change(edit next)
  @draft = next
}

// An edit that fails partway leaves the atlas as it was.
pub fn change<E>(make_change: fn(edit Atlas) fails E) fails E {
  var next = latest()
  make_change(edit next)
  if next == @saved { return }
  @history.record(@saved)
  save(next)
}

pub fn step_back() {
  var next = latest()
  if @history.undo(edit next) { save(next) }
}

pub fn step_forward() {
  var next = latest()
  if @history.redo(edit next) { save(next) }
}
