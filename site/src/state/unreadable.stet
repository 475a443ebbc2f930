// Saves that this page can't read. Each is kept, and offered, until someone discards it.
import json
import storage
import widgets/dialog
import ../rules/atlas { Contents }
import ./document { storage_key }

pub var texts = find_all()

live other_tabs = storage.watch(storage_key, on.outside_change: look_again())

pub fn look_again() { @texts = find_all() }

// Before the slot writes over such a text, it copies it to "atlas.unread", or "atlas.unread.2" and
// so on. If there's no room for the copy, it doesn't save.
fn keys_put_aside() -> List<Text> {
  Storage.keys(:local).filter(key => key.starts_with("{storage_key}.unread"))
}

fn find_all() -> List<Text> {
  var found = keys_put_aside().filter_map(key => Storage.get(:local, key))
  if Storage.get(:local, storage_key) is some(text) and json.try_decode<Contents>(text) is none {
    found.push(text)
  }

  Set.of(found).keys()
}

pub fn download(text: Str) {
  Files.download(Files.from_bytes("unreadable-atlas.json", "application/json", text))
}

pub action ask_to_discard(text: Text) {
  skip if running

  question = "Discard the unreadable save?"
  detail =
    "It may hold work that's nowhere else, and this can't be undone. Download it first to keep it."
  if await dialog.confirm(question, detail: detail, accept: "Discard", is_destructive: true) {
    discard(text)
  }
}

// This goes by the text, since another tab may have moved it and saved an atlas in its place.
fn discard(text: Str) {
  for key in keys_put_aside() {
    if Storage.get(:local, key) == text { _ = Storage.set(:local, key, none) }
  }

  if Storage.get(:local, storage_key) == text { document.replace_stored() }
  look_again()
}
