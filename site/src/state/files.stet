// Atlases that come from, or go to, somewhere other than this browser.
import json
import widgets/dialog
import widgets/toasts
import ../rules/atlas { Atlas }
import ../rules/example
import ./document
import ./pen
import ./playhead
import ./searches
import ./selection

pub fn download() {
  Files.download(
    Files.from_bytes(
      "parish-atlas.json",
      "application/json",
      json.encode(document.saved.contents()),
    )
  )
}

pub action open(file: File) {
  queue if running

  text = await Files.read_text(file)
  opened = Atlas.from_file(text else "") catch fault {
    why = match fault {
      :damaged => "isn't an atlas, or it's damaged."
      :repeats(name) => "has two called {name}. Rename one in the file, and open it again."
    }

    return toasts.show("{Files.name(file)} {why}", kind: :error)
  }

  _ = await switch_to(opened, "Open {Files.name(file)}?")
}

pub action start_blank() {
  skip if running

  _ = await switch_to(Atlas(), "Start a blank atlas?")
}

pub action open_example() {
  skip if running

  if await switch_to(example.atlas(), "Open the example?") { searches.choose_first() }
}

// Undo doesn't outlast a reload, so this asks before it replaces someone's own work. Returns false
// if the answer is no.
fn switch_to(next: Atlas, question: Str) -> Bool {
  if document.saved != example.atlas() and document.saved != Atlas() {
    detail = "It will replace the atlas that's open. To keep that one, download it first."
    if not await dialog.confirm(question, detail: detail, accept: "Replace", is_destructive: true) {
      return false
    }
  }

  document.change(it => it = copy next)
  selection.clear()
  pen.take_up(if next.townlands.is_empty() { :sketch } else { :select })
  playhead.go_to(next.searches.values().first()?.years.first else document.period.first)
  true
}
