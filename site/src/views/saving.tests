// What becomes of someone's work when the browser can't save it, or the page can't read it.
import random
import test_tabs { BrowserTab, css, open_tab, wait }
import ../rules/atlas { Atlas, Search }
import ../rules/example
import ../rules/samples { atlas_of, glebe }
import ../rules/years { Span }
import ./steps {
  add_register, answer, downloaded, edit_search, look_for, open_file, open_on, open_on_text,
  saved_in, start_blank, text_of,
}

with test_tabs

const failed = "This browser couldn't save your changes. Download the atlas to keep them."

const overtaken = "Your changes aren't saved, because another tab has changed the atlas."
  + " Download this one to keep them, or reload to see the other tab's."

fn warnings(tab: BrowserTab) -> List<Text> { tab.texts(css("header [role=alert]")) }

fn people(tab: BrowserTab) -> List<Text> {
  tab.texts(css(".person option")).map(option => option.replace(", birth", ""))
}

fn fail_to_save_biddy(tab: BrowserTab) {
  tab.set_storage_full(true)
  edit_search(tab, [("Name", "Biddy Moran")])
  tab.set_storage_full(false)
}

fn expect_biddy_in_1867(tab: BrowserTab) {
  expect people(tab)[0] == "Biddy Moran"
  expect tab.texts(css(".question b")) == ["Derrylea", "1857–1867"]
}

test "two tabs editing at once keep each other's work" {
  (tab, other) = (open_tab("/"), open_tab("/"))
  tab.click("Edit this birth")
  tab.type("Name", "Biddy")
  look_for(other, "Nora", "Cloonagh", "1845", "1854")
  tab.click("Save")
  expect other.texts(css(".person option"))
    == ["Biddy, birth", "Patrick Gallagher, birth", "Bridget Moran, marriage", "Nora, birth"]
  expect other.is_disabled("Undo")
}

test "when the browser can't save, the page says so and keeps the work to download" {
  tab = open_tab("/")
  tab.set_storage_full(true)
  look_for(tab, "Nora", "Cloonagh", "1845", "1854")
  expect tab.has_text(css("header"), "This browser couldn't save")
  edit_search(tab, [("Name", "Honora")])
  tab.click("Download")
  expect tab.downloads()[0].text().contains("Honora")
}

test "a tab that failed to save keeps its changes, and leaves another tab's alone" {
  set_time_limit(120s)
  tab = open_tab("/")
  fail_to_save_biddy(tab)
  other = open_tab("/")
  add_register(other, "Glenavarra loose leaves", "Glenavarra", "1860", "1861")
  edit_search(tab, [("Latest year", "1867")])

  with_leaves: List<Text> = [
    "Kilbrannan baptisms, vol. 2: 1857–1859",
    "Glenavarra loose leaves: 1860–1861",
    "Glenavarra baptisms: 1862–1866",
    "Ballinroe civil births: 1864–1866",
  ]
  expect answer(other) == with_leaves
  expect_biddy_in_1867(tab)
  expect warnings(tab) == [overtaken] and downloaded(tab).contains("Biddy Moran")
  tab.reload()
  expect answer(tab) == with_leaves and warnings(tab).is_empty()
}

test "if no other tab has saved, the next edit saves both changes" {
  tab = open_tab("/")
  fail_to_save_biddy(tab)
  edit_search(tab, [("Latest year", "1867")])
  expect warnings(tab).is_empty()
  tab.reload()
  expect_biddy_in_1867(tab)
}

fn atlas_with(name: Str) -> Atlas {
  var made = atlas_of([])
  _ = made.add_search(Search { name, townland: glebe, years: Span(1850, 1859) })
  made
}

type Write = form | undo | redo | file | blank
type OtherTab = is_idle | saves | saves_unheard

test "after a failed save, every way of changing the atlas is saved just if no other tab has saved" {
  set_time_limit(120s)
  (write, other) = (Write.all[each(0..Write.all.size)], OtherTab.all[each(0..OtherTab.all.size)])
  tab = open_on(atlas_with("Nora"))
  tab.set_storage_full(true)
  for name in ["First", "Second", "Third"] { edit_search(tab, [("Name", name)]) }
  tab.click("Undo")
  tab.set_storage_full(false)
  if other != :is_idle {
    tab.store(:local, "atlas", text_of(atlas_with("Theirs")), is_heard: other == :saves)
  }

  match write {
    :form => edit_search(tab, [("Name", "Typed")])
    :undo => tab.click("Undo")
    :redo => tab.click("Redo")
    :file => open_file(tab, text_of(atlas_with("Opened")))
    :blank => start_blank(tab)
  }

  if write is :file | :blank { tab.click("Replace") }
  mine = match write {
    :form => atlas_with("Typed")
    :undo => atlas_with("First")
    :redo => atlas_with("Third")
    :file => atlas_with("Opened")
    :blank => Atlas()
  }

  expect downloaded(tab) == text_of(mine)
  if other == :is_idle {
    expect saved_in(tab) == mine and warnings(tab).is_empty()
  } else {
    expect saved_in(tab) == atlas_with("Theirs") and warnings(tab) == [overtaken]
  }
}

type Step = save | fail_to_save | reload

// A name that a tab couldn't save, and how many saves the browser had taken by then.
data Pending { name: Text, saves: Int }

// Opening tabs is slow, so this takes a few long walks and not many short ones.
test "two tabs agree with a plain account of what each has saved" {
  set_time_limit(180s)
  var rng = random.new(each(1, 2, 3, 4))
  tabs = [open_on(atlas_with("Nora")), open_tab("/")]
  var stored = "Nora", saves = 0
  var pending: List<Pending?> = [none, none]
  for i in 0..40 {
    (side, step, name) = (rng.below(2), Step.all[rng.below(Step.all.size)], "Name {i}")
    if step == :reload {
      tabs[side].reload()
      pending[side] = none
    } else {
      tabs[side].set_storage_full(step == :fail_to_save)
      edit_search(tabs[side], [("Name", name)])
      tabs[side].set_storage_full(false)
      seen = pending[side]?.saves else saves
      if step == :fail_to_save or seen < saves {
        pending[side] = Pending { name, saves: seen }
      } else {
        pending[side] = none
        stored = name
        saves += 1
      }
    }

    expect saved_in(tabs[0]) == atlas_with(stored)
    for at, tab in tabs {
      expect people(tab) == [pending[at]?.name else stored]
      expect warnings(tab).join("") == match pending[at] {
        none => ""
        some(unsaved) => if unsaved.saves < saves { overtaken } else { failed }
      }
    }
  }
}

// What each of the warnings' download buttons gives, in the order that they're shown.
fn offered(tab: BrowserTab) -> List<Text> {
  before = tab.downloads().size
  for label in tab.texts(css("header .alert button")) {
    if label.starts_with("Download") { tab.click(label) }
  }

  // A browser begins only so many downloads at once.
  wait(2s)
  tab.downloads()[before..].map(file => file.body.utf8() else panic("it isn't text"))
}

fn discard_first(tab: BrowserTab) {
  tab.click("Discard the unreadable save")
  tab.click("Discard")
}

test "a damaged save is reported" {
  tab = open_on_text(`{"townlands": 7}`)
  expect tab.has_text(css("header"), "couldn't be read")
}

test "a save that can't be read is offered as it was stored, until it's discarded" {
  set_time_limit(120s)
  var broken = example.atlas()
  bridget = broken.searches.keys()[0]
  broken.change_search(bridget, Search { ..broken.search(bridget), name: "Nora" })
  (before, some(after)) = text_of(broken).cut_text(`"Derrylea"`) else panic("there's no Derrylea")
  (between, some(rest)) = after.cut_text("1859") else panic("its clip doesn't end in 1859")
  text = "{before}\"Derrylea\"{between}1860{rest}"

  tab = open_on_text(text)
  expect offered(tab) == [text]
  edit_search(tab, [("Name", "Biddy")])
  expect offered(tab) == [text]
  tab.reload()
  expect offered(tab) == [text] and people(tab)[0] == "Biddy"

  open_file(tab, text.replace(`"first":1800,"last":1860`, `"first":1800,"last":1859`))
  tab.click("Replace")
  expect people(tab)[0] == "Nora"

  tab.click("Discard the unreadable save")
  tab.click("Cancel")
  expect offered(tab) == [text]
  discard_first(tab)
  expect warnings(tab).is_empty()
  tab.reload()
  expect warnings(tab).is_empty() and people(tab)[0] == "Nora"
}

type Mishap = damage | save | fail_to_save | reload | discard

test "every save that can't be read is offered in every tab, until that one is discarded" {
  set_time_limit(180s)
  var rng = random.new(each(1, 2, 3, 4))
  tabs = [open_on(atlas_with("Nora")), open_tab("/")]
  var kept = List<Text>()
  for i in 0..30 {
    (tab, step) = (tabs[rng.below(2)], Mishap.all[rng.below(Mishap.all.size)])
    match step {
      // Whatever writes over a save that's still in place isn't this page.
      :damage => if not kept.has(tab.stored(:local, "atlas") else "") {
        kept.push("\u{feff} \{\"Clúain\":\r\n{i}\u{0} ")
        tab.store(:local, "atlas", kept[kept.size - 1])
      }
      :save | :fail_to_save => {
        tab.set_storage_full(step == :fail_to_save)
        edit_search(tab, [("Name", "Name {i}")])
        tab.set_storage_full(false)
      }
      :reload => tab.reload()
      :discard => if offered(tab).first() is some(first) {
        discard_first(tab)
        kept.retain(text => text != first)
      }
    }

    for either in tabs { expect offered(either).sorted() == kept.sorted() }
  }
}

test "saves that an earlier build put aside are offered, even an empty one" {
  tab = open_on(atlas_with("Nora"))
  for (key, text) in [("atlas.unread", "\{"), ("atlas.unread.2", "")] {
    tab.store(:local, key, text)
  }

  tab.reload()
  expect offered(tab) == ["\{", ""]
}

test "a save that there's no room to put aside isn't written over, and discarding it makes room" {
  set_time_limit(120s)
  text = "x".repeat(3_000_000)
  tab = open_on_text(text)
  edit_search(tab, [("Name", "Biddy")])
  expect warnings(tab)[0] == failed and offered(tab) == [text]
  discard_first(tab)
  expect warnings(tab).is_empty()
  tab.reload()
  expect warnings(tab).is_empty() and people(tab)[0] == "Biddy"
}

test "discarding takes neither the open atlas nor one that's saved while the page is asking" {
  is_saved_meanwhile = each(false, true)
  tab = open_on(atlas_with("Nora"))
  tab.store(:local, "atlas", "damaged")
  tab.click("Discard the unreadable save")
  if is_saved_meanwhile {
    tab.store(:local, "atlas", text_of(atlas_with("Theirs")), is_heard: false)
  }

  tab.click("Discard")
  tab.reload()
  expect people(tab) == [if is_saved_meanwhile { "Theirs" } else { "Nora" }]
  expect warnings(tab).is_empty()
}

test "an unreadable save can be discarded before any edit, though the browser is full" {
  tab = open_on_text("damaged")
  tab.set_storage_full(true)
  discard_first(tab)
  expect warnings(tab).is_empty()
  tab.reload()
  expect warnings(tab).is_empty()
}

test "an unreadable save that a frozen tab never heard of is offered once its edit puts that aside" {
  tab = open_on(atlas_with("Nora"))
  tab.store(:local, "atlas", "damaged", is_heard: false)
  edit_search(tab, [("Name", "Biddy")])
  expect offered(tab) == ["damaged"]
}
