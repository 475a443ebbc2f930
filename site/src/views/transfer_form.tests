import test_tabs { BrowserTab, css, open_tab, role }
import ../rules/atlas { Atlas }
import ../rules/districts { Name }
import ./steps {
  answer, edit_search, fill, finish_transfer, ground, open_on, problem, save_form, track, transfer,
}

with test_tabs

test "a split moves every selected townland to a new parish from its year" {
  tab = open_tab("/")
  tab.key_down("shift")
  tab.click(ground("Cloonagh"))
  tab.key_up("shift")
  expect tab.texts(css(".inspector p")) == ["Cloonagh and Derrylea"]
  transfer(tab, "Newtown", "1858")
  expect track(tab, "Derrylea")
    == ["Kilbrannan 1800–1857", "Newtown 1858–1859", "Glenavarra from 1860"]
  expect track(tab, "Cloonagh")
    == ["Kilbrannan 1800–1857", "Newtown 1858–1901", "Kilcolm from 1902"]
  expect answer(tab).last() == "Gap: 1858–1861"
  expect tab.name_of(css("#sheet")) == "Parishes in 1858"
  tab.click("Undo")
  expect tab.count(css(".legend li")) == 5 and tab.is_disabled("Undo")
}

test "townlands can be chosen in the form, and can move for a few years only" {
  tab = open_tab("/")
  tab.click("Split or transfer")
  tab.press_in("Townlands that move", "backspace")
  tab.click("Transfer")
  expect problem(tab) == "Enter at least one townland."
  tab.type("Townlands that move", "fah")
  tab.click(role(:option, "Faha"))
  finish_transfer(tab, "Castlederry", "1870", last: "1874", kind: :registration)
  expect track(tab, "Faha")
    == ["+", "Ballinroe 1864–1869", "Castlederry 1870–1874", "Ballinroe from 1875"]
}

test "a townland whose name is typed in full moves, though it wasn't picked from the list" {
  tab = open_tab("/")
  tab.click("Split or transfer")
  tab.type("Townlands that move", "Faha")
  finish_transfer(tab, "Newtown", "1870")
  expect track(tab, "Derrylea").last() == "Newtown from 1870"
  expect track(tab, "Faha").last() == "Newtown from 1870"
}

test "either every townland that the field shows is moved, or none is and the form says why" {
  set_time_limit(120s)
  (typed, is_known) =
    each((" faha ", true), ("Derrylea", true), ("Fah", false), ("Faha, Glebe", false))
  keeps_chip = each(true, false)

  tab = open_tab("/")
  tab.click("Split or transfer")
  if not keeps_chip { tab.press_in("Townlands that move", "backspace") }
  tab.type("Townlands that move", typed)
  finish_transfer(tab, "Newtown", "1870")
  expect problem(tab)
    == if is_known {
      ""
    } else {
      "No townland is called {typed}. Pick each one from the list."
    }

  for name in ["Derrylea", "Faha", "Glebe"] {
    is_shown = typed.trim().equals_no_case_ascii(name) or (keeps_chip and name == "Derrylea")
    expect track(tab, name).has("Newtown from 1870") == (is_known and is_shown)
  }
}

fn in_field(tab: BrowserTab) -> List<Text> {
  tab.texts(css(".chips .chip")).map(chip => chip.replace(" ×", ""))
}

test "a townland that's named twice is in the field once, and one Backspace takes it out" {
  set_time_limit(120s)
  tab = open_tab("/")
  tab.click("Split or transfer")
  for name in ["faha", "FAHA", "derrylea"] {
    tab.type("Townlands that move", name)
    tab.press("enter")
  }

  expect in_field(tab) == ["Derrylea", "Faha"]
  tab.press("backspace")
  finish_transfer(tab, "Newtown", "1870")
  expect track(tab, "Derrylea")
    == ["Kilbrannan 1800–1859", "Glenavarra 1860–1869", "Newtown from 1870"]
  expect track(tab, "Faha") == ["Kilbrannan 1800–1837", "Kilcolm from 1838"]
}

// Begins a transfer of this townland, in the example with a Ballyglebe as well as a Glebe.
fn begin_with_ballyglebe(selected: Str) -> BrowserTab {
  tab = open_tab("/")
  tab.click("Select Ballyara")
  save_form(tab, "Edit this townland", [("Name", "Ballyglebe")])
  tab.click("Select {selected}")
  tab.click("Split or transfer")
  tab
}

test "Enter takes the townland whose whole name is typed, and not one that has it as a part" {
  set_time_limit(120s)
  tab = begin_with_ballyglebe("Derrylea")
  fill(tab, [
    (role(:field, "Parish"), "Kilcolm"),
    ("First year", "1860"),
    ("Townlands that move", "glebe"),
  ])
  tab.press("enter")
  tab.click("Transfer")
  expect track(tab, "Glebe")
    == ["Kilbrannan 1800–1820", "Killasheen 1821–1859", "Kilcolm from 1860"]
  expect track(tab, "Ballyglebe") == ["Killasheen from 1800"]
  edit_search(tab, [("Townland", "Glebe")])
  expect answer(tab) == [
    "Killasheen baptisms: 1857–1859",
    "Kilcolm baptisms: 1860–1866",
    "Ballinroe civil births: 1864–1866",
  ]
}

test "Enter on a townland that's in the field already adds no other, but a click does" {
  set_time_limit(120s)
  tab = begin_with_ballyglebe("Glebe")
  tab.type("Townlands that move", "Glebe")
  tab.press("enter")
  expect in_field(tab) == ["Glebe"] and tab.value("Townlands that move") == ""
  expect problem(tab) == ""
  tab.type("Townlands that move", "Glebe")
  tab.click(role(:option, "Ballyglebe"))
  expect in_field(tab) == ["Glebe", "Ballyglebe"]
}

// A search for "glebe" finds every one of these. They're in the order of the list.
const glebes: List<Name> = ["Ballyglebe", "East Glebe", "Glebe", "Glébe", "Glebe North"]

fn begin_among_glebes(selected: Int) -> BrowserTab {
  var made = Atlas()
  for i, name in glebes {
    _ = made.add_townland(name, [4 * i, 4 * i + 1, 4 * i + 2, 4 * i + 3])
  }

  tab = open_on(made)
  tab.click("Select {glebes[selected]}")
  tab.click("Split or transfer")
  tab
}

test "each whole name that's entered puts that townland in the field once, and no other" {
  set_time_limit(120s)
  selected = each(0..5)
  tab = begin_among_glebes(selected)
  var expected: List<Text> = [glebes[selected]]
  for name in if selected % 2 == 0 { glebes.reversed() } else { glebes } {
    spellings: List<Text> = [name, name.lower_ascii(), " {name} ", "{name.upper_ascii()} "]
    if not expected.has(name) { expected.push(name) }

    // The first adds it, and the second finds it there.
    for i in [selected, selected + 1] {
      tab.type("Townlands that move", spellings[i % 4])
      tab.press("enter")
      expect in_field(tab) == expected and problem(tab) == ""
    }
  }
}

test "the arrows can still choose another townland, and part of a name takes the first that has it" {
  set_time_limit(120s)
  (selected, typed, arrows, added) = each(
    (4, "Glebe", 1, "Ballyglebe"),
    (2, "Glebe", 1, "Ballyglebe"),
    (2, "Glebe", 2, "East Glebe"),
    (2, "gleb", 0, "Ballyglebe"),
    (0, "gleb", 0, "East Glebe"),
  )

  tab = begin_among_glebes(selected)
  tab.type("Townlands that move", typed)
  for _ in 0..arrows { tab.press("down") }
  tab.press("enter")
  expect in_field(tab) == [glebes[selected], added]
}

// Takes Derrylea, which is selected, out of the field, and types Cloonagh there.
fn begin_with_cloonagh(tab: BrowserTab) {
  tab.click("Split or transfer")
  tab.press_in("Townlands that move", "backspace")
  tab.type("Townlands that move", "Cloonagh")
}

const cloonagh_stays = "Cloonagh is already in Kilbrannan then, so no year would change."
  + " If this is a return, the move away has to be entered first."

test "a return is refused until the move away has been entered" {
  set_time_limit(120s)
  tab = open_tab("/")
  begin_with_cloonagh(tab)
  finish_transfer(tab, "Kilbrannan", "1870")
  expect problem(tab) == cloonagh_stays
  tab.click("Cancel")
  expect tab.is_disabled("Undo")

  begin_with_cloonagh(tab)
  finish_transfer(tab, "Templemoyle", "1850")
  begin_with_cloonagh(tab)
  finish_transfer(tab, "Kilbrannan", "1870")
  expect track(tab, "Cloonagh") == [
    "Kilbrannan 1800–1849",
    "Templemoyle 1850–1869",
    "Kilbrannan 1870–1901",
    "Kilcolm from 1902",
  ]
  edit_search(tab, [("Townland", "Cloonagh"), ("Earliest year", "1875"), ("Latest year", "1880")])
  expect answer(tab)
    == ["Kilbrannan baptisms, vol. 2: 1875–1880", "Ballinroe civil births: 1875–1880"]
}

test "one townland that wouldn't move stops a transfer, but one year that changes is enough" {
  set_time_limit(120s)
  tab = open_tab("/")
  tab.click("Split or transfer")
  tab.type("Townlands that move", "Cloonagh")
  finish_transfer(tab, "Kilbrannan", "1870")
  expect problem(tab) == cloonagh_stays
  tab.click("Cancel")
  expect track(tab, "Derrylea") == ["Kilbrannan 1800–1859", "Glenavarra from 1860"]
  expect tab.is_disabled("Undo")

  begin_with_cloonagh(tab)
  finish_transfer(tab, "Kilbrannan", "1870", last: "1905")
  expect track(tab, "Cloonagh") == ["Kilbrannan 1800–1905", "Kilcolm from 1906"]
}
