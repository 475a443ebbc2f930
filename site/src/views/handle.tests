import test_tabs { BrowserTab, css, open_tab }
import ./steps { answer, bridget, carry, point_at_year, track }

with test_tabs

const transfer = "Derrylea enters Glenavarra"

test "the map and the list follow a drag, which is one step to undo" {
  tab = open_tab("/")
  carry(tab, transfer, 1861)
  expect tab.texts(css(".gaps h3")) == ["Gap: 1861"]
  expect tab.texts(css(".legend li"))[0] == "Kilbrannan 3 townlands"
  point_at_year(tab, transfer, 1863.0)
  tab.pointer_up()
  expect track(tab, "Derrylea") == ["Kilbrannan 1800–1862", "Glenavarra from 1863"]
  expect tab.texts(css(".summary")) == ["3 books to search, and no gaps"]
  tab.click("Undo")
  expect answer(tab) == bridget and tab.is_disabled("Undo")
}

test "a drag stops short of wiping out the next clip" {
  tab = open_tab("/")
  carry(tab, transfer, 1795)
  tab.pointer_up()
  expect track(tab, "Derrylea") == ["Kilbrannan 1800", "Glenavarra from 1801"]
}

test "trimming a free end leaves the townland in no parish" {
  tab = open_tab("/")
  carry(tab, "Derrylea leaves Glenavarra", 1865)
  tab.pointer_up()
  expect track(tab, "Derrylea") == ["Kilbrannan 1800–1859", "Glenavarra 1860–1864", "+"]
  expect answer(tab)[1] == "Glenavarra baptisms: 1862–1864"
}

test "Escape, or a call that interrupts a finger, puts the handle back" {
  set_time_limit(120s)
  tab = open_tab("/")
  carry(tab, transfer, 1870)
  tab.press("escape")
  tab.pointer_up()
  expect answer(tab) == bridget and tab.is_disabled("Undo")

  tab.finger_down(transfer, 6.0, 10.0)
  tab.finger_move(transfer, 60.0, 10.0)
  expect answer(tab) != bridget
  tab.cancel_touch()
  expect answer(tab) == bridget and tab.is_disabled("Undo")
}

test "the arrow keys move a handle by a year" {
  tab = open_tab("/")
  tab.press_in(transfer, "right")
  tab.press("right")
  tab.press("right")
  tab.press("left")
  expect track(tab, "Derrylea") == ["Kilbrannan 1800–1861", "Glenavarra from 1862"]
}

test "the possible years can be dragged too" {
  tab = open_tab("/")
  carry(tab, "Last year of the birth", 1861)
  expect tab.texts(css(".question b"))[1] == "1857–1860"
  tab.pointer_up()
  carry(tab, "First year of the birth", 1845)
  tab.pointer_up()
  expect answer(tab) == [
    "Kilbrannan baptisms, vol. 1: 1845–1846",
    "Kilbrannan baptisms, vol. 2: 1849–1859",
    "Gap: 1847–1848",
    "Gap: 1860",
  ]
}

fn begin_glenavarra_in(tab: BrowserTab, year: Str) {
  tab.click("Derrylea in Glenavarra, from 1860")
  tab.type("First year", year)
  tab.click("Save")
}

test "an arrow key that closes a hole goes on to move the same change" {
  tab = open_tab("/")
  begin_glenavarra_in(tab, "1862")
  tab.focus(transfer)
  for _ in 0..4 { tab.press("left") }
  expect track(tab, "Derrylea") == ["Kilbrannan 1800–1857", "Glenavarra from 1858"]
}

test "a drag is dropped if Undo changes its clips before it's let go" {
  tab = open_tab("/")
  begin_glenavarra_in(tab, "1865")
  carry(tab, transfer, 1870)
  tab.press("ctrl+z")
  tab.pointer_up()
  expect track(tab, "Derrylea") == ["Kilbrannan 1800–1859", "Glenavarra from 1860"]
}
