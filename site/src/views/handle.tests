import test_tabs { css, open_tab, role }
import ../rules/atlas { Atlas, Search }
import ../rules/districts { DistrictId, Register }
import ../rules/samples { atlas_of, clip, glebe, new_parish, old_parish }
import ../rules/years { Span, Year }
import ./steps {
  answer, bridget, carry, click_middle_of, derrylea_handle, open_on, point_at_year, save_form,
  save_in, saved_in, track,
}

with test_tabs

test "the map and the list follow a drag, which is one step to undo" {
  tab = open_tab("/")
  carry(tab, derrylea_handle, 1861)
  expect tab.texts(css(".gaps h3")) == ["Gap: 1861"]
  expect tab.texts(css(".legend li"))[0] == "Kilbrannan 3 townlands"
  point_at_year(tab, derrylea_handle, 1863.0)
  tab.pointer_up()
  expect track(tab, "Derrylea") == ["Kilbrannan 1800–1862", "Glenavarra from 1863"]
  expect tab.texts(css(".summary")) == ["3 books to search, and no gaps"]
  tab.click("Undo")
  expect answer(tab) == bridget and tab.is_disabled("Undo")
}

test "a drag stops short of wiping out the next clip" {
  tab = open_tab("/")
  carry(tab, derrylea_handle, 1795)
  tab.pointer_up()
  expect track(tab, "Derrylea") == ["Kilbrannan 1800", "Glenavarra from 1801"]
}

test "trimming a free end leaves the townland in no parish" {
  tab = open_tab("/")
  carry(tab, "Derrylea leaves Glenavarra", 1865)
  tab.pointer_up()
  expect track(tab, "Derrylea") == ["Kilbrannan 1800–1859", "Glenavarra 1860–1864", "+"]
  expect answer(tab)[1] == "Glenavarra baptisms: 1862–1864"
}

test "Escape, or a call that interrupts a finger, puts the handle back" {
  set_time_limit(120s)
  tab = open_tab("/")
  carry(tab, derrylea_handle, 1870)
  tab.press("escape")
  tab.pointer_up()
  expect answer(tab) == bridget and tab.is_disabled("Undo")

  tab.finger_down(derrylea_handle, 6.0, 10.0)
  tab.finger_move(derrylea_handle, 60.0, 10.0)
  expect answer(tab) != bridget
  tab.cancel_touch()
  expect answer(tab) == bridget and tab.is_disabled("Undo")
}

test "the arrow keys move a handle by a year" {
  tab = open_tab("/")
  tab.press_in(derrylea_handle, "right")
  tab.press("right")
  tab.press("right")
  tab.press("left")
  expect track(tab, "Derrylea") == ["Kilbrannan 1800–1861", "Glenavarra from 1862"]
}

test "the possible years can be dragged too" {
  tab = open_tab("/")
  carry(tab, "Last year of the birth", 1861)
  expect tab.texts(css(".question b"))[1] == "1857–1860"
  tab.pointer_up()
  carry(tab, "First year of the birth", 1845)
  tab.pointer_up()
  expect answer(tab) == [
    "Kilbrannan baptisms, vol. 1: 1845–1846",
    "Kilbrannan baptisms, vol. 2: 1849–1859",
    "Gap: 1847–1848",
    "Gap: 1860",
  ]
}

test "an arrow key that closes a hole goes on to move the same change" {
  tab = open_tab("/")
  save_form(tab, "Derrylea in Glenavarra, from 1860", [("First year", "1862")])
  tab.focus(derrylea_handle)
  for _ in 0..4 { tab.press("left") }
  expect track(tab, "Derrylea") == ["Kilbrannan 1800–1857", "Glenavarra from 1858"]
}

test "a drag is dropped if Undo changes its clips before it's let go" {
  tab = open_tab("/")
  save_form(tab, "Derrylea in Glenavarra, from 1860", [("First year", "1865")])
  carry(tab, derrylea_handle, 1870)
  tab.press("ctrl+z")
  tab.pointer_up()
  expect track(tab, "Derrylea") == ["Kilbrannan 1800–1859", "Glenavarra from 1860"]
}

fn parish_in(atlas: Atlas, year: Int) -> DistrictId? {
  atlas.townland(glebe).history.district_in(:parish, year)
}

test "whatever a handle meets, the arrow keys change just the years that it passes" {
  set_time_limit(300s)

  // Beyond a hole in 1850 is the same parish, or another one.
  beyond = each(old_parish, new_parish)
  was = atlas_of([
    clip(old_parish, 1820, 1849),
    clip(beyond, 1851, 1879),
    clip(old_parish, 1890, none),
  ])

  (handle, key, passed) = each(
    (1, "left", [1849, 1848, 1847]),
    (1, "right", [1850, 1851, 1852]),
    (2, "left", [1850, 1849, 1848]),
    (2, "right", [1851, 1852, 1853]),
  )

  tab = open_on(was)
  tab.focus(css("[data-townland] .handle:nth-child({handle + 1} of .handle) > *"))
  for _ in passed { tab.press(key) }

  // Two clips that join leave no handle to go any further.
  expected = if beyond == old_parish and passed[0] == 1850 { passed[..1] } else { passed[..] }
  now = saved_in(tab)
  for year in 1500..=2099 {
    expect (parish_in(now, year) != parish_in(was, year)) == expected.has(year)
  }
}

// A clip, a register and a birth that all begin in this year.
fn all_from(year: Year) -> Atlas {
  var made = atlas_of([clip(old_parish, 1820, 1849), clip(new_parish, year, none)])
  made.add_register(Register { title: "Baptisms", district: new_parish, years: Span(year, 1900) })
  _ = made.add_search(Search { name: "Nora", townland: glebe, years: Span(year, 1900) })
  made
}

test "no drag is made on years that another tab has changed since it began" {
  set_time_limit(300s)

  // The other tab moves the end that's held, or adds a cut before it, or takes one away.
  (handle, from, to) = each(
    ("Glebe enters District 1", 1855, 1860),
    ("Glebe enters District 1", 1850, 1855),
    ("Glebe enters District 1", 1855, 1850),
    ("First year of Baptisms", 1855, 1860),
    ("First year of the birth", 1855, 1860),
  )

  tab = open_on(all_from(from))
  if handle.contains("Baptisms") { tab.click("Registers") }
  carry(tab, handle, 1870)
  save_in(tab, all_from(to))
  point_at_year(tab, handle, 1875.0)
  tab.pointer_up()
  expect saved_in(tab) == all_from(to)
  expect tab.attribute(handle, "aria-valuetext") == "{to}"

  tab.press_in(handle, "right")
  expect tab.attribute(handle, "aria-valuetext") == "{to + 1}"
}

test "a click on any clip or hole opens its own form, however short it is" {
  set_time_limit(300s)
  size = each(1, 2, 3)
  tab = open_on(atlas_of([
    clip(old_parish, 1800, 1799 + size),
    clip(new_parish, 1800 + size, 1799 + 2 * size),
    clip(old_parish, 1800 + 3 * size, 1919 - size),
  ]))

  for i, first in [1800, 1800 + size, 1800 + 2 * size, 1800 + 3 * size, 1920 - size] {
    click_middle_of(tab, css("[data-townland] .bar:nth-child({i + 1}) .block"))
    expect tab.is_visible("First year") and tab.value("First year") == "{first}"
    tab.press_in("Cancel", "enter")
  }
}

test "a drag opens no form, even if it ends where it began or the handle can't follow it" {
  set_time_limit(120s)
  tab = open_on(atlas_of([clip(old_parish, 1850, 1850), clip(new_parish, 1860, none)]))
  (handle, by_way_of, to) = each(
    ("Glebe enters District 1", 1870, 1860.0),
    ("Glebe enters District 1", 1870, 1865.0),
    ("Glebe enters District 1", 1855, 1851.0),
    ("Glebe enters District 0", 1855, 1870.0),
  )

  carry(tab, handle, by_way_of)
  point_at_year(tab, handle, to)
  tab.pointer_up()
  expect tab.count(css("dialog")) == 0
}

test "a drag whose handle goes from under it leaves nothing behind" {
  set_time_limit(120s)
  tab = open_tab("/")
  carry(tab, derrylea_handle, 1870)
  tab.tap(role(:tab, "Registers"))
  expect tab.count(css(".register")) == 11
  tab.pointer_up()
  expect answer(tab) == bridget and tab.is_disabled("Undo")
}
