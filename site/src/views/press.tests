// What a press on a handle comes to: a click, a scroll or a drag.
import random
import test_tabs { BrowserTab, css, open_blank_tab, open_tab }
import ./steps { answer, bridget, derrylea_handle, track }

with test_tabs

const derrylea: List<Text> = ["Kilbrannan 1800–1859", "Glenavarra from 1860"]

// The timeline begins below the window, so this scrolls down to it.
fn open_on_phone() -> BrowserTab {
  tab = open_blank_tab()
  tab.add_touch_screen()
  tab.resize(390, 800)
  tab.visit("/")
  tab.scroll_by(css("h1"), 0.0, 500.0)
  tab
}

// A press on the middle of a handle. `x` and `y` are in the window, since the handle may move.
data Hold { tab: BrowserTab, handle: Text, is_finger: Bool, x: F64, y: F64 }

fn hold(tab: BrowserTab, handle: Str, is_finger: Bool) -> Hold {
  tab.hover(handle)
  box = tab.bounding_box(handle)
  (x, y) = (box.width / 2.0, box.height / 2.0)
  if is_finger {
    tab.finger_down(handle, x, y)
  } else {
    tab.point_at(handle, x, y)
    tab.pointer_down()
  }

  Hold { tab, handle, is_finger, x: box.x + x, y: box.y + y }
}

// These are pixels from where the press began.
fn Hold.go(self, right: Int, down: Int) {
  box = @tab.bounding_box(@handle)
  (x, y) = (@x + F64(right) - box.x, @y + F64(down) - box.y)
  if @is_finger { @tab.finger_move(@handle, x, y) } else { @tab.point_at(@handle, x, y) }
}

fn Hold.let_go(self) {
  if @is_finger { @tab.finger_up() } else { @tab.pointer_up() }
}

// How far the tracks have been scrolled.
fn scrolled(tab: BrowserTab) -> F64 {
  tab.bounding_box(css(".scroller")).y - tab.bounding_box(css(".tracks")).y
}

test "a swipe up from a handle scrolls the timeline, and changes nothing" {
  set_time_limit(300s)
  handle = each(
    derrylea_handle,
    "Derrylea leaves Glenavarra",
    "Last year of Kilbrannan baptisms, vol. 1",
    "Last year of the birth",
  )

  tab = open_on_phone()
  if handle.contains("baptisms") { tab.click("Registers") }
  finger = hold(tab, handle, true)
  before = scrolled(tab)
  finger.go(-8, -100)
  finger.let_go()
  expect tab.is_disabled("Undo") and tab.count(css("dialog")) == 0
  expect scrolled(tab) > before + 50.0
  tab.click("Parishes")
  expect track(tab, "Derrylea") == derrylea and answer(tab) == bridget
}

test "a tap or a click that slips opens a clip's form, and changes no date" {
  set_time_limit(120s)
  (is_finger, slip) = each((true, 6), (true, -6), (false, 4), (false, -4))
  tab = if is_finger { open_on_phone() } else { open_tab("/") }
  if not is_finger { tab.resize(1366, 768) }
  press = hold(tab, derrylea_handle, is_finger)
  press.go(slip, 0)
  press.let_go()
  expect tab.texts(css("dialog h2")) == ["Parish of Derrylea"]
  tab.click("Cancel")
  expect track(tab, "Derrylea") == derrylea and tab.is_disabled("Undo")
}

test "a click on each side of a handle opens the clip on that side" {
  set_time_limit(120s)
  tab = open_tab("/")
  tab.resize(1366, 768)
  for (right, first, last) in [(-3.0, "1800", "1859"), (3.0, "1860", "")] {
    box = tab.bounding_box(derrylea_handle)
    tab.point_at(derrylea_handle, box.width / 2.0 + right, box.height / 2.0)
    tab.pointer_down()
    tab.pointer_up()
    expect tab.value("First year") == first and tab.value("Last year") == last
    tab.click("Cancel")
  }

  expect tab.is_disabled("Undo")
  tab.press_in(derrylea_handle, "left")
  expect track(tab, "Derrylea") == ["Kilbrannan 1800–1858", "Glenavarra from 1859"]
}

test "a finger's drag can come back to the year next to where it began" {
  set_time_limit(120s)
  tab = open_on_phone()
  finger = hold(tab, derrylea_handle, true)
  finger.go(30, 0)
  finger.go(2, 0)
  finger.let_go()
  expect track(tab, "Derrylea") == ["Kilbrannan 1800–1860", "Glenavarra from 1861"]
  expect tab.texts(css(".gaps h3")) == ["Gap: 1861"] and tab.count(css("dialog")) == 0
  tab.click("Undo")
  expect track(tab, "Derrylea") == derrylea and tab.is_disabled("Undo")
}

// The press sets off to the first point. If that's too far for a click, it goes on to the second.
// Whatever it did is then taken back.
fn check_press(
  tab: BrowserTab,
  handle: Str,
  is_finger: Bool,
  first: (Int, Int),
  second: (Int, Int),
) {
  was = tab.attribute(handle, "aria-valuenow")?.to_int() else panic("a handle has a year")
  pixels_a_year = tab.bounding_box(css("#lanes")).width / 120.0
  (right, down) = first
  is_click = right * right + down * down <= if is_finger { 64 } else { 16 }
  is_scroll = not is_click and is_finger and down.abs() > right.abs()

  press = hold(tab, handle, is_finger)
  press.go(right, down)
  if not is_click { press.go(second.0, second.1) }
  press.let_go()

  // The possible years have no form behind their handles.
  expect tab.count(css("dialog"))
    == if is_click and not handle.contains("the birth") { 1 } else { 0 }
  years = if is_click or is_scroll { 0.0 } else { (F64(second.0) / pixels_a_year).round() }
  expect tab.is_disabled("Undo") == (years == 0.0)
  expect tab.attribute(handle, "aria-valuenow") == "{(F64(was) + years).to_fixed(0)}"

  if tab.count(css("dialog")) == 1 { tab.press_in("Cancel", "enter") }
  if years != 0.0 { tab.press("ctrl+z") }
}

// A page takes seconds to open in Chromium, so each handle's presses share one.
test "on any handle, only a drag changes a date, and it goes to the year where it's let go" {
  set_time_limit(300s)

  // There's one of each sort, and each has room to go seven years either way.
  (seed, tracks, handle) = each(
    (1, "Parishes", derrylea_handle),
    (2, "Registration districts", "Derrylea enters Ballinroe"),
    (3, "Registers", "First year of Kilbrannan baptisms, vol. 1"),
    (4, "Registers", "Last year of Kilbrannan baptisms, vol. 1"),
    (5, "Parishes", "First year of the birth"),
    (6, "Parishes", "Last year of the birth"),
  )

  tab = open_on_phone()
  tab.click(tracks)
  var rng = random.new(u64(seed))
  for _ in 0..6 {
    for is_finger in [true, false] {
      reach = if is_finger { 12 } else { 6 }
      first = (rng.below(2 * reach + 1) - reach, rng.below(2 * reach + 1) - reach)
      check_press(tab, handle, is_finger, first, (rng.below(29) - 14, rng.below(29) - 14))
    }
  }
}

test "a press is judged by its first pixel beyond a click, wherever it goes after that" {
  set_time_limit(300s)
  tab = open_on_phone()
  for (is_finger, first, second) in [
    (true, (8, 0), (0, 0)),
    (true, (0, -8), (0, 0)),
    (true, (9, 0), (9, 0)),
    (true, (-9, 0), (-9, -100)),
    (true, (6, 6), (6, 6)),
    (true, (6, -7), (6, -7)),
    (true, (0, -9), (60, -9)),
    (true, (2, -9), (60, -9)),
    (true, (2, -9), (2, 0)),
    (true, (9, 0), (0, 0)),
    (false, (5, 0), (2, 0)),
    (false, (3, 3), (3, 3)),
    (false, (0, -30), (9, -30)),
  ] {
    check_press(tab, derrylea_handle, is_finger, first, second)
  }
}

test "a right click holds nothing, and the arrow keys still work after a click or a scroll" {
  set_time_limit(120s)
  tab = open_on_phone()
  check_press(tab, derrylea_handle, false, (4, 0), (0, 0))
  tab.right_click(derrylea_handle)
  tab.point_at(derrylea_handle, 12.0, 2.0)
  expect track(tab, "Derrylea") == derrylea
  check_press(tab, derrylea_handle, true, (2, -9), (2, -9))
  tab.press_in(derrylea_handle, "right")
  expect track(tab, "Derrylea") == ["Kilbrannan 1800–1860", "Glenavarra from 1861"]
}

test "a click with no press before it, as a screen reader sends, opens the form" {
  tab = open_tab("/")
  tab.fire_event(css(".handle:has([aria-label='{derrylea_handle}'])"), "click")
  expect tab.texts(css("dialog h2")) == ["Parish of Derrylea"]
}

test "a second finger on a handle doesn't turn a tap into a drag" {
  set_time_limit(120s)
  tab = open_on_phone()
  tab.finger_down(derrylea_handle, 1.0, 10.0)
  tab.finger_down(derrylea_handle, 12.0, 10.0, finger: 2)
  tab.finger_move(derrylea_handle, 16.0, 10.0, finger: 2)
  tab.finger_move(derrylea_handle, 0.0, 10.0)
  tab.finger_up(finger: 2)
  tab.finger_up()
  expect track(tab, "Derrylea") == derrylea and tab.is_disabled("Undo")
}

test "a second finger takes over from a drag, which it puts back as soon as it moves" {
  set_time_limit(120s)
  (slip, year) = each((0.0, 1872), (2.0, 1860))
  tab = open_on_phone()
  pixels_a_year = tab.bounding_box(css("#lanes")).width / 120.0
  hold(tab, derrylea_handle, true).go((12.0 * pixels_a_year).round().to_int_clamped(0, 390), 0)
  tab.finger_down(derrylea_handle, 6.0, 5.0, finger: 2)
  if slip > 0.0 { tab.finger_move(derrylea_handle, 6.0 + slip, 5.0, finger: 2) }
  tab.finger_up(finger: 2)
  tab.finger_up()
  expect track(tab, "Derrylea") == ["Kilbrannan 1800–{year - 1}", "Glenavarra from {year}"]
}
