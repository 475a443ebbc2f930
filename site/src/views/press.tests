// What a press on a handle comes to: a click, a scroll or a drag.
import test_tabs { BrowserTab, css, open_blank_tab, open_tab }
import ./steps { answer, bridget, track }

with test_tabs

const transfer = "Derrylea enters Glenavarra"
const derrylea: List<Text> = ["Kilbrannan 1800–1859", "Glenavarra from 1860"]

// The timeline begins below the window, so this scrolls down to it.
fn open_on_phone() -> BrowserTab {
  tab = open_blank_tab()
  tab.add_touch_screen()
  tab.resize(390, 800)
  tab.visit("/")
  tab.scroll_by(css("h1"), 0.0, 500.0)
  tab
}

// A press on the middle of a handle. `x` and `y` are in the window, since the handle may move.
data Hold { tab: BrowserTab, handle: Text, is_finger: Bool, x: F64, y: F64 }

fn hold(tab: BrowserTab, handle: Str, is_finger: Bool) -> Hold {
  tab.hover(handle)
  box = tab.bounding_box(handle)
  (x, y) = (box.width / 2.0, box.height / 2.0)
  if is_finger {
    tab.finger_down(handle, x, y)
  } else {
    tab.point_at(handle, x, y)
    tab.pointer_down()
  }

  Hold { tab, handle, is_finger, x: box.x + x, y: box.y + y }
}

// These are pixels from where the press began.
fn Hold.go(self, right: Int, down: Int) {
  box = @tab.bounding_box(@handle)
  (x, y) = (@x + F64(right) - box.x, @y + F64(down) - box.y)
  if @is_finger { @tab.finger_move(@handle, x, y) } else { @tab.point_at(@handle, x, y) }
}

fn Hold.let_go(self) {
  if @is_finger { @tab.finger_up() } else { @tab.pointer_up() }
}

// How far the tracks have been scrolled.
fn scrolled(tab: BrowserTab) -> F64 {
  tab.bounding_box(css(".scroller")).y - tab.bounding_box(css(".tracks")).y
}

test "a swipe up from a handle scrolls the timeline, and changes nothing" {
  set_time_limit(300s)
  handle = each(
    transfer,
    "Derrylea leaves Glenavarra",
    "Last year of Kilbrannan baptisms, vol. 1",
    "Last year of the birth",
  )

  tab = open_on_phone()
  if handle.contains("baptisms") { tab.click("Registers") }
  finger = hold(tab, handle, true)
  before = scrolled(tab)
  finger.go(-8, -100)
  finger.let_go()
  expect tab.is_disabled("Undo") and tab.count(css("dialog")) == 0
  expect scrolled(tab) > before + 50.0
  tab.click("Parishes")
  expect track(tab, "Derrylea") == derrylea and answer(tab) == bridget
}

test "a tap or a click that slips opens a clip's form, and changes no date" {
  set_time_limit(120s)
  (is_finger, slip) = each((true, 6), (true, -6), (false, 4), (false, -4))
  tab = if is_finger { open_on_phone() } else { open_tab("/") }
  if not is_finger { tab.resize(1366, 768) }
  press = hold(tab, transfer, is_finger)
  press.go(slip, 0)
  press.let_go()
  expect tab.texts(css("dialog h2")) == ["Parish of Derrylea"]
  tab.click("Cancel")
  expect track(tab, "Derrylea") == derrylea and tab.is_disabled("Undo")
}

test "a finger's drag can come back to the year next to where it began" {
  set_time_limit(120s)
  tab = open_on_phone()
  finger = hold(tab, transfer, true)
  finger.go(30, 0)
  finger.go(2, 0)
  finger.let_go()
  expect track(tab, "Derrylea") == ["Kilbrannan 1800–1860", "Glenavarra from 1861"]
  expect tab.texts(css(".gaps h3")) == ["Gap: 1861"] and tab.count(css("dialog")) == 0
  tab.click("Undo")
  expect track(tab, "Derrylea") == derrylea and tab.is_disabled("Undo")
}

type Nudge = Int where -14 <= it <= 14

// The press sets off to the first point. If that's too far for a click, it goes on to the second.
fn check_press(
  tab: BrowserTab,
  handle: Str,
  is_finger: Bool,
  first: (Int, Int),
  second: (Int, Int),
) {
  was = tab.attribute(handle, "aria-valuenow")?.to_int() else panic("a handle has a year")
  pixels_a_year = tab.bounding_box(css("#lanes")).width / 120.0
  (right, down) = first
  is_click = right * right + down * down <= if is_finger { 64 } else { 16 }
  is_scroll = not is_click and is_finger and down.abs() > right.abs()

  press = hold(tab, handle, is_finger)
  press.go(right, down)
  if not is_click { press.go(second.0, second.1) }
  press.let_go()

  // The possible years have no form behind their handles.
  expect tab.count(css("dialog"))
    == if is_click and not handle.contains("the birth") { 1 } else { 0 }
  years = if is_click or is_scroll { 0.0 } else { (F64(second.0) / pixels_a_year).round() }
  expect (tab.stored(:local, "atlas") is none) == (years == 0.0)
  expect tab.attribute(handle, "aria-valuenow") == "{(F64(was) + years).to_fixed(0)}"
}

// There's one of each sort, and each has room to go seven years either way.
const handles: List<Text> = [
  transfer,
  "Derrylea enters Ballinroe",
  "First year of Kilbrannan baptisms, vol. 1",
  "Last year of Kilbrannan baptisms, vol. 1",
  "First year of the birth",
  "Last year of the birth",
]

type HandlePick = Int where 0 <= it < 6

test "on any handle, only a drag changes a date, and it goes to the year where it's let go" (
  pick: HandlePick,
  is_finger: Bool,
  first: (Nudge, Nudge),
  second: (Nudge, Nudge),
) {
  set_time_limit(300s)
  tab = open_on_phone()
  if handles[pick].contains("Ballinroe") { tab.click("Registration districts") }
  if handles[pick].contains("baptisms") { tab.click("Registers") }
  check_press(tab, handles[pick], is_finger, first, second)
}

test "a press is judged by its first pixel beyond a click, wherever it goes after that" {
  set_time_limit(300s)
  (is_finger, first, second) = each(
    (true, (8, 0), (0, 0)),
    (true, (0, -8), (0, 0)),
    (true, (9, 0), (9, 0)),
    (true, (-9, 0), (-9, -100)),
    (true, (6, 6), (6, 6)),
    (true, (6, -7), (6, -7)),
    (true, (2, -9), (60, -9)),
    (true, (2, -9), (2, 0)),
    (true, (9, 0), (0, 0)),
    (false, (5, 0), (2, 0)),
    (false, (3, 3), (3, 3)),
    (false, (0, -30), (9, -30)),
  )

  check_press(open_on_phone(), transfer, is_finger, first, second)
}
