import test_tabs { BrowserTab, becomes_true, css, open_tab, wait }
import ./steps { answer, bridget, draw, ground, problem, track }

with test_tabs

// The townland that a click at this point of the sheet selects.
fn townland_at(tab: BrowserTab, x: F64, y: F64) -> Text {
  tab.click("Select")
  tab.point_at(css("#sheet"), x, y)
  tab.pointer_down()
  tab.pointer_up()
  wait(1s)
  tab.texts(css(".inspector h3"))[0].replace(" in 1860", "")
}

fn name_it(tab: BrowserTab, name: Str) {
  tab.type("Name", name)
  tab.press("enter")
}

test "a loop on the shore becomes a townland that stops at its neighbour" {
  set_time_limit(120s)
  tab = open_tab("/")
  tab.click("Sketch")
  draw(tab, 20.0, 40.0, 200.0, 160.0)
  tab.pointer_up()
  name_it(tab, "faha")
  expect problem(tab) == "There's already one called faha. Add a word to tell them apart."
  name_it(tab, "Portnoo")
  expect track(tab, "Portnoo") == ["+"]
  expect townland_at(tab, 190.0, 140.0) == "Ardnagree"
  expect townland_at(tab, 60.0, 100.0) == "Portnoo"
}

test "a stroke lands under the pen when the map is zoomed" {
  set_time_limit(120s)
  tab = open_tab("/")
  tab.click("Zoom in")
  wait(1s)
  tab.click("Sketch")
  draw(tab, 400.0, 240.0, 460.0, 300.0)
  tab.pointer_up()
  name_it(tab, "Garden")
  expect townland_at(tab, 480.0, 270.0) == "Derrylea"
  expect townland_at(tab, 410.0, 290.0) == "Garden"
}

test "a townland grows by a loop that starts in it, and shrinks by the eraser" {
  set_time_limit(120s)
  tab = open_tab("/")
  tab.click("Extend")
  draw(tab, 440.0, 260.0, 280.0, 310.0)
  tab.pointer_up()
  expect townland_at(tab, 280.0, 230.0) == "Cloonagh"
  expect townland_at(tab, 300.0, 290.0) == "Derrylea"

  before = tab.bounding_box(ground("Illaun"))
  tab.click("Erase")
  draw(tab, 5.0, 465.0, 100.0, 620.0)
  tab.pointer_up()
  expect tab.bounding_box(ground("Illaun")).x > before.x + 25.0
}

test "a slip of the pen changes nothing, and the page says why" {
  set_time_limit(120s)
  tab = open_tab("/")
  tab.click("Sketch")
  draw(tab, 50.0, 50.0, 53.0, 53.0)
  tab.pointer_up()
  expect tab.has_text(css(".toasts"), "too small for a townland")
  tab.click("Extend")
  draw(tab, 50.0, 50.0, 200.0, 200.0)
  tab.pointer_up()
  expect tab.has_text(css(".toasts"), "Start the loop inside")
  tab.click("Erase")
  draw(tab, 5.0, 440.0, 200.0, 620.0)
  tab.pointer_up()
  expect tab.has_text(css(".toasts"), "That would leave Illaun with no ground")
  expect tab.is_disabled("Undo")
}

test "a stroke that's interrupted is dropped, and a second finger doesn't draw" {
  set_time_limit(120s)
  tab = open_tab("/")
  tab.click("Sketch")
  tab.finger_down(css("#sheet"), 20.0, 40.0)
  tab.finger_move(css("#sheet"), 120.0, 40.0)
  drawn = tab.attribute(css(".stroke"), "d")
  tab.finger_down(css("#sheet"), 500.0, 300.0, finger: 2)
  tab.finger_up(finger: 2)
  expect tab.attribute(css(".stroke"), "d") == drawn
  tab.cancel_touch()
  expect tab.count(css(".stroke, dialog")) == 0
}

test "a townland can be renamed, and deleting it leaves its birth to be placed again" {
  tab = open_tab("/")
  tab.click("Edit this townland")
  name_it(tab, "Doire Liath")
  expect tab.texts(css(".question b"))[0] == "Doire Liath"
  tab.click("Edit this townland")
  tab.click("Delete")
  expect tab.count(css(".ground")) == 15 and answer(tab).is_empty()
  expect tab.texts(css(".question b"))[0] == "an unknown townland"
  tab.click("Undo")
  expect answer(tab) == bridget
}

test "a picture lies under the pen until it's taken away, and any other file is refused" {
  set_time_limit(120s)
  tab = open_tab("/")
  picture =
    `<svg xmlns="http://www.w3.org/2000/svg" width="9" height="6"><path d="M1 1H8V5Z"/></svg>`
  tab.add_file("survey.svg", "image/svg+xml", picture.bytes)
  tab.add_file("notes.png", "image/png", "not a picture".bytes)
  tab.click("Sketch")
  tab.type(css(".corner input"), "survey.svg")
  expect tab.bounding_box(css(".tracing")).width.round()
    == tab.bounding_box(css("#sheet")).width.round()
  tab.click("Stop tracing")
  expect tab.count(css(".tracing")) == 0

  tab.type(css(".corner input"), "notes.png")
  expect becomes_true(
    5s,
    () => tab.is_visible("That file isn't a picture that this browser can show."),
  )
  expect tab.count(css(".tracing")) == 0
}
