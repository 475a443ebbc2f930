import test_tabs { BrowserTab, css, open_tab }
import ../rules/atlas { Atlas }
import ../rules/mesh
import ../rules/samples { box }
import ./steps { open_on, saved_in, start_blank, track }

with test_tabs

fn press_all(tab: BrowserTab, keys: Str) {
  for key in keys.words() { tab.press(key) }
}

test "a first townland can be sketched with the keyboard" {
  tab = open_tab("/")
  start_blank(tab)
  tab.focus("Draw with the keys")
  press_all(tab, "enter shift+right shift+down shift+left enter")
  tab.type("Name", "Cloon")
  tab.press("enter")
  expect track(tab, "Cloon") == ["+"] and tab.is_focused("Draw with the keys")
}

test "each tool takes just the ground that the keys go round" {
  set_time_limit(120s)
  var expected = Atlas()
  glebe = expected.add_townland("Glebe", mesh.plots_inside(box(300.0, 200.0, 540.0, 400.0)))
  tab = open_on(expected)
  tool = each("Sketch", "Extend", "Erase")
  tab.press_in(tool, "enter")

  // The pen starts in the middle of the sheet, at (500, 315).
  tab.focus("Draw with the keys")
  press_all(tab, "left up space shift+right right shift+down shift+left left space")
  plots = mesh.plots_inside(box(490.0, 305.0, 550.0, 355.0))
  if tool == "Sketch" {
    tab.type("Name", "Cloon")
    tab.press("enter")
    _ = expected.add_townland("Cloon", plots)
  } else {
    expected.give_ground(plots, if tool == "Extend" { some(glebe) } else { none })
  }

  expect saved_in(tab) == expected
}

test "a loop that the keys have begun is dropped by Escape, or by going elsewhere" {
  tab = open_tab("/")
  tab.press("s")
  tab.focus("Draw with the keys")
  press_all(tab, "enter shift+right shift+down")
  expect tab.count(css(".stroke, .nib")) == 2
  tab.press(each("escape", "tab"))
  expect tab.count(css(".stroke, .nib, dialog")) == 0
}
