import test_tabs { css, open_tab, role }
import ./steps { draw }

with test_tabs

test "the keys do what the help says" {
  tab = open_tab("/")
  for key in [".", ".", ",", "b"] { tab.press(key) }
  expect tab.name_of(css("#sheet")) == "Registration districts in 1861"
  tab.press("p")
  expect tab.is_visible("Pause")
  tab.press("?")
  expect tab.is_visible(role(:dialog, "How it works"))
}

test "typing in a form sets off no shortcuts" {
  tab = open_tab("/")
  tab.click("Edit this birth")
  tab.type("Name", "bps.?")
  tab.press("enter")
  expect tab.name_of(css("#sheet")) == "Parishes in 1860"
  tab.press("ctrl+z")
  expect tab.texts(css(".person option"))[0] == "Bridget Moran, birth"
  tab.press("ctrl+shift+z")
  expect tab.texts(css(".person option"))[0] == "bps.?, birth"
}

test "Escape drops a stroke that's half drawn" {
  set_time_limit(120s)
  tab = open_tab("/")
  tab.press("s")
  draw(tab, 20.0, 40.0, 200.0, 160.0)
  expect tab.count(css(".stroke")) == 1
  tab.press("escape")
  tab.pointer_up()
  expect tab.count(css(".stroke, dialog")) == 0
}
