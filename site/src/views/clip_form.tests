import test_tabs { css, open_tab, role }
import ./steps { answer, downloaded, open_file, problem, save_form, track }

with test_tabs

const later_clip = "Derrylea in Glenavarra, from 1860"

test "a clip that's stretched over another takes its years, and gives up the ones that it left" {
  tab = open_tab("/")
  save_form(tab, later_clip, [("First year", "1858"), ("Last year", "1863")])
  expect track(tab, "Derrylea") == ["Kilbrannan 1800–1857", "Glenavarra 1858–1863", "+"]
  expect tab.texts(css(".gaps h3")) == ["Gap: 1858–1861"]
}

test "a new name founds a district, and a known one in other capitals doesn't" {
  tab = open_tab("/")
  tab.click(later_clip)
  tab.type(role(:field, "Parish"), "Newtown")
  expect tab.is_visible("This will be a new parish.")
  tab.click("Save")
  expect tab.texts(css(".legend li")).last() == "Newtown 1 townland"

  save_form(tab, "Derrylea in Newtown, from 1860", [(role(:field, "Parish"), "kilbrannan ")])
  expect track(tab, "Derrylea") == ["Kilbrannan from 1800"]
  expect tab.count(css(".legend li")) == 6
}

test "a refused form founds no district and removes no clip" {
  tab = open_tab("/")
  save_form(tab, later_clip, [(role(:field, "Parish"), "Newtown"), ("Last year", "19")])
  expect problem(tab) == "Give each year in full, from 1500 to 2099."
  tab.press("escape")
  expect tab.count(css(".legend li")) == 5 and tab.is_disabled("Undo")
}

test "a clip can be deleted, and its hole filled again" {
  tab = open_tab("/")
  tab.click(later_clip)
  tab.click("Delete")
  expect answer(tab).last() == "Gap: 1860–1863"
  tab.click("Derrylea in no parish, from 1860")
  tab.type(role(:field, "Parish"), "Temp")
  tab.click(role(:option, "Templemoyle"))
  tab.click("Save")
  expect answer(tab)[1] == "Templemoyle baptisms: 1860–1866"
}

test "a blank last year gives a clip no end, and later clips give way" {
  tab = open_tab("/")
  save_form(tab, "Derrylea in Kilbrannan, 1800–1859", [("Last year", "")])
  expect track(tab, "Derrylea") == ["Kilbrannan from 1800"]
  tab.click("Derrylea in Kilbrannan, from 1800")
  expect tab.value("First year") == "1800" and tab.value("Last year") == ""
  tab.click("Delete")
  expect track(tab, "Derrylea") == ["+"] and tab.attribute("Year", "max") == "1919"
}

test "a clip that another tab has changed isn't overwritten" {
  (tab, other) = (open_tab("/"), open_tab("/"))
  tab.click(later_clip)
  save_form(other, later_clip, [("First year", "1870")])
  tab.click("Save")
  expect problem(tab) == "That has been changed or deleted, perhaps in another tab."
}

test "a clip that a file has in two pieces can be edited and deleted as the one that's shown" {
  tab = open_tab("/")
  second_piece = `},"years":{"first":1860}`
  open_file(tab, downloaded(tab).replace(`21` + second_piece, `17` + second_piece))
  save_form(tab, "Derrylea in Kilbrannan, from 1800", [("Last year", "1900")])
  expect track(tab, "Derrylea") == ["Kilbrannan 1800–1900", "+"]
  tab.click("Lisheen in Kilbrannan, from 1800")
  tab.click("Delete")
  expect track(tab, "Lisheen") == ["+"]
}
