import test_tabs { css, open_tab }
import ./steps { answer, bridget, ground, problem, save_form, track }

with test_tabs

test "a district can be renamed and recoloured, but not given another's name" {
  tab = open_tab("/")
  save_form(tab, "Edit Glenavarra", [("Name", "Kilcolm")])
  expect problem(tab) == "There's already one called Kilcolm. Add a word to tell them apart."
  tab.type("Name", "The Glen")
  tab.click("Pink")
  tab.click("Save")
  expect track(tab, "Derrylea")[1] == "The Glen from 1860"
  expect tab.attribute(ground("Derrylea"), "data-tint") == "7"
}

test "deleting a district takes what the form says it will" {
  tab = open_tab("/")
  tab.click("Edit Kilbrannan")
  expect tab.texts(css("dialog p")) == ["Deleting it also deletes its clips and its 3 registers."]
  tab.click("Delete")
  expect track(tab, "Derrylea") == ["+", "Glenavarra from 1860"]
  expect answer(tab) == [bridget[1], bridget[2], "Gap: 1857–1861"]
  tab.click("Undo")
  expect answer(tab) == bridget
}
