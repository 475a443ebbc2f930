import test_tabs { css, open_tab }
import ./steps { answer, bridget, downloaded, edit_search, open_file, save_form, start_blank }

with test_tabs

test "someone's own work is only replaced if they agree" {
  tab = open_tab("/")
  edit_search(tab, [("Name", "Biddy")])
  start_blank(tab)
  tab.click("Cancel")
  expect answer(tab) == bridget
  start_blank(tab)
  tab.click("Replace")
  expect tab.count(css(".ground, .legend li")) == 0
  tab.click("Undo")
  expect tab.texts(css(".person option"))[0] == "Biddy, birth"
}

test "a downloaded atlas opens again" {
  tab = open_tab("/")
  text = downloaded(tab)
  start_blank(tab)
  open_file(tab, text)
  expect answer(tab) == bridget and tab.count(css(".ground")) == 16
}

test "a file that breaks the rules is refused" {
  tab = open_tab("/")
  text = downloaded(tab)
  in_two_parishes = text.replace(`"first":1800,"last":1859`, `"first":1800,"last":1860`)
  in_no_such_district =
    text.replace(`"district":{"kind":"parish"`, `"district":{"kind":"registration"`)
  recording_nothing = text.replace(`"events":["birth"]`, `"events":[]`)
  for i, damaged in [in_two_parishes, in_no_such_district, recording_nothing, "not an atlas"] {
    open_file(tab, damaged)
    expect tab.count(css(".toast"), showing: "mine.json isn't an atlas") == i + 1
  }

  expect answer(tab) == bridget and tab.is_disabled("Undo")
}

test "Undo goes back 200 steps" {
  set_time_limit(180s)
  tab = open_tab("/")
  start_blank(tab)
  save_form(tab, "Look for someone", [
    ("Name", "Nora"), ("Earliest year", "1850"), ("Latest year", "1850"),
  ])
  for year in 1851..=2050 { edit_search(tab, [("Latest year", "{year}")]) }

  for _ in 0..200 { tab.click("Undo") }
  expect tab.texts(css(".question b"))[1] == "1850" and tab.is_disabled("Undo")
}
