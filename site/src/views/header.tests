import test_tabs { css, open_tab, role }
import ./steps {
  add_register, answer, bridget, downloaded, draw, edit_search, look_for, open_file, open_on_text,
  save_form, start_blank, track,
}

with test_tabs

test "a blank sheet is taken all the way to a search" {
  set_time_limit(120s)
  tab = open_tab("/")
  start_blank(tab)
  expect tab.count(css(".ground")) == 0
  draw(tab, 300.0, 200.0, 600.0, 400.0)
  tab.pointer_up()
  tab.type("Name", "Cloon")
  tab.click("Add")
  tab.click("Split or transfer")
  tab.type(role(:field, "Parish"), "Bekan")
  tab.click("Transfer")
  expect track(tab, "Cloon") == ["Bekan from 1800"]

  add_register(tab, "Baptisms", "Bekan", "1832", "1844")
  look_for(tab, "Nora", "Cloon", "1830", "1839")
  expect answer(tab) == ["Baptisms: 1832–1839", "Gap: 1830–1831"]
}

test "someone's own work is only replaced if they agree" {
  tab = open_tab("/")
  edit_search(tab, [("Name", "Biddy")])
  start_blank(tab)
  tab.click("Cancel")
  expect answer(tab) == bridget
  start_blank(tab)
  tab.click("Replace")
  expect tab.count(css(".ground, .legend li")) == 0
  tab.click("Undo")
  expect tab.texts(css(".person option"))[0] == "Biddy, birth"
}

test "a downloaded atlas opens again" {
  tab = open_tab("/")
  text = downloaded(tab)
  start_blank(tab)
  open_file(tab, text)
  expect answer(tab) == bridget and tab.count(css(".ground")) == 16
}

test "a file that breaks the rules is refused" {
  tab = open_tab("/")
  text = downloaded(tab)
  in_two_parishes = text.replace(`"first":1800,"last":1859`, `"first":1800,"last":1860`)
  in_no_such_district =
    text.replace(`"district":{"kind":"parish"`, `"district":{"kind":"registration"`)
  recording_nothing = text.replace(`"events":["birth"]`, `"events":[]`)
  for i, damaged in [in_two_parishes, in_no_such_district, recording_nothing, "not an atlas"] {
    open_file(tab, damaged)
    expect tab.count(css(".toast"), showing: "mine.json isn't an atlas") == i + 1
  }

  expect answer(tab) == bridget and tab.is_disabled("Undo")
}

test "a file in which a name repeats is refused, and the page says which" {
  tab = open_tab("/")
  text = downloaded(tab)
  for (was, now) in [("Templemoyle", "Kilbrannan"), ("Loughbawn", "BALLINROE"), ("Glebe", "faha")] {
    open_file(tab, text.replace(was, now))
    expect tab.count(css(".toast"), showing: "mine.json has two called {now}.") == 1
  }

  expect answer(tab) == bridget and tab.is_disabled("Undo")
  open_file(tab, text.replace("Templemoyle", "Ballinroe"))
  expect tab.texts(css(".legend li"))[1] == "Ballinroe 4 townlands"
}

test "a save in which a name repeats is kept, with the later one numbered" {
  text = downloaded(open_tab("/")).replace("Glenavarra", "Kilbrannan").replace("Glebe", "Derrylea")
  tab = open_on_text(text, browser: "other")
  expect track(tab, "Derrylea") == ["Kilbrannan 1800–1859", "Kilbrannan (2) from 1860"]
  expect tab.is_visible("Select Derrylea (2)")

  // The form finds a clip's district by its name, which used to lead to the first of the two.
  save_form(tab, "Derrylea in Kilbrannan (2), from 1860", [("First year", "1861")])
  tab.reload()
  expect track(tab, "Derrylea") == ["Kilbrannan 1800–1859", "+", "Kilbrannan (2) from 1861"]
}

test "Undo goes back 200 steps" {
  set_time_limit(180s)
  tab = open_tab("/")
  start_blank(tab)
  save_form(tab, "Look for someone", [
    ("Name", "Nora"), ("Earliest year", "1850"), ("Latest year", "1850"),
  ])
  for year in 1851..=2050 { edit_search(tab, [("Latest year", "{year}")]) }

  for _ in 0..200 { tab.click("Undo") }
  expect tab.texts(css(".question b"))[1] == "1850" and tab.is_disabled("Undo")
}
