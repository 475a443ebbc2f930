// Names that are one, however they're spelt: in a form, in a file and in the browser's save.
import test_tabs { BrowserTab, css, open_tab, role }
import ./steps {
  Source, add_register, answer, bridget, downloaded, fill, open_file, open_on_text, problem,
  save_form, saved_in, text_of, track,
}

with test_tabs

fn open_with_st_marys() -> BrowserTab {
  tab = open_tab("/")
  save_form(tab, "Edit Glenavarra", [("Name", "St Mary's")])
  tab
}

fn key_has(tab: BrowserTab, parishes: [Str]) -> Bool {
  tab.count(css(".legend li")) == 4 + parishes.size
    and parishes.all(name => tab.is_visible("Edit {name}"))
}

const with_no_gap: List<Text> = [
  "Kilbrannan baptisms, vol. 2: 1857–1859",
  "Early baptisms: 1860–1861",
  "Glenavarra baptisms: 1862–1866",
  "Ballinroe civil births: 1864–1866",
]

test "a register goes to the parish that's there, however its apostrophe and spaces are typed" {
  set_time_limit(120s)
  typed = each("St Mary’s", "St  Mary's", "St\u{a0}Mary's")
  tab = open_with_st_marys()
  tab.click("Add a register")
  tab.click("Births")
  fill(tab, [
    ("Title", "Early baptisms"),
    (role(:field, "Parish"), typed),
    ("First year", "1860"),
    ("Last year", "1861"),
  ])
  expect not tab.is_visible("This will be a new parish.")
  tab.click("Save")
  expect key_has(tab, ["St Mary's"]) and answer(tab) == with_no_gap
}

test "another parish can't take that name, but one that differs by a full stop is new" {
  set_time_limit(120s)
  tab = open_with_st_marys()
  save_form(tab, "Edit Kilcolm", [("Name", "St Mary’s")])
  expect problem(tab) == "There's already one called St Mary’s. Add a word to tell them apart."
  tab.click("Cancel")

  tab.click("Add a register")
  tab.type(role(:field, "Parish"), "St. Mary's")
  expect tab.is_visible("This will be a new parish.")
  tab.click("Cancel")
  add_register(tab, "Early baptisms", "St. Mary's", "1860", "1861")
  expect key_has(tab, ["St Mary's", "St. Mary's"]) and answer(tab).last() == "Gap: 1860–1861"
}

test "the lists of names find a part or the whole of one, with any apostrophe or spaces" {
  set_time_limit(120s)
  tab = open_with_st_marys()
  for (townland, name) in [("Faha", "Priest’s Park"), ("Glebe", "Old Priest's  Park")] {
    tab.click("Select {townland}")
    save_form(tab, "Edit this townland", [("Name", name)])
  }

  tab.click("Select Derrylea")
  tab.click("Split or transfer")
  tab.type("First year", "1870")
  for part in ["t‘s\u{a0}p", "t's p", "t’s  "] {
    tab.type("Townlands that move", part)
    expect tab.texts(css("dialog [role=option]")) == ["Old Priest's Park", "Priest’s Park"]
  }

  tab.type("Townlands that move", "priest's  park")
  tab.press("enter")
  tab.type(role(:field, "Parish"), "st\u{a0}mary’")
  expect tab.texts(css("dialog [role=option]")) == ["St Mary's"]
  tab.type(role(:field, "Parish"), "Newtown")
  tab.click("Transfer")
  expect track(tab, "\"Priest’s Park\"").last() == "Newtown from 1870"
  expect tab.count(css(".block", text: "Newtown from 1870")) == 2
}

test "a file in which a name repeats is refused, and the page says which" {
  tab = open_tab("/")
  text = downloaded(tab)
  for (was, now) in [("Templemoyle", "Kilbrannan"), ("Loughbawn", "BALLINROE"), ("Glebe", "faha")] {
    open_file(tab, text.replace(was, now))
    expect tab.count(css(".toast"), showing: "mine.json has two called {now}.") == 1
  }

  expect answer(tab) == bridget and tab.is_disabled("Undo")
  open_file(tab, text.replace("Templemoyle", "Ballinroe"))
  expect tab.texts(css(".legend li"))[1] == "Ballinroe 4 townlands"
}

test "a save in which a name repeats is kept, with the later one numbered" {
  text = downloaded(open_tab("/")).replace("Glenavarra", "Kilbrannan").replace("Glebe", "Derrylea")
  tab = open_on_text(text, browser: "other")
  expect track(tab, "Derrylea") == ["Kilbrannan 1800–1859", "Kilbrannan (2) from 1860"]
  expect tab.is_visible("Select Derrylea (2)")

  // The form finds a clip's district by its name, which used to lead to the first of the two.
  save_form(tab, "Derrylea in Kilbrannan (2), from 1860", [("First year", "1861")])
  tab.reload()
  expect track(tab, "Derrylea") == ["Kilbrannan 1800–1859", "+", "Kilbrannan (2) from 1861"]
}

// What an earlier build saved, when a curly apostrophe founded a second parish.
fn saved_with_both() -> Text {
  tab = open_with_st_marys()
  add_register(tab, "Early baptisms", "The second", "1860", "1861")
  downloaded(tab).replace("The second", "St Mary’s")
}

test "an atlas that has both spellings opens with the later one numbered, and they aren't merged" {
  set_time_limit(120s)
  tab = open_on_text(saved_with_both(), source: each(Source.save, Source.file), browser: "other")
  expect key_has(tab, ["St Mary's", "St Mary’s (2)"]) and answer(tab).last() == "Gap: 1860–1861"

  tab.click("Registers")
  tab.press_in("Early baptisms, 1860–1861", "enter")
  expect tab.value(role(:field, "Parish")) == "St Mary’s (2)"
  tab.type(role(:field, "Parish"), "St Mary's")
  tab.click("Save")
  expect answer(tab) == with_no_gap
}

test "a file with both sorts of repeat is refused, and the same text opens as a save" {
  set_time_limit(120s)
  tab = open_tab("/")
  parishes_repeat = downloaded(tab)
    .replace(`"Templemoyle"`, `"St Mary's"`)
    .replace(`"Killasheen"`, `"St Mary’s"`)
    .replace(`"Kilcolm"`, `"ST MARY'S"`)
  all_repeat = parishes_repeat.replace(`"Glebe"`, `"faha"`)
  for (text, name) in [(parishes_repeat, "ST MARY'S"), (all_repeat, "faha")] {
    open_file(tab, text)
    expect tab.count(css(".toast"), showing: "mine.json has two called {name}.") == 1
    expect tab.is_disabled("Undo")
  }

  other = open_on_text(all_repeat, browser: "other")
  expect other.texts(css(".legend .name"))
    == ["Kilbrannan", "St Mary's", "St Mary’s (2)", "ST MARY'S (3)", "Glenavarra"]
  expect other.is_visible("Select Faha") and other.is_visible("Select faha (2)")
}

test "a townland, a parish and a registration district can share a name, but two parishes can't" {
  set_time_limit(120s)
  tab = open_tab("/")
  text = downloaded(tab).replace(`"Glebe"`, `"Kilcolm"`).replace(`"Loughbawn"`, `"Kilcolm"`)
  open_file(tab, text)
  expect text_of(saved_in(tab)) == text
  expect tab.is_visible("Select Kilcolm") and tab.is_visible("Edit Kilcolm")
  tab.click("Show registration district boundaries")

  // Its years overlap too, but the name is the reason that's given.
  save_form(tab, "Edit Kilcolm", [("Kind", "A parish")])
  expect problem(tab) == "There's already one called Kilcolm. Add a word to tell them apart."
}
