import test_tabs { BrowserTab, css, open_tab }
import ./steps {
  add_register, answer, bridget, checklist, edit_search, fill, look_for, problem, save_form,
}

with test_tabs

test "someone new gets their own list, and is still there after a reload" {
  tab = open_tab("/")
  look_for(tab, "Nora", "Cloonagh", "1845", "1854")
  expected: List<Text> = [
    "Kilbrannan baptisms, vol. 1: 1845–1846",
    "Kilbrannan baptisms, vol. 2: 1849–1854",
    "Gap: 1847–1848",
  ]
  expect tab.texts(css(".question p")) == ["Born in Cloonagh, some time in 1845–1854"]
  expect answer(tab) == expected
  tab.reload()
  tab.type("Looking for", "Nora, birth")
  expect answer(tab) == expected
}

test "a form with a mistake stays open and says what it is, and Cancel changes nothing" {
  tab = open_tab("/")
  edit_search(tab, [("Name", " "), ("Latest year", "66")])
  expect problem(tab) == "Enter the person's name."
  tab.type("Name", "Biddy")
  tab.click("Save")
  expect problem(tab) == "Give each year in full, from 1500 to 2099."
  tab.type("Latest year", "1856")
  tab.click("Save")
  expect problem(tab) == "The last year can't be before the first."
  tab.click("Cancel")
  expect answer(tab) == bridget and tab.is_disabled("Undo")

  tab.click("Edit this birth")
  expect problem(tab) == "" and tab.value("Name") == "Bridget Moran"
}

test "deleting can be undone and redone" {
  tab = open_tab("/")
  for noun in ["birth", "birth", "marriage"] {
    tab.click("Edit this {noun}")
    tab.click("Delete")
  }

  expect answer(tab).is_empty() and tab.is_visible("Look for someone")
  for _ in 0..3 { tab.click("Undo") }
  expect answer(tab) == bridget and tab.is_disabled("Undo")
  tab.click("Redo")
  expect tab.texts(css(".gaps h3")) == ["Gap: 1838–1840"]
}

test "a form for someone that another tab has deleted says so" {
  (tab, other) = (open_tab("/"), open_tab("/"))
  tab.click("Edit this birth")
  other.click("Edit this birth")
  other.click("Delete")
  tab.click("Save")
  expect problem(tab) == "That has been changed or deleted, perhaps in another tab."
}

test "someone new starts in the selected townland, and the map follows whoever is chosen" {
  tab = open_tab("/")
  tab.click("Select Moneen")
  save_form(tab, "Look for someone", [
    ("Name", "Nora"), ("Earliest year", "1925"), ("Latest year", "1925"),
  ])
  expect tab.texts(css(".question p, .inspector h3"))
    == ["Moneen in 1925", "Born in Moneen, in 1925"]
  expect answer(tab) == ["Gap: 1925"]
  tab.type("Looking for", "Patrick Gallagher, birth")
  expect tab.texts(css(".inspector h3")) == ["Faha in 1835"]
}

test "all the wording about a search follows its event" {
  (title, noun, said, copied) =
    each(("Marriage", "marriage", "Married", "married"), ("Death", "death", "Died", "died"))
  tab = open_tab("/")
  add_register(tab, "Strays", "Kilbrannan", "1860", "1860", ticks: "Marriages Deaths")
  tab.click("Edit this birth")
  tab.type("Event", title)
  expect tab.texts(css("dialog h2")) == ["What's known of the {noun}"]
  tab.click("Save")

  expect tab.texts(css(".person option"))[0] == "Bridget Moran, {noun}"
  expect tab.texts(css(".question p")) == ["{said} in Derrylea, some time in 1857–1866"]
  expect tab.is_visible("Find a {noun}") and tab.is_visible("{title} of Bridget Moran")
  expect tab.is_visible("First year of the {noun}") and tab.is_visible("Edit this {noun}")
  expect tab.has_text(css(".gaps"), "No register of {noun}s survives for ")
  expect tab.has_text(css(".looks"), "so a {noun} earlier in the year may be here.")
  list = checklist(tab)
  expect list.lines()[0] == "Bridget Moran, {copied} in Derrylea, 1857–1866"
  expect list.contains("No register of {noun}s") and list.contains("so a {noun} earlier")
}

test "a search keeps its event through a drag and its form, and the next one starts as a birth" {
  tab = open_tab("/")
  edit_search(tab, [("Event", "Death")])
  tab.press_in("Last year of the death", "right")
  tab.click("Edit this death")
  tab.click("Save")
  expect tab.texts(css(".question p")) == ["Died in Derrylea, some time in 1857–1867"]
  tab.click("Look for someone")
  expect tab.value("Event") == "birth"
}

test "another event starts as a birth, and has no townland if the person has none" {
  tab = open_tab("/")
  tab.type("Looking for", "Bridget Moran, marriage")
  save_form(tab, "Edit this marriage", [("Townland", "Not known yet")])
  tab.click("Select Moneen")
  tab.click("Another event for this person")
  expect not tab.is_visible("Delete")
  fill(tab, [("Earliest year", "1850"), ("Latest year", "1850")])
  tab.click("Save")
  expect tab.texts(css(".question p")) == ["Born in an unknown townland, in 1850"]
}

test "another event is refused just if another tab has changed the name or the townland" {
  (field, text, is_refused) =
    each(("Name", "Biddy", true), ("Townland", "Faha", true), ("Latest year", "1870", false))
  (tab, other) = (open_tab("/"), open_tab("/"))
  tab.click("Another event for this person")
  fill(tab, [("Event", "Death"), ("Earliest year", "1915"), ("Latest year", "1924")])
  edit_search(other, [(field, text)])
  tab.click("Save")
  expect (problem(tab) == "That has been changed or deleted, perhaps in another tab.") == is_refused
  expect other.texts(css(".person option")).has("Bridget Moran, death") != is_refused
}

fn map_year(tab: BrowserTab) -> Text { tab.texts(css("h2.year")).join("") }

test "saving a search takes the map to its first year, only if the map is outside its years" {
  tab = open_tab("/")
  expect map_year(tab) == "1860"
  for (first, last, shown) in [
    ("1880", "1889", "1880"),
    ("1875", "1884", "1880"),
    ("1871", "1880", "1880"),
    ("1870", "1879", "1870"),
  ] {
    edit_search(tab, [("Earliest year", first), ("Latest year", last)])
    expect map_year(tab) == shown
  }

  edit_search(tab, [("Earliest year", "1900"), ("Latest year", "1899")])
  tab.click("Cancel")
  expect map_year(tab) == "1870"
}

test "it's the year that the map was showing that counts, though the timeline grows or shrinks" {
  tab = open_tab("/")
  edit_search(tab, [("Earliest year", "1950"), ("Latest year", "1959")])
  expect map_year(tab) == "1950"
  edit_search(tab, [("Earliest year", "1910"), ("Latest year", "1919")])
  expect map_year(tab) == "1910"

  // The key asks for 1920, which the timeline doesn't reach yet.
  tab.type("Year", "1919")
  tab.press_in("Play", ".")
  edit_search(tab, [("Earliest year", "1915"), ("Latest year", "1924")])
  expect map_year(tab) == "1919"
}
