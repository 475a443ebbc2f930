// Clips with no end, followed from the forms to the search list.
import test_tabs { BrowserTab, css, open_tab, role }
import ./steps {
  add_register, answer, bridget, carry, downloaded, edit_search, fill, look_for, open_file,
  open_on_text, open_with_cloon, save_form, start_blank, track, transfer,
}

with test_tabs

fn add_register_and_nora(tab: BrowserTab) {
  add_register(tab, "Civil births", "Ballyhaunis", "1864", "1925", kind: :registration)
  look_for(tab, "Nora", "Cloon", "1915", "1924")
}

fn changes(tab: BrowserTab) -> List<Text> {
  tab.click(role(:tab, "Splits and transfers"))
  listed = tab.texts(css(".changes li"))
  tab.click(role(:tab, "Find a birth"))
  listed
}

const ballyhaunis_begins = "1864 Ballyhaunis registration district begins, with 1 townland."

fn clips(tab: BrowserTab) -> List<Text> {
  tab.click(role(:tab, "Registration districts"))
  track(tab, "Cloon")
}

fn expect_nothing_ends(tab: BrowserTab) {
  expect clips(tab) == ["+", "Ballyhaunis from 1864"]
  expect answer(tab) == ["Civil births: 1915–1924"]
  expect changes(tab) == [ballyhaunis_begins]
}

test "a transfer with no last year reaches a register and a birth that are entered later" {
  set_time_limit(120s)
  tab = open_with_cloon()
  transfer(tab, "Ballyhaunis", "1864", kind: :registration)
  expect tab.attribute("Year", "min") == "1800" and tab.attribute("Year", "max") == "1919"
  expect clips(tab) == ["+", "Ballyhaunis from 1864"]
  add_register_and_nora(tab)
  expect_nothing_ends(tab)

  tab.reload()
  expect_nothing_ends(tab)
  text = downloaded(tab)
  start_blank(tab)
  tab.click("Replace")
  open_file(tab, text)
  expect_nothing_ends(tab)
}

test "the answer is the same if the register is entered before the transfer" {
  set_time_limit(120s)
  tab = open_with_cloon()
  add_register_and_nora(tab)
  transfer(tab, "Ballyhaunis", "1864", kind: :registration)
  expect_nothing_ends(tab)
}

fn open_with_nora() -> BrowserTab {
  tab = open_with_cloon()
  transfer(tab, "Ballyhaunis", "1864", kind: :registration)
  add_register_and_nora(tab)
  tab.click(role(:tab, "Registration districts"))
  tab
}

test "a last year of 1919 that's typed is kept, until it's blanked" {
  set_time_limit(120s)
  tab = open_with_nora()
  save_form(tab, "Cloon in Ballyhaunis, from 1864", [("Last year", "1919")])
  expect answer(tab) == ["Civil births: 1915–1919", "Gap: 1920–1924"]
  expect changes(tab)
    == [ballyhaunis_begins, "1920 Cloon leaves Ballyhaunis registration district."]
  save_form(tab, "Cloon in Ballyhaunis, 1864–1919", [("Last year", "")])
  expect_nothing_ends(tab)
}

test "a last year of 1919 that's set by dragging is kept when the timeline grows" {
  set_time_limit(120s)
  tab = open_with_cloon()
  transfer(tab, "Ballyhaunis", "1864", kind: :registration)
  end = "Cloon leaves Ballyhaunis"
  carry(tab, end, 1900)
  expect tab.attribute(end, "aria-valuetext") == "1899"
  tab.press("escape")
  tab.pointer_up()
  expect tab.attribute(end, "aria-valuetext") == "no end"

  for year in [1900, 1920] {
    carry(tab, end, year)
    tab.pointer_up()
  }

  add_register_and_nora(tab)
  expect clips(tab) == ["+", "Ballyhaunis 1864–1919", "+"]
  expect answer(tab) == ["Civil births: 1915–1919", "Gap: 1920–1924"]
}

test "after a few years elsewhere, the townland comes back with no end" {
  set_time_limit(120s)
  tab = open_with_nora()
  transfer(tab, "Claremorris", "1921", last: "1922", kind: :registration)
  expect clips(tab)
    == ["+", "Ballyhaunis 1864–1920", "Claremorris 1921–1922", "Ballyhaunis from 1923"]
  expect answer(tab) == ["Civil births: 1915–1920 and 1923–1924", "Gap: 1921–1922"]
}

test "a later transfer with no last year ends the earlier one for good" {
  set_time_limit(120s)
  tab = open_with_nora()
  transfer(tab, "Claremorris", "1890", kind: :registration)
  add_register(tab, "Claremorris births", "Claremorris", "1864", "1958", kind: :registration)
  edit_search(tab, [("Earliest year", "1935"), ("Latest year", "1944")])
  expect clips(tab) == ["+", "Ballyhaunis 1864–1889", "Claremorris from 1890"]
  expect answer(tab) == ["Claremorris births: 1935–1944"]
}

test "filling an empty track doesn't make the timeline's edge a last year" {
  set_time_limit(120s)
  tab = open_with_cloon()
  tab.click(role(:tab, "Registration districts"))
  tab.click(css(".block.vacant"))
  fill(tab, [(role(:field, "Registration district"), "Ballyhaunis"), ("First year", "1864")])
  tab.click("Save")
  add_register_and_nora(tab)
  expect_nothing_ends(tab)
}

test "the example's townlands stay in their districts when its timeline grows" {
  tab = open_tab("/")
  tab.click(role(:tab, "Registers"))
  save_form(tab, "Castlederry civil births, 1864–1919", [("Last year", "1925")])
  expect changes(tab).size == 10
  edit_search(tab, [("Earliest year", "1915"), ("Latest year", "1924")])
  expect answer(tab) == ["Glenavarra baptisms: 1915–1919", "Castlederry civil births: 1915–1924"]
}

// The example, as it was saved and downloaded when every clip had a last year.
const old_example: Str = embed "example_with_ends.json"

test "an older atlas keeps its years, from a file or from the browser, until an end is taken off" {
  from_file = open_on_text(old_example, source: :file)
  from_browser = open_on_text(old_example, browser: "other")
  for tab in [from_file, from_browser] {
    expect track(tab, "Derrylea") == ["Kilbrannan 1800–1859", "Glenavarra 1860–1919"]
    expect answer(tab) == bridget
    save_form(tab, "Derrylea in Glenavarra, 1860–1919", [("Last year", "")])
    expect track(tab, "Derrylea") == ["Kilbrannan 1800–1859", "Glenavarra from 1860"]
  }
}
