// Clips with no end, followed from the forms to the search list.
import test_tabs { BrowserTab, css, open_tab, role }
import ./steps { answer, draw, fill, start_blank }

with test_tabs

const district = role(:field, "Registration district")

fn sketch_cloon() -> BrowserTab {
  tab = open_tab("/")
  start_blank(tab)
  draw(tab, 300.0, 200.0, 600.0, 400.0)
  tab.pointer_up()
  tab.type("Name", "Cloon")
  tab.click("Add")
  tab
}

fn transfer(tab: BrowserTab, to: Str, first: Str, last: Str = "") {
  tab.click("Split or transfer")
  fill(tab, [
    ("They move to", "A registration district"),
    (district, to),
    ("First year", first),
    ("Last year, if known", last),
  ])
  tab.click("Transfer")
}

fn add_register(tab: BrowserTab, title: Str, kept_by: Str, last: Str) {
  tab.click("Add a register")
  fill(tab, [
    ("Title", title), ("Kept by", "A registration district"), (district, kept_by),
    ("First year", "1864"), ("Last year", last),
  ])
  tab.click("Save")
}

fn add_register_and_nora(tab: BrowserTab) {
  add_register(tab, "Civil births", "Ballyhaunis", "1925")
  tab.click("Look for someone")
  fill(tab, [
    ("Name", "Nora"), ("Townland", "Cloon"), ("Earliest year", "1915"), ("Latest year", "1924"),
  ])
  tab.click("Save")
}

fn changes(tab: BrowserTab) -> List<Text> {
  tab.click(role(:tab, "Splits and transfers"))
  listed = tab.texts(css(".changes li"))
  tab.click(role(:tab, "Find a birth"))
  listed
}

const ballyhaunis_begins = "1864 Ballyhaunis registration district begins, with 1 townland."

fn expect_nothing_ends(tab: BrowserTab) {
  expect answer(tab) == ["Civil births: 1915–1924"]
  expect changes(tab) == [ballyhaunis_begins]
}

test "a transfer with no last year reaches a register and a birth that are entered later" {
  set_time_limit(120s)
  tab = sketch_cloon()
  transfer(tab, "Ballyhaunis", "1864")
  add_register_and_nora(tab)
  expect_nothing_ends(tab)
}

test "filling an empty track doesn't make the timeline's edge a last year" {
  set_time_limit(120s)
  tab = sketch_cloon()
  tab.click(role(:tab, "Registration districts"))
  tab.click(css(".block.vacant"))
  fill(tab, [(district, "Ballyhaunis"), ("First year", "1864")])
  tab.click("Save")
  add_register_and_nora(tab)
  expect_nothing_ends(tab)
}

test "the example's townlands stay in their districts when its timeline grows" {
  tab = open_tab("/")
  tab.click(role(:tab, "Registers"))
  tab.click("Castlederry civil births, 1864–1919")
  tab.type("Last year", "1925")
  tab.click("Save")
  expect changes(tab).size == 10
  tab.click("Edit this birth")
  fill(tab, [("Earliest year", "1915"), ("Latest year", "1924")])
  tab.click("Save")
  expect answer(tab) == ["Glenavarra baptisms: 1915–1919", "Castlederry civil births: 1915–1924"]
}
