// An atlas from before registers said what they record.
import test_tabs { BrowserTab, css, open_tab, role }
import ./steps {
  Source, answer, bridget, carry, checklist, edit_search, example_with_burials,
  open_download_elsewhere, open_on_text, others,
}

with test_tabs

const four_books: List<Text> = [bridget[0], "Glenavarra burials: 1860–1866", bridget[1], bridget[2]]

// The headings of the timeline's tracks that have no mark.
fn unmarked(tab: BrowserTab) -> List<Text> {
  headings = tab.texts(css(".register .heading"))
  expect headings.size == 10
  headings.filter(heading => not heading.ends_with(" births assumed"))
}

fn marks_in(tab: BrowserTab, list: Str) -> Int {
  tab.count(css("{list} li"), showing: "births assumed")
}

test "an older atlas gives the answers that it did, with every register marked" {
  tab = open_on_text(example_with_burials, source: each(Source.file, Source.save))
  tab.click(role(:tab, "Registers"))
  expect tab.texts(css(".person option")) == ["Bridget Moran, birth", "Patrick Gallagher, birth"]
  expect answer(tab) == four_books and unmarked(tab).is_empty()
  expect [".books", ".looks", ".misses"].map(list => marks_in(tab, list)) == [4, 1, 1]
  expect checklist(tab) == """
    Bridget Moran, born in Derrylea, 1857–1866
    [ ] Kilbrannan baptisms, vol. 2: 1857–1859 (Kilbrannan parish · Microfilm 4211/02 · births assumed)
    [ ] Glenavarra burials: 1860–1866 (Glenavarra parish · births assumed)
    [ ] Glenavarra baptisms: 1862–1866 (Glenavarra parish · Kept at the parochial house · births assumed)
    [ ] Ballinroe civil births: 1864–1866 (Ballinroe registration district · General Register Office · births assumed)
    Worth a look:
    [ ] Kilbrannan baptisms, vol. 2: 1860 (Kilbrannan parish · Microfilm 4211/02 · births assumed). The townland left Kilbrannan in 1860, so a birth earlier in the year may be here.
    """
}

test "its registers record no marriage or death, whatever their titles" {
  tab = open_on_text(example_with_burials)
  tab.click(role(:tab, "Registers"))
  edit_search(tab, [("Event", each("Marriage", "Death"))])
  expect answer(tab) == ["Gap: 1857–1866"]
  expect others(tab) == four_books and marks_in(tab, ".others") == 4
  expect checklist(tab).lines().count(line => line.contains("births assumed")) == 4
}

test "the mark lasts through a drag, a reload and a download" {
  set_time_limit(120s)
  tab = open_on_text(example_with_burials, source: :file)
  tab.click(role(:tab, "Registers"))
  carry(tab, "Last year of Glenavarra burials", 1902)
  tab.pointer_up()
  tab.reload()
  other = open_download_elsewhere(tab)
  for either in [tab, other] {
    either.click(role(:tab, "Registers"))
    expect either.is_visible("Glenavarra burials, 1860–1901") and unmarked(either).is_empty()
    expect marks_in(either, ".books") == 4
  }
}

test "saving a register's form takes off its mark alone, even if nothing was touched" {
  tab = open_on_text(example_with_burials)
  tab.click(role(:tab, "Registers"))
  tab.click("Glenavarra burials, 1860–1900")
  expect ["Births", "Marriages", "Deaths"].map(label => tab.is_checked(label))
    == [true, false, false]
  tab.click("Births")
  tab.click("Deaths")
  tab.click("Save")
  expect answer(tab) == bridget and unmarked(tab) == ["Glenavarra burials deaths"]
  expect marks_in(tab, ".books") == 3 and marks_in(tab, ".others") == 0

  tab.click("Glenavarra baptisms, 1862–1919")
  tab.click("Cancel")
  expect unmarked(tab) == ["Glenavarra burials deaths"]
  tab.click("Glenavarra baptisms, 1862–1919")
  tab.click("Save")
  expect unmarked(tab) == ["Glenavarra baptisms births", "Glenavarra burials deaths"]
  tab.click("Undo")
  expect unmarked(tab) == ["Glenavarra burials deaths"]
}

test "none of the example's registers is marked" {
  tab = open_tab("/")
  tab.click(role(:tab, "Registers"))
  expect tab.texts(css(".recorded")).filter(text => text != "births")
    == ["marriages", "marriages and deaths"]
  expect marks_in(tab, ".finder") == 0
}
