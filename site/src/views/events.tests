// Births, marriages and deaths in the example, followed from the forms to the answer and the map.
import test_tabs { BrowserTab, css, open_tab }
import ../rules/example
import ./steps {
  add_register, answer, bridget, checklist, edit_search, fill, hatched, looks,
  open_download_elsewhere, others, problem, saved_in, struck_out,
}

with test_tabs

fn unhatched(tab: BrowserTab) -> List<Text> {
  shaded = hatched(tab)
  tab.texts(css(".townland-name")).filter(name => not shaded.has(name)).sorted()
}

test "a book of marriages is only an other register for Bridget's birth" {
  tab = open_tab("/")
  expect answer(tab) == bridget and struck_out(tab) == ["Castlederry civil births (1864–1919)"]
  expect looks(tab) == ["Kilbrannan baptisms, vol. 2: 1860"]
  expect others(tab) == ["Kilbrannan marriages: 1857–1859"]
  expect tab.texts(css(".aside"))
    == ["Worth a look", "Other registers for this place and time", "Right years, wrong district"]
  expect checklist(tab).lines().last()
    == "Kilbrannan marriages: 1857–1859 (Kilbrannan parish). Records marriages."
}

test "burials close no gap in a search for a birth, until births are ticked too" {
  set_time_limit(120s)
  tab = open_tab("/")
  add_register(tab, "Glenavarra burials", "Glenavarra", "1860", "1900", ticks: "")
  expect problem(tab) == "Tick what the register records: births, marriages or deaths."
  tab.click("Deaths")
  tab.click("Save")
  expect answer(tab) == bridget
  expect tab.texts(css(".summary, .gaps p")) == [
    "3 books to search, and 2 years with no register",
    "No register of births survives for Glenavarra parish in 1860–1861. No registration district is entered for the townland in 1860–1861.",
  ]
  expect tab.texts(css(".coverage .bar")) == ["gap", "1", "2", "3"]
  expect others(tab) == ["Kilbrannan marriages: 1857–1859", "Glenavarra burials: 1860–1866"]
  expect tab.name_of(css("#sheet")) == "Parishes in 1860" and hatched(tab).size == 3

  tab.click("Glenavarra burials, 1860–1900")
  tab.click("Births")
  tab.click("Save")
  expect answer(tab) == [bridget[0], "Glenavarra burials: 1860–1866", bridget[1], bridget[2]]
  expect others(tab) == ["Kilbrannan marriages: 1857–1859"] and hatched(tab).is_empty()
  tab.click("Undo")
  expect answer(tab) == bridget
}

test "Bridget's marriage has one book, and a gap that no baptisms close" {
  tab = open_tab("/")
  tab.type("Looking for", "Bridget Moran, marriage")
  expect answer(tab) == ["Glenavarra marriages and burials: 1882–1887", "Gap: 1878–1881"]
  expect others(tab) == ["Glenavarra baptisms: 1878–1887", "Castlederry civil births: 1878–1887"]
  expect struck_out(tab) == ["Kilbrannan marriages (1830–1880)"]
    and not tab.is_visible("Worth a look")
  expect tab.name_of(css("#sheet")) == "Parishes in 1878"
  expect unhatched(tab) == ["Ardnagree", "Cloonagh"]
  expect tab.texts(css(".inspector :is(h3, p, dd)"))
    == ["Derrylea in 1878", "Registers of marriages", "None survives", "None survives"]
}

fn expect_her_death(tab: BrowserTab) {
  expect tab.texts(css(".question p")) == ["Died in Derrylea, some time in 1915–1924"]
  expect answer(tab) == ["Glenavarra marriages and burials: 1915–1919", "Gap: 1920–1924"]
  expect others(tab) == ["Glenavarra baptisms: 1915–1919", "Castlederry civil births: 1915–1919"]
  expect tab.texts(css(".aside")) == ["Other registers for this place and time"]
  expect tab.name_of(css("#sheet")) == "Parishes in 1915"
  expect unhatched(tab) == ["Derrylea", "Knockroe", "Lisheen", "Tullybeg"]
}

test "Bridget's death is added beside her birth and her marriage, and is kept" {
  set_time_limit(120s)
  tab = open_tab("/")
  tab.click("Select Moneen")
  tab.click("Another event for this person")
  expect ["Name", "Earliest year", "Latest year"].map(label => tab.value(label))
    == ["Bridget Moran", "", ""]
  fill(tab, [("Event", "Death"), ("Earliest year", "1915"), ("Latest year", "1924")])
  tab.click("Save")
  expect_her_death(tab)
  expect saved_in(tab).searches.values()[..3] == example.atlas().searches.values()

  tab.reload()
  other = open_download_elsewhere(tab)
  for either in [tab, other] {
    either.type("Looking for", "Bridget Moran, death")
    expect_her_death(either)
  }
}

test "changing Patrick's search to a marriage swaps his books and his other registers" {
  tab = open_tab("/")
  baptisms: List<Text> = ["Kilbrannan baptisms, vol. 1: 1835–1837", "Kilcolm baptisms: 1841–1844"]
  tab.type("Looking for", "Patrick Gallagher, birth")
  edit_search(tab, [("Event", "Marriage")])
  expect answer(tab) == ["Kilbrannan marriages: 1835–1837", "Gap: 1838–1844"]
  expect looks(tab) == ["Kilbrannan marriages: 1838"] and others(tab) == baptisms
  expect tab.texts(css(".timeline .person")) == ["Marriage of Patrick Gallagher"]
  expect checklist(tab) == """
    Patrick Gallagher, married in Faha, 1835–1844
    [ ] Kilbrannan marriages: 1835–1837 (Kilbrannan parish)
    Gap: 1838–1844. No register of marriages survives for Kilcolm parish in 1838–1844. No registration district is entered for the townland in 1838–1844.
    Worth a look:
    [ ] Kilbrannan marriages: 1838 (Kilbrannan parish). The townland left Kilbrannan in 1838, so a marriage earlier in the year may be here.
    Other registers for this place and time:
    Kilbrannan baptisms, vol. 1: 1835–1837 (Kilbrannan parish · Microfilm 4211/01). Records births.
    Kilcolm baptisms: 1841–1844 (Kilcolm parish · Microfilm 4218/03). Records births.
    """

  tab.click("Undo")
  expect answer(tab) == baptisms + ["Gap: 1838–1840"]
  expect others(tab) == ["Kilbrannan marriages: 1835–1837"]
}

test "with no parish entered, a book of marriages is worth a look only for a marriage" {
  tab = open_tab("/")
  tab.click("Derrylea in Kilbrannan, 1800–1859")
  tab.click("Delete")
  add_register(tab, "Glenavarra early marriages", "Glenavarra", "1850", "1859", ticks: "Marriages")
  expect answer(tab) == [bridget[1], bridget[2], "Gap: 1857–1861"]
  expect tab.texts(css(".aside")) == ["Right years, wrong district"]
  expect not checklist(tab).contains("Other registers")

  edit_search(tab, [("Event", "Marriage")])
  expect answer(tab) == ["Gap: 1857–1866"] and struck_out(tab).is_empty()
  expect looks(tab) == ["Glenavarra early marriages: 1857–1859"]
  expect others(tab) == ["Glenavarra baptisms: 1862–1866", "Ballinroe civil births: 1864–1866"]
}

test "the example opens on Bridget's birth, whichever search was chosen" {
  tab = open_tab("/")
  tab.type("Looking for", "Bridget Moran, marriage")
  tab.click("New")
  tab.click("The example")
  expect answer(tab) == bridget
}
