import test_tabs { css, open_tab, role, wait }
import ./steps {
  add_register, answer, checklist, edit_search, looks, save_form, struck_out, transfer,
}

with test_tabs

test "a birth across a split needs three books, and has a gap" {
  tab = open_tab("/")
  expect tab.texts(css(".summary")) == ["3 books to search, and 2 years with no register"]
  expect tab.texts(css(".books li")) == [
    "1 Kilbrannan baptisms, vol. 2 1857–1859 Kilbrannan parish · Microfilm 4211/02",
    "2 Glenavarra baptisms 1862–1866 Glenavarra parish · Kept at the parochial house",
    "3 Ballinroe civil births 1864–1866 Ballinroe registration district · General Register Office",
  ]
  expect tab.texts(css(".gaps li")) == [
    "Gap: 1860–1861 No register of births survives for Glenavarra parish in 1860–1861. No registration district is entered for the townland in 1860–1861.",
  ]
  expect tab.texts(css(".misses li"))
    == ["Castlederry civil births (1864–1919) The townland was in Castlederry only from 1872."]
}

test "the chart draws the districts, the books and the gap to scale" {
  tab = open_tab("/")
  chart = tab.bounding_box(css(".chart"))
  in_years = tab.bounding_boxes(css(".chart .bar")).map(bar => {
    ((bar.x - chart.x) * 10.0 / chart.width).to_fixed(0)
      + "+"
      + (bar.width * 10.0 / chart.width).to_fixed(0)
  })

  expect tab.texts(css(".chart .bar"))
    == ["Kilbrannan", "Glenavarra", "no registration district", "Ballinroe", "gap", "1", "2", "3"]
  expect in_years == ["0+3", "3+7", "0+7", "7+3", "3+2", "0+3", "5+5", "7+3"]
}

test "a name that's too long for its bar in the chart is kept within it, and is whole on hover" {
  tab = open_tab("/")
  edit_search(tab, [("Earliest year", "1859"), ("Latest year", "1873")])
  names = tab.bounding_boxes(css(".places span"))
  for i, bar in tab.bounding_boxes(css(".places .bar")) { expect names[i].width <= bar.width + 0.5 }

  tab.hover(css(".places .bar", text: "Kilbrannan"))
  wait(1s)
  expect tab.texts(role(:tooltip)) == ["Kilbrannan"]
}

test "each person has their own list" {
  tab = open_tab("/")
  tab.type("Looking for", "Patrick Gallagher, birth")
  expect tab.texts(css(".books h3")) == ["Kilbrannan baptisms, vol. 1", "Kilcolm baptisms"]
  expect tab.texts(css(".books button")) == ["1835–1837", "1841–1844"]
  expect tab.texts(css(".gaps h3")) == ["Gap: 1838–1840"]
}

test "a book's years take the map to its district" {
  tab = open_tab("/")
  tab.click("1864–1866")
  expect tab.name_of(css("#sheet")) == "Registration districts in 1864"
}

test "the list can be copied" {
  tab = open_tab("/")
  tab.type("Looking for", "Patrick Gallagher, birth")
  expect checklist(tab) == """
    Patrick Gallagher, born in Faha, 1835–1844
    [ ] Kilbrannan baptisms, vol. 1: 1835–1837 (Kilbrannan parish · Microfilm 4211/01)
    [ ] Kilcolm baptisms: 1841–1844 (Kilcolm parish · Microfilm 4218/03)
    Gap: 1838–1840. No register of births survives for Kilcolm parish in 1838–1840. No registration district is entered for the townland in 1838–1840.
    Worth a look:
    [ ] Kilbrannan baptisms, vol. 1: 1838 (Kilbrannan parish · Microfilm 4211/01). The townland left Kilbrannan in 1838, so a birth earlier in the year may be here.
    Other registers for this place and time:
    Kilbrannan marriages: 1835–1837 (Kilbrannan parish). Records marriages.
    """
}

test "a numbered book can be worth a look for another year, on the page and in the checklist" {
  tab = open_tab("/")
  why = "The townland left Kilbrannan in 1860, so a birth earlier in the year may be here."
  expect tab.is_visible("Worth a look")
  expect tab.texts(css(".looks li"))
    == ["? Kilbrannan baptisms, vol. 2 1860 Kilbrannan parish · Microfilm 4211/02 {why}"]
  expect checklist(tab) == """
    Bridget Moran, born in Derrylea, 1857–1866
    [ ] Kilbrannan baptisms, vol. 2: 1857–1859 (Kilbrannan parish · Microfilm 4211/02)
    [ ] Glenavarra baptisms: 1862–1866 (Glenavarra parish · Kept at the parochial house)
    [ ] Ballinroe civil births: 1864–1866 (Ballinroe registration district · General Register Office)
    Gap: 1860–1861. No register of births survives for Glenavarra parish in 1860–1861. No registration district is entered for the townland in 1860–1861.
    Worth a look:
    [ ] Kilbrannan baptisms, vol. 2: 1860 (Kilbrannan parish · Microfilm 4211/02). {why}
    Other registers for this place and time:
    Kilbrannan marriages: 1857–1859 (Kilbrannan parish). Records marriages.
    """
}

test "the old parish's book is struck out for the year after a move, but not for its own year" {
  tab = open_tab("/")
  edit_search(tab, [("Earliest year", "1860"), ("Latest year", "1860")])
  expect answer(tab) == ["Gap: 1860"] and struck_out(tab).is_empty()
  expect looks(tab) == ["Kilbrannan baptisms, vol. 2: 1860"]
  later = open_tab("/")
  edit_search(later, [("Earliest year", "1861"), ("Latest year", "1861")])
  expect answer(later) == ["Gap: 1861"]
    and struck_out(later) == ["Kilbrannan baptisms, vol. 2 (1849–1901)"]
  expect not later.is_visible("Worth a look")
}

test "the year of a move counts for a registration district too" {
  tab = open_tab("/")
  edit_search(tab, [("Earliest year", "1872"), ("Latest year", "1872")])
  expect answer(tab) == ["Glenavarra baptisms: 1872", "Castlederry civil births: 1872"]
  expect looks(tab) == ["Ballinroe civil births: 1872"]
  expect struck_out(tab) == ["Kilbrannan baptisms, vol. 2 (1849–1901)"]
}

test "a book isn't struck out for years when no parish is entered" {
  tab = open_tab("/")
  tab.click("Derrylea in Kilbrannan, 1800–1859")
  tab.click("Delete")
  add_register(tab, "Glenavarra early baptisms", "Glenavarra", "1850", "1859")
  expect answer(tab)
    == ["Glenavarra baptisms: 1862–1866", "Ballinroe civil births: 1864–1866", "Gap: 1857–1861"]
  expect looks(tab) == ["Glenavarra early baptisms: 1857–1859"]
  expect tab.texts(css(".looks p")).last()
    == "No parish is entered for the townland in 1857–1859, and it was in Glenavarra at another time."
  expect struck_out(tab) == ["Castlederry civil births (1864–1919)"]
  expect not tab.has_text(css(".finder"), "Kilbrannan")
}

test "a book in two parts is struck out by the years of the part that's no use" {
  set_time_limit(120s)
  title = "Kilbrannan baptisms, vol. 2"
  tab = open_tab("/")
  tab.click("Registers")
  save_form(tab, "{title}, 1849–1901", [("Last year", "1858")])
  add_register(tab, title, "Kilbrannan", "1862", "1901")
  expect answer(tab)[0] == "{title}: 1857–1858" and tab.texts(css(".gaps h3")) == ["Gap: 1859–1861"]
  expect struck_out(tab) == ["{title} (1862–1901)", "Castlederry civil births (1864–1919)"]
}

test "a gap says which years have no district entered, on the page and in the checklist" {
  set_time_limit(120s)
  (first, last, gap, reason) = each(
    (
      "1857",
      "1866",
      "Gap: 1860–1861",
      "No register of births survives for Glenavarra parish in 1860–1861."
        + " No registration district is entered for the townland in 1860–1861.",
    ),
    (
      "1790",
      "1795",
      "Gap: 1790–1795",
      "No parish is entered for the townland in 1790–1795."
        + " No registration district is entered for the townland in 1790–1795.",
    ),
  )

  tab = open_tab("/")
  edit_search(tab, [("Earliest year", first), ("Latest year", last)])
  expect tab.texts(css(".gaps li")) == ["{gap} {reason}"]
  expect checklist(tab).lines().has("{gap}. {reason}")
}

test "a gap with two holes in it has a sentence for each, on the page and in the checklist" {
  set_time_limit(120s)
  tab = open_tab("/")
  tab.click("Derrylea in Kilbrannan, 1800–1859")
  tab.click("Delete")
  transfer(tab, "Newtown", "1858", last: "1858")
  reason = "No register of births survives for Newtown parish in 1858"
    + " and Glenavarra parish in 1860–1861."
    + " No parish is entered for the townland in 1857."
    + " No parish is entered for the townland in 1859."
    + " No registration district is entered for the townland in 1857–1861."
  expect tab.texts(css(".gaps li")) == ["Gap: 1857–1861 {reason}"]
  expect checklist(tab).lines().has("Gap: 1857–1861. {reason}")
}

test "struck-out titles go by their first years and then as entered, and aren't copied" {
  set_time_limit(120s)
  tab = open_tab("/")
  copied_before = checklist(tab)
  add_register(tab, "Strays", "Kilbrannan", "1864", "1864")
  add_register(tab, "Loose leaves", "Kilbrannan", "1861", "1863")
  expect struck_out(tab)
    == ["Loose leaves (1861–1863)", "Castlederry civil births (1864–1919)", "Strays (1864)"]
  expect checklist(tab) == copied_before and not copied_before.contains("Castlederry")
}

test "registers of other events have a list of their own, in the order of the books" {
  tab = open_tab("/")
  tab.type("Looking for", "Patrick Gallagher, birth")
  add_register(tab, "Headstones", "Kilcolm", "1840", "1900", ticks: "Deaths")
  add_register(tab, "Dues", "Kilcolm", "1800", "1842", ticks: "Marriages Deaths")
  add_register(tab, "Banns", "Kilcolm", "1838", "1838", ticks: "Marriages")
  expect tab.texts(css(".aside")) == ["Worth a look", "Other registers for this place and time"]
  expect tab.texts(css(".others li")) == [
    "Kilbrannan marriages 1835–1837 Kilbrannan parish Records marriages.",
    "Dues 1838–1842 Kilcolm parish Records marriages and deaths.",
    "Banns 1838 Kilcolm parish Records marriages.",
    "Headstones 1840–1844 Kilcolm parish Records deaths.",
  ]
}
