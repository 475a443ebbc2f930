import test_tabs { css, open_tab, role }
import ./views/steps {
  add_register, answer, checklist, draw, look_for, looks, open_with_cloon, start_blank, track,
  transfer,
}

with test_tabs

test "a blank sheet is taken all the way to a search" {
  set_time_limit(120s)
  tab = open_tab("/")
  start_blank(tab)
  expect tab.count(css(".ground")) == 0
  draw(tab, 300.0, 200.0, 600.0, 400.0)
  tab.pointer_up()
  tab.type("Name", "Cloon")
  tab.click("Add")
  tab.click("Split or transfer")
  tab.type(role(:field, "Parish"), "Bekan")
  tab.click("Transfer")
  expect track(tab, "Cloon") == ["Bekan from 1800"]

  add_register(tab, "Baptisms", "Bekan", "1832", "1844")
  look_for(tab, "Nora", "Cloon", "1830", "1839")
  expect answer(tab) == ["Baptisms: 1832–1839", "Gap: 1830–1831"]
}

test "the README's example runs as it's shown" {
  set_time_limit(120s)
  tab = open_with_cloon()
  transfer(tab, "Bekan", "1800")
  transfer(tab, "Aghamore", "1845")
  add_register(tab, "Bekan baptisms", "Bekan", "1832", "1850")
  add_register(tab, "Aghamore baptisms", "Aghamore", "1848", "1880")
  look_for(tab, "Nora", "Cloon", "1840", "1849")
  expect answer(tab)
    == ["Bekan baptisms: 1840–1844", "Aghamore baptisms: 1848–1849", "Gap: 1845–1847"]
  expect looks(tab) == ["Bekan baptisms: 1845"]
  expect checklist(tab) == """
    Nora, born in Cloon, 1840–1849
    [ ] Bekan baptisms: 1840–1844 (Bekan parish)
    [ ] Aghamore baptisms: 1848–1849 (Aghamore parish)
    Gap: 1845–1847. No register of births survives for Aghamore parish in 1845–1847. No registration district is entered for the townland in 1845–1847.
    Worth a look:
    [ ] Bekan baptisms: 1845 (Bekan parish). The townland left Bekan in 1845, so a birth earlier in the year may be here.
    """
}

test "the page fits a phone, a tablet and a laptop" {
  set_time_limit(120s)
  tab = open_tab("/")
  for (width, height) in [(390, 800), (820, 1100), (1100, 650)] {
    tab.resize(width, height)
    expect not tab.overflows_horizontally(css("html, .scroller, .rail, [role=tablist]"))
  }
}

test "clicking about at random breaks nothing" {
  set_time_limit(180s)
  open_tab("/").run_random_steps(80)
}
