import test_tabs { BrowserTab, css, open_tab }
import ./steps { ground }

with test_tabs

fn recorders(tab: BrowserTab) -> List<Text> { tab.texts(css(".inspector :is(h3, dt, dd)")) }

test "the family's townland is followed through the years, until another is clicked" {
  tab = open_tab("/")
  expect recorders(tab)
    == ["Derrylea in 1860", "Glenavarra parish", "None survives", "No registration district"]
  tab.type("Year", "1872")
  expect recorders(tab) == [
    "Derrylea in 1872",
    "Glenavarra parish",
    "Glenavarra baptisms",
    "Castlederry registration district",
    "Castlederry civil births",
  ]
  tab.click(ground("Shanvally"))
  expect recorders(tab)[..2] == ["Shanvally in 1872", "Killasheen parish"]
}
