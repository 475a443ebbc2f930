import test_tabs { BrowserTab, css, open_tab, role }
import ./steps { ground, point_at_year, track }

with test_tabs

test "a townland's track shows its clips of each kind" {
  tab = open_tab("/")
  expect track(tab, "Derrylea") == ["Kilbrannan 1800–1859", "Glenavarra from 1860"]
  tab.click(role(:tab, "Registration districts"))
  expect track(tab, "Derrylea") == ["+", "Ballinroe 1864–1871", "Castlederry from 1872"]
  expect tab.name_of(css("#sheet")) == "Registration districts in 1860"
}

test "clips are drawn to scale, and the ruler scrubs to the year under the pointer" {
  tab = open_tab("/")
  lanes = tab.bounding_box(css("#lanes"))
  clip = tab.bounding_box("Derrylea in Glenavarra, from 1860")
  expect (clip.x - lanes.x - lanes.width / 2.0).abs() < 1.0
    and (clip.width - lanes.width / 2.0).abs() < 1.0

  point_at_year(tab, "Year", 1800.5)
  tab.pointer_down()
  for year in [1800, 1837, 1838, 1919] {
    point_at_year(tab, "Year", F64(year) + 0.5)
    expect tab.name_of(css("#sheet")) == "Parishes in {year}"
  }

  tab.pointer_up()
}

// The year under the middle of each match.
fn years_under(tab: BrowserTab, selector: Str) -> List<F64> {
  lanes = tab.bounding_box(css("#lanes"))
  tab.bounding_boxes(css(selector))
    .map(box => (1800.0 + (box.x + box.width / 2.0 - lanes.x) * 120.0 / lanes.width).floor())
}

test "the playhead, the marks for changes and the birth are drawn at their years" {
  tab = open_tab("/")
  tab.type("Year", "1893")
  tab.press_in("Last year of the birth", "right")
  expect years_under(tab, ".playhead, .ticks b") == [1893.0, 1893.0]
  expect years_under(tab, ".ticks i") == [1821.0, 1838.0, 1860.0, 1878.0, 1902.0]
  expect years_under(tab, ".search, .possible") == [1862.0, 1862.0]
}

test "a townland that's clicked on the map has its track scrolled into sight" {
  tab = open_tab("/")
  tab.click(ground("Shanvally"))
  row = tab.bounding_box(css(".track[data-townland=Shanvally]"))
  expect row.y + row.height <= 801.0
}
