import test_tabs { css, open_tab, role }
import ./steps { point_at_year, track }

with test_tabs

test "a townland's track shows its clips of each kind" {
  tab = open_tab("/")
  expect track(tab, "Derrylea") == ["Kilbrannan 1800–1859", "Glenavarra 1860–1919"]
  tab.click(role(:tab, "Registration districts"))
  expect track(tab, "Derrylea") == ["+", "Ballinroe 1864–1871", "Castlederry 1872–1919"]
  expect tab.name_of(css("#sheet")) == "Registration districts in 1860"
}

test "clips are drawn to scale, and the ruler scrubs to the year under the pointer" {
  tab = open_tab("/")
  lanes = tab.bounding_box(css("#lanes"))
  clip = tab.bounding_box("Derrylea in Glenavarra, 1860–1919")
  expect (clip.x - lanes.x - lanes.width / 2.0).abs() < 1.0
    and (clip.width - lanes.width / 2.0).abs() < 1.0

  point_at_year(tab, "Year", 1800.5)
  tab.pointer_down()
  for year in [1800, 1837, 1838, 1919] {
    point_at_year(tab, "Year", F64(year) + 0.5)
    expect tab.name_of(css("#sheet")) == "Parishes in {year}"
  }

  tab.pointer_up()
}
