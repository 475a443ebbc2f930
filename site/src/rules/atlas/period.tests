import ../samples { clip }

test "the period grows by decades to hold what's entered" {
  var atlas = Atlas()
  expect atlas.period() == Span(1800, 1919)
  _ = atlas.add_search(Search { name: "Nora", townland: none, years: Span(1799, 1920) })
  expect atlas.period() == Span(1790, 1929)
}

test "a clip with no end takes up only its first year of the period" {
  var atlas = Atlas()
  glebe = atlas.add_townland("Glebe", square(100.0))
  ardagh = atlas.find_or_add_district(:parish, "Ardagh")
  atlas.assign(glebe, clip(ardagh, 1950, none))
  expect atlas.period() == Span(1800, 1959)
  atlas.assign(glebe, clip(ardagh, 1864, none))
  expect atlas.period() == Span(1800, 1919)
}
