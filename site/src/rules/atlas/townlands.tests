test "a townland needs some ground and a name of its own, and can't swallow another" {
  var atlas = Atlas()
  _ = atlas.add_townland("Glebe", square(100.0))
  expect atlas.add_townland("Cloon", []) fails :too_small
  expect atlas.add_townland("GLEBE", square(300.0)) fails :name_taken("GLEBE")
  expect atlas.add_townland("Cloon", square(100.0)) fails :swallows("Glebe")
  expect atlas.give_ground(square(100.0), none) fails :swallows("Glebe")
  expect atlas.townlands.size == 1
}

test "a search outlives its townland" {
  var atlas = Atlas()
  glebe = atlas.add_townland("Glebe", square(100.0))
  _ = atlas.add_search(Search { name: "Nora", townland: glebe, years: Span(1850, 1859) })
  atlas.remove_townland(glebe)
  expect atlas.searches.values()
    == [Search { name: "Nora", townland: none, years: Span(1850, 1859) }]
  expect not atlas.land.has(glebe)
}
