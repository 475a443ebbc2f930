import ../samples { clip }

test "a district's name finds it again, but only among its own kind" {
  var atlas = Atlas()
  parish = atlas.find_or_add_district(:parish, "Kilmore")
  expect atlas.find_or_add_district(:parish, "kilmore") == parish
  expect atlas.find_or_add_district(:registration, "Kilmore") != parish
  other = atlas.find_or_add_district(:parish, "Ardagh")
  expect atlas.district(other).tint != atlas.district(parish).tint
}

test "a deleted district takes its own clips and registers, and no others" {
  var atlas = Atlas()
  glebe = atlas.add_townland("Glebe", square(100.0))
  gone = atlas.find_or_add_district(:parish, "Kilmore")
  kept = atlas.find_or_add_district(:parish, "Ardagh")
  atlas.assign(glebe, clip(gone, 1800, 1849))
  atlas.assign(glebe, clip(kept, 1850, 1899))
  for district in [gone, kept] {
    atlas.add_register(Register { title: "Baptisms", district, years: Span(1820, 1860) })
  }

  atlas.remove_district(gone)
  expect atlas.townland(glebe).history.clips == [clip(kept, 1850, 1899)]
  expect atlas.registers.values().map(register => register.district) == [kept]
  expect atlas.assign(glebe, clip(gone, 1800, 1849)) fails :gone
}
