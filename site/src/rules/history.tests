import ./samples { SmallClip, clip, history_of, new_parish, old_parish, town }

test "a clip that's laid in the middle of another cuts it in two" {
  history = history_of([clip(old_parish, 1800, 1899), clip(new_parish, 1850, 1859)])
  expect history.track(:parish)
    == [clip(old_parish, 1800, 1849), clip(new_parish, 1850, 1859), clip(old_parish, 1860, 1899)]
}

test "a parish and a registration district can hold a townland at once" {
  history = history_of([clip(old_parish, 1800, 1899), clip(town, 1864, 1899)])
  expect history.district_in(:parish, 1864) == old_parish
  expect history.district_in(:registration, 1864) == town
  expect history.district_in(:registration, 1863) is none
}

test "clips for one district join when they meet, but not across a gap" {
  history = history_of([clip(town, 1864, 1869), clip(town, 1881, 1889), clip(town, 1870, 1879)])
  expect history.track(:registration) == [clip(town, 1864, 1879), clip(town, 1881, 1889)]
}

test "clips can reach the first and last years that there are" {
  var history = history_of([clip(town, 1500, 2099)])
  history.clear(:registration, Span(1501, 2098))
  expect history.clips == [clip(town, 1500, 1500), clip(town, 2099, 2099)]
}

test "a history matches a table of years" (edits: List<(SmallClip, Bool)>) {
  var history = History()
  var by_year = Map<(Kind, Int), DistrictId?>()
  for (small, is_cleared) in edits {
    Clip { district, years } = small.clip()
    if is_cleared { history.clear(district.kind, years) } else { history.assign(small.clip()) }
    for year in years.first..=years.last {
      by_year[(district.kind, year)] = if is_cleared { none } else { some(district) }
    }
  }

  for kind in Kind.all {
    for year in 1849..=1862 {
      expect history.district_in(kind, year) == (by_year.get((kind, year)) else none)
    }

    track = history.track(kind)
    for i in 1..track.size {
      (before, after) = (track[i - 1], track[i])
      expect before.district != after.district or before.years.last + 1 < after.years.first
    }
  }
}
