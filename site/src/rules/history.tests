import ./samples { SmallClip, clip, history_of, new_parish, old_parish, town }

test "a clip that's laid in the middle of another cuts it in two" {
  history = history_of([clip(old_parish, 1800, 1899), clip(new_parish, 1850, 1859)])
  expect history.track(:parish)
    == [clip(old_parish, 1800, 1849), clip(new_parish, 1850, 1859), clip(old_parish, 1860, 1899)]
}

test "a parish and a registration district can hold a townland at once" {
  history = history_of([clip(old_parish, 1800, 1899), clip(town, 1864, 1899)])
  expect history.district_in(:parish, 1864) == old_parish
  expect history.district_in(:registration, 1864) == town
  expect history.district_in(:registration, 1863) is none
}

test "clips for one district join when they meet, but not across a gap" {
  history = history_of([clip(town, 1864, 1869), clip(town, 1881, 1889), clip(town, 1870, 1879)])
  expect history.track(:registration) == [clip(town, 1864, 1879), clip(town, 1881, 1889)]
}

test "clips can reach the first and last years that there are" {
  var history = history_of([clip(town, 1500, 2099)])
  history.clear(:registration, Term(1501, 2098))
  expect history.clips == [clip(town, 1500, 1500), clip(town, 2099, 2099)]
}

test "a clip with no end goes on after one that's laid in it, and replaces all that it's laid over" {
  var history = history_of([clip(old_parish, 1800, none), clip(new_parish, 1850, 1859)])
  expect history.track(:parish)
    == [clip(old_parish, 1800, 1849), clip(new_parish, 1850, 1859), clip(old_parish, 1860, none)]
  history.assign(clip(new_parish, 1840, none))
  expect history.track(:parish) == [clip(old_parish, 1800, 1839), clip(new_parish, 1840, none)]
}

test "a last year of 2099 isn't taken for no end" {
  for last in [some(2099), none] {
    history = history_of([clip(town, 1864, last)])
    expect history.stay_from(:registration, 1900)
      == Stay { district: town, years: Term(1900, last) }
  }
}

test "a history matches a table of years" (edits: List<(SmallClip, Bool)>) {
  var history = History()
  var by_year = Map<(Kind, Int), DistrictId?>()
  for (small, is_cleared) in edits {
    Clip { district, years } = small.clip()
    if is_cleared { history.clear(district.kind, years) } else { history.assign(small.clip()) }
    for year in years.first..=(years.last else 1862) {
      by_year[(district.kind, year)] = if is_cleared { none } else { some(district) }
    }
  }

  for kind in Kind.all {
    for year in 1849..=1862 {
      expect history.district_in(kind, year) == (by_year.get((kind, year)) else none)
    }

    // Only a clip with no end gets as far as 1862.
    expect history.district_in(kind, 2099) == history.district_in(kind, 1862)
    expect history.clip_at(kind, 1862)?.years.last is none

    track = history.track(kind)
    for i in 1..track.size {
      (before, after) = (track[i - 1], track[i])
      expect before.district != after.district or before.years.span().last + 1 < after.years.first
    }
  }
}

test "a clip is shown only with both of its ends as they are" {
  history = history_of([clip(old_parish, 1800, 1849), clip(new_parish, 1850, none)])
  expect history.clips.all(it => history.shows(it))
  for (first, last) in [(1799, 1849), (1801, 1849), (1800, 1848), (1800, 1850)] {
    expect not history.shows(clip(old_parish, first, last))
  }

  expect not history.shows(clip(new_parish, 1850, 2099))
}
