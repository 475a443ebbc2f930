import ./example
import ./samples { SmallClip, atlas_of, clip, glebe, old_parish }
import ./years { Term }

fn told(atlas: Atlas) -> List<Text> {
  changes(atlas).map(change => "{change.move.year} {change.sentence(atlas)}")
}

expect changes(Atlas()).is_empty()

test "the example's clips tell its story" {
  expect told(example.atlas()) == [
    "1821 Glebe is transferred from Kilbrannan to Killasheen parish.",
    "1838 Kilcolm parish is split from Kilbrannan, taking Faha, Illaun and Rinnmore.",
    "1860 Glenavarra parish is split from Kilbrannan, taking Derrylea, Knockroe and Lisheen.",
    "1864 Ballinroe registration district begins, with 8 townlands.",
    "1864 Castlederry registration district begins, with 8 townlands.",
    "1872 Derrylea is transferred from Ballinroe to Castlederry registration district.",
    "1878 Tullybeg is transferred from Templemoyle to Glenavarra parish.",
    "1889 Loughbawn registration district is split from Ballinroe, taking Glebe.",
    "1889 Loughbawn registration district is split from Castlederry, taking Ballyara, Moneen and Shanvally.",
    "1902 Kilbrannan parish is merged into Kilcolm.",
  ]
}

test "a townland can leave and rejoin, and a whole parish can change its name" {
  var made = example.atlas()
  made.unassign(
    made.townland_named("Faha") else panic("it's on the map"),
    :parish,
    Term(1905, 1906),
  )
  renamed = made.find_or_add_district(:parish, "St Senan's")
  killasheen = made.find_or_add_district(:parish, "Killasheen")
  made.transfer(made.members(killasheen, 1910), renamed, 1910, none)
  expect told(made)[10..] == [
    "1905 Faha leaves Kilcolm parish.",
    "1907 Faha joins Kilcolm parish.",
    "1910 Killasheen parish becomes St Senan's.",
  ]
}

test "a change is listed for just the years when a townland's district changes" (
  clips: List<SmallClip>,
) {
  made = atlas_of(clips.map(small => small.clip()))
  history = made.townland(glebe).history
  var expected = List<Change>()
  for year in 1849..=1863 {
    for kind in Kind.all {
      (from, to) = (history.district_in(kind, year - 1), history.district_in(kind, year))
      if from != to {
        expected.push(Change { move: Move { year, kind, from, to }, townlands: [glebe] })
      }
    }
  }

  expect changes(made) == expected
}

test "a parish doesn't begin again when its only townland comes back" {
  made = atlas_of([clip(old_parish, 1820, 1840), clip(old_parish, 1850, none)])
  expect told(made) == [
    "1820 District 0 parish begins, with 1 townland.",
    "1841 Glebe leaves District 0 parish.",
    "1850 Glebe joins District 0 parish.",
  ]
}

test "a district is only called new in its first year, and begins with all that it then has" (
  clips: List<SmallClip>,
  neighbours: List<SmallClip>,
) {
  var made = atlas_of(clips.map(small => small.clip()))
  cloon = made.add_townland("Cloon", [4, 5, 6, 7])
  for small in neighbours { made.assign(cloon, small.clip()) }
  for change in changes(made) {
    to = change.move.to else continue
    (said, year) = (change.sentence(made), change.move.year)
    if ["begins", "becomes", "is split from"].any(words => said.contains(words)) {
      for earlier in 1850..year { expect made.members(to, earlier).is_empty() }
    }

    if said.contains("begins") { expect said.contains("with {made.members(to, year).size} ") }
  }
}
