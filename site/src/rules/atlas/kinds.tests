import ../example
import ../samples { Pick, SmallBook, SmallClip, atlas_of, clip, new_parish, old_parish, town }

fn make_other_kind(edit atlas: Atlas, id: DistrictId) -> DistrictId {
  kind: Kind = if id.kind == :parish { :registration } else { :parish }
  atlas.change_kind(id, kind, copy atlas.district(id))
}

// The districts of `samples` with these kinds, and two townlands that take the clips in turn.
fn entered_as(kinds: [Kind], clips: [SmallClip], books: [SmallBook]) -> Atlas {
  var atlas = Atlas()
  ids = [0, 1, 2].map(i => atlas.find_or_add_district(kinds[i], "District {i}"))
  for id in ids {
    atlas.change_district(id, District { ..atlas.district(id), tint: 0 })
  }

  places = [atlas.add_townland("Glebe", [0, 1, 2, 3]), atlas.add_townland("Cloon", [4, 5, 6, 7])]
  for i, small in clips {
    atlas.assign(places[i % 2], Clip { ..small.clip(), district: ids[small.district] })
  }

  for i, book in books {
    atlas.add_register(Register { ..book.register(i), district: ids[book.cover.district] })
  }

  _ = atlas.add_search(Search { name: "Nora", townland: places[0], years: Span(1850, 1859) })
  atlas
}

test "a change of kind is as if it was entered so, or is refused since a year is shared" (
  drawn: [SmallClip; 5],
  books: [SmallBook; 3],
  pick: Pick,
) {
  var kinds = [Kind.parish, Kind.parish, Kind.registration]
  id = [old_parish, new_parish, town][pick]

  // No clip is laid over another, since a change of kind doesn't bring back what was cut.
  var clips = List<SmallClip>()
  for small in drawn {
    laid = entered_as(kinds, clips, []).townlands.value_at(clips.size % 2).history.clips
    if not laid.any(
      it => it.district.kind == kinds[small.district] and it.years.overlaps(small.clip().years)
    ) {
      clips.push(small)
    }
  }

  before = entered_as(kinds, clips, books)
  kinds[pick] = if id.kind == :parish { :registration } else { :parish }
  is_shared = before.townlands.any((_, it) => {
    List
      .filled_by(13, at => 1850 + at)
      .any(
        year => it.history.belongs(id, year)
          and it.history.district_in(kinds[pick], year) is not none
      )
  })

  var atlas = copy before
  if is_shared {
    expect make_other_kind(edit atlas, id) fails :overlaps(_, [_, ..])
  } else {
    new_id = make_other_kind(edit atlas, id)

    // Unlike `==`, the text tells the order of the districts and the registers.
    expect json.encode(atlas.contents()) == json.encode(entered_as(kinds, clips, books).contents())
    expect make_other_kind(edit atlas, new_id) == id
  }

  expect json.encode(atlas.contents()) == json.encode(before.contents())
}

test "one shared year stops a change of kind, even past the timeline's edge" {
  var atlas = atlas_of([clip(town, 1864, none), clip(old_parish, 1800, 1864)])
  expect make_other_kind(edit atlas, town) fails :overlaps(:parish, _)
  atlas = atlas_of([clip(town, 1864, none), clip(old_parish, 2099, 2099)])
  expect make_other_kind(edit atlas, town) fails :overlaps(:parish, _)
  atlas = atlas_of([clip(town, 1864, 2099), clip(old_parish, 1800, 1863)])
  new_id = make_other_kind(edit atlas, town)
  expect atlas.townland(samples.glebe).history.track(:parish)
    == [clip(old_parish, 1800, 1863), clip(new_id, 1864, 2099)]
}

test "a refused change of kind says which townlands are where, for just the shared years" {
  var atlas = example.atlas()
  ballinroe = atlas.find_or_add_district(:registration, "Ballinroe")
  said = { "{make_other_kind(edit atlas, ballinroe).number}" } catch refusal { refusal.message() }
  expect said
    == "A townland is in one parish at a time, so first trim or delete the clips that overlap."
      + " Lisheen is in Glenavarra from 1864."
      + " Derrylea is in Glenavarra in 1864–1871."
      + " Ardnagree and Cloonagh are in Kilbrannan in 1864–1901."
      + " Faha, Illaun and Rinnmore are in Kilcolm from 1864."
      + " Glebe is in Killasheen in 1864–1888."
      + " Ardnagree and Cloonagh are in Kilcolm from 1902."
}

test "a district that changes kind needs a name that's free among the new kind alone" {
  var atlas = atlas_of([])
  expect atlas.change_kind(old_parish, :registration, District {
    name: "DISTRICT 2",
    tint: 0,
  }) fails :name_taken("DISTRICT 2")

  expect atlas.change_kind(old_parish, :registration, District {
    name: "District 1",
    tint: 0,
  }) succeeds

  expect atlas.change_kind(old_parish, :registration, District {
    name: "Bekan",
    tint: 0,
  }) fails :gone
}

test "a change of kind spares a district of the new kind that a file gave the same number" {
  made = atlas_of([clip(old_parish, 1800, 1849), clip(town, 1864, none)])
  var contents = made.contents()
  namesake = DistrictId { kind: :registration, number: old_parish.number }
  contents.districts[namesake] = District { name: "Bekan", tint: 5 }
  var atlas = Atlas.from_file(json.encode(contents))
  atlas.assign(samples.glebe, clip(namesake, 1850, 1863))

  new_id = make_other_kind(edit atlas, old_parish)
  expect atlas.districts_of(:registration).map(id => atlas.district(id).name)
    == ["District 0", "District 2", "Bekan"]
  expect atlas.townland(samples.glebe).history.track(:registration)
    == [clip(new_id, 1800, 1849), clip(namesake, 1850, 1863), clip(town, 1864, none)]
  expect Atlas.from_file(json.encode(atlas.contents())) == atlas
}
