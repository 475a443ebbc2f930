// Correcting a district that was entered as the wrong kind.
part of atlas

// The districts of this kind that have some of a district's townlands in the same years.
fn Atlas.list_overlaps(self, id: DistrictId, kind: Kind) -> List<Overlap> {
  var sharing = Map<Clip, List<Text>>()
  for _, townland in @townlands {
    for clip in townland.history.meanwhile(id, kind) {
      sharing.get_or_insert(clip, []).push(townland.name)
    }
  }

  sharing
    .map((clip, names) => Overlap {
      district: @district(clip.district).name,
      years: clip.years,
      townlands: names.sorted(),
    })
    .sorted_by(overlap => (overlap.years.first, overlap.district))
}

// The districts, with a new one at an old one's place in their order.
fn replaced(
  all: Map<DistrictId, District>,
  id: DistrictId,
  new_id: DistrictId,
  district: District,
) -> Map<DistrictId, District> {
  require all.has(id) and not all.has(new_id)
  claim result.get(new_id) == district and not result.has(id)
  claim every other: DistrictId {
    other == id or other == new_id or result.get(other) == all.get(other)
  }

  var in_order = Map<DistrictId, District>()
  for other, was in all {
    invariant in_order.get(new_id) == if _rest.has(id) { none } else { some(district) }
    invariant every key: DistrictId {
      key == new_id
        or in_order.get(key) == if key == id or _rest.has(key) { none } else { all.get(key) }
    }

    if other == id { in_order[new_id] = district } else { in_order[other] = was }
  }

  in_order
}

// Makes it as if the district had been entered as this kind, and returns its new id. If one of its
// townlands has a district of that kind in the same year, neither may lose it, so that's refused.
pub fn Atlas.change_kind(edit self, id: DistrictId, kind: Kind, district: District) -> DistrictId {
  require kind != id.kind
  spec is_name_free = every other, it in old @districts {
    other.kind != kind or not is_same_name(it.name, district.name)
  }

  spec has_room = every _, townland in old @townlands { townland.history.has_room(id, kind) }
  claim succeeds == (old @districts.has(id) and is_name_free and has_room)
  claim if fails { identical(self, old self) }
  claim identical(@land, old @land) and identical(@searches, old @searches)
  claim if succeeds { result.kind == kind and not old @districts.has(result) }
  claim every other: DistrictId {
    if succeeds {
      @districts.get(other)
        == if other == result {
          some(district)
        } else if other == id {
          none
        } else {
          (old @districts).get(other)
        }
    }
  }

  // Each clip is as it was entered, so one with no end still has none.
  claim @townlands.keys() == old @townlands.keys()
  claim every place, was in old @townlands {
    if succeeds {
      @townlands.get(place) is some(now)
        and now.name == was.name
        and now.history.clips == was.history.clips.map(clip => if clip.district == id {
          Clip { district: result, years: clip.years }
        } else {
          clip
        })
    }
  }

  // It has the same townlands in the same years, and no other district gains or loses a year.
  claim every place, was in old @townlands {
    if succeeds and @townlands.get(place) is some(now) {
      every year: Year {
        now.history.belongs(result, year) == was.history.belongs(id, year)
          and every other, _ in old @districts {
            other == id or now.history.belongs(other, year) == was.history.belongs(other, year)
          }
      }
    }
  }

  // It has the same registers, in the same order, and no other district's are touched.
  claim @registers.keys() == old @registers.keys()
  claim every book, was in old @registers {
    if succeeds {
      @registers.get(book)
        == if was.district == id { Register { ..was, district: result } } else { was }
    }
  }

  if not @districts.has(id) { fail Refusal.gone }
  check_name(district.name, @district_named(kind, district.name), id)
  if not @townlands.all((_, townland) => townland.history.has_room(id, kind)) {
    fail Refusal.overlaps(kind, @list_overlaps(id, kind))
  }

  // Its number is its place in the order of entry. Only a hand-edited file has one in both kinds.
  var new_id = DistrictId { ..id, kind }
  if @districts.has(new_id) {
    new_id.number = @next_id
    @next_id += 1
  }

  @districts = replaced(@districts, id, new_id, district)
  for _, edit townland in @townlands { townland.history.relabel(id, new_id) }
  for _, edit register in @registers {
    if register.district == id { register.district = new_id }
  }

  new_id
}
