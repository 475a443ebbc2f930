// Finding districts, and founding, changing and deleting them.
part of atlas

pub fn Atlas.district(self, id: DistrictId) -> read District {
  @districts.get(id) else panic("no district has this id")
}

pub fn Atlas.districts_of(self, kind: Kind) -> List<DistrictId> {
  @districts.keys().filter(id => id.kind == kind)
}

pub fn Atlas.district_named(self, kind: Kind, name: Str) -> DistrictId? {
  claim if result is some(id) { @districts.has(id) }
  claim every id, district in @districts {
    (result == id) == (id.kind == kind and is_same_name(district.name, name))
  }

  @districts_of(kind).first_where(id => is_same_name(@district(id).name, name))
}

pub fn Atlas.members(self, district: DistrictId, year: Int) -> List<TownlandId> {
  @townlands.keys().filter(id => @townland(id).history.belongs(district, year))
}

// The tint that this kind has used least, and of those, the one that any kind has.
fn Atlas.freshest_tint(self, kind: Kind) -> Tint {
  fewest = List
    .filled_by(districts.tint_count, tint => tint)
    .min_by(
      tint => (
        @districts.count((id, district) => district.tint == tint and id.kind == kind),
        @districts.count((_, district) => district.tint == tint),
      )
    )

  fewest else panic("there are tints to choose from")
}

pub fn Atlas.find_or_add_district(edit self, kind: Kind, name: Name) -> DistrictId {
  claim result.kind == kind
  claim @districts.get(result) is some(district)
    and (district.name == name or is_same_name(district.name, name))
  claim every id, other in old @districts { @districts.get(id) == other }
  claim identical(self, Atlas { ..old self, districts: @districts, next_id: @next_id })

  if @district_named(kind, name) is some(found) { return found }
  (id, tint) = (DistrictId { kind, number: @next_id }, @freshest_tint(kind))
  @next_id += 1
  @districts[id] = District { name, tint }
  id
}

pub fn Atlas.change_district(edit self, id: DistrictId, district: District) {
  claim if succeeds { @districts.get(id) == district } else { identical(self, old self) }
  claim every other, was in old @districts { other == id or @districts.get(other) == was }
  claim identical(self, Atlas { ..old self, districts: @districts })

  if not @districts.has(id) { fail Refusal.gone }
  check_name(district.name, @district_named(id.kind, district.name), id)
  @districts[id] = district
}

// Its clips and its registers go with it.
pub fn Atlas.remove_district(edit self, id: DistrictId) {
  claim not @districts.has(id)
  claim every other, district in old @districts { other == id or @districts.get(other) == district }

  // No other district loses a register, or a townland for any year.
  claim every book, register in old @registers {
    register.district == id or @registers.get(book) == register
  }

  claim every place, was in old @townlands {
    @townlands.get(place) is some(townland) and every district: DistrictId {
      every year: Int {
        townland.history.belongs(district, year)
          == (district != id and was.history.belongs(district, year))
      }
    }
  }

  claim every place, was in old @townlands { @townlands.get(place)?.name == was.name }
  claim identical(@land, old @land) and identical(@searches, old @searches)

  for _, edit townland in @townlands { townland.history.forget(id) }
  @registers.retain((_, register) => register.district != id)
  @districts.retain((other, _) => other != id)
}
