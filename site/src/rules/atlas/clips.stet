// Laying and clearing one townland's clips.
part of atlas

// Whether this is the atlas `was`, but for one townland's clips. So no other townland has moved,
// and no ground, district, register or search has changed.
pub spec fn Atlas.differs_only_in_clips(self, was: Atlas, id: TownlandId) -> Bool {
  identical(@land, was.land)
    and identical(@districts, was.districts)
    and identical(@registers, was.registers)
    and identical(@searches, was.searches)
    and @townlands.get(id)?.name == was.townlands.get(id)?.name
    and every other: TownlandId {
      other == id or @townlands.get(other) == was.townlands.get(other)
    }
}

// Whether the townland's years of this kind are as the stay says, and all else is as it was.
spec fn Atlas.is_after(self, was: Atlas, id: TownlandId, kind: Kind, stay: Stay) -> Bool {
  @differs_only_in_clips(was, id)
    and was.townlands.get(id) is some(before)
    and @townlands.get(id) is some(after)
    and after.history.is_after(before.history, kind, stay)
}

pub fn Atlas.assign(edit self, id: TownlandId, clip: Clip) {
  claim succeeds == (old @townlands.has(id) and old @districts.has(clip.district))
  claim if succeeds {
    @is_after(old self, id, clip.district.kind, Stay { district: clip.district, years: clip.years })
  } else {
    identical(self, old self)
  }

  claim identical(self, Atlas { ..old self, townlands: @townlands })

  if not @districts.has(clip.district) { fail Refusal.gone }
  edit townland = @townlands.get(id) else fail Refusal.gone
  townland.history.assign(clip)
}

pub fn Atlas.unassign(edit self, id: TownlandId, kind: Kind, years: Term) {
  claim succeeds == old @townlands.has(id)
  claim if succeeds {
    @is_after(old self, id, kind, Stay { district: none, years })
  } else {
    identical(self, old self)
  }

  edit townland = @townlands.get(id) else fail Refusal.gone
  townland.history.clear(kind, years)
}

// It fails if the clip is no longer as it was seen, since its years may now be another's.
pub fn Atlas.remove_clip(edit self, id: TownlandId, clip: Clip) {
  claim succeeds == (old @townlands.get(id) is some(was) and was.history.shows(clip))
  claim if succeeds {
    @is_after(old self, id, clip.district.kind, Stay { district: none, years: clip.years })
  } else {
    identical(self, old self)
  }

  // Deleting a clip never takes a year from another district.
  claim if old @townlands.get(id) is some(was) and @townlands.get(id) is some(now) {
    every district: DistrictId {
      every year: Year {
        if district != clip.district and was.history.belongs(district, year) {
          now.history.belongs(district, year)
        }
      }
    }
  }

  is_there = @townlands.get(id) is some(townland) and townland.history.shows(clip)
  if not is_there { fail Refusal.gone }
  @unassign(id, clip.district.kind, clip.years)
}

pub fn Atlas.hand_over(edit self, id: TownlandId, kind: Kind, stay: Stay) {
  require (stay.district?.kind else kind) == kind
  spec has_district = if stay.district is some(district) {
    old @districts.has(district)
  } else {
    true
  }

  claim succeeds == (old @townlands.has(id) and has_district)
  claim if succeeds { @is_after(old self, id, kind, stay) } else { identical(self, old self) }

  if stay.district is some(district) {
    @assign(id, Clip { district, years: stay.years })
  } else {
    @unassign(id, kind, stay.years)
  }
}
