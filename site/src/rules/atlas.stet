// Everything that someone has entered. It's one value, so saving it and undoing are simple.
import json { Json }
import ./districts { District, DistrictId, Kind, Name, Register, RegisterId, Tint }
import ./events { LifeEvent }
import ./history { Clip, History, Stay }
import ./land { Land, TownlandId }
import ./mesh { PlotIndex }
import ./naming { is_same_name, is_same_spelling, name_key, spelling_key }
import ./refusal { Overlap, Refusal }
import ./years { Span, Term, Year }

part reading

pub data Townland { name: Name, history: History }

pub type SearchId = distinct Int

// One event in someone's life, to be found. The place is none until it's chosen, or once it's
// deleted. The searches in an older atlas are all for births.
pub data Search { name: Name, townland: TownlandId?, years: Span, event: LifeEvent = :birth }

pub type Atlas {
  pub readonly land: Land,
  pub readonly townlands: Map<TownlandId, Townland>,
  pub readonly districts: Map<DistrictId, District>,
  pub readonly registers: Map<RegisterId, Register>,
  pub readonly searches: Map<SearchId, Search>,
  next_id: Int,
}
  // Nothing points at a district or a townland that isn't there.
  claim every _, townland in @townlands {
    every clip in townland.history.clips { @districts.has(clip.district) }
  }
  claim every _, register in @registers { @districts.has(register.district) }
  claim every _, search in @searches {
    if search.townland is some(id) { @townlands.has(id) }
  }
  claim every owner in @land.owners {
    if owner is some(id) { @townlands.has(id) }
  }
  // Names can't repeat among townlands, or among districts of one kind.
  claim every a, one in @townlands {
    every b, other in @townlands { a == b or not is_same_name(one.name, other.name) }
  }
  claim every a, one in @districts {
    every b, other in @districts {
      a == b or a.kind != b.kind or not is_same_name(one.name, other.name)
    }
  }
  // Adding something never overwrites what's there.
  claim every id, _ in @townlands { Int(id) < @next_id }
  claim every id, _ in @districts { id.number < @next_id }
  claim every id, _ in @registers { Int(id) < @next_id }
  claim every id, _ in @searches { Int(id) < @next_id }

pub fn Atlas.new() -> Atlas {
  Atlas {
    land: Land(),
    townlands: Map(),
    districts: Map(),
    registers: Map(),
    searches: Map(),
    next_id: 1,
  }
}

// A name is taken if it has a holder, other than the one that's being given it.
fn check_name<Id: Equal>(name: Str, holder: Id?, given_to: Id?) {
  if holder is not none and holder != given_to { fail Refusal.name_taken(name) }
}

// Townlands

// Anything smaller is a slip of the pen, and too small to click.
const least_plots = 4

pub fn Atlas.townland(self, id: TownlandId) -> read Townland {
  @townlands.get(id) else panic("no townland has this id")
}

pub fn Atlas.townland_named(self, name: Str) -> TownlandId? {
  @townlands.keys().first_where(id => is_same_name(@townland(id).name, name))
}

// The land once `taker` has these plots. It fails if that would wipe another townland off the map.
fn Atlas.land_after(self, plots: [PlotIndex], taker: TownlandId?) -> Land {
  var left = copy @land
  left.give(plots, taker)
  for id, townland in @townlands {
    if @land.has(id) and not left.has(id) { fail Refusal.swallows(townland.name) }
  }

  left
}

pub fn Atlas.check_new_ground(self, plots: [PlotIndex]) {
  if plots.size < least_plots { fail Refusal.too_small }
  _ = @land_after(plots, none)
}

pub fn Atlas.add_townland(edit self, name: Name, plots: [PlotIndex]) -> TownlandId {
  claim if succeeds {
    not old @townlands.has(result)
      and @townlands.get(result) is some(added)
      and added.name == name
      and added.history.clips.is_empty()
      and @land.has(result)
  }

  claim every index: PlotIndex {
    if succeeds {
      @land.owners[index] == if plots.has(index) { some(result) } else { old @land.owners[index] }
    }
  }

  claim if fails { identical(self, old self) }
  claim every id, other in old @townlands { @townlands.get(id) == other }
  claim identical(self, Atlas { ..old self, land: @land, townlands: @townlands, next_id: @next_id })

  // No stroke wipes out a townland.
  claim every id: TownlandId {
    if old @land.has(id) { @land.has(id) }
  }

  @check_new_ground(plots)
  check_name(name, @townland_named(name), none)
  id = TownlandId(@next_id)
  @next_id += 1
  @townlands[id] = Townland { name, history: History() }
  @land.give(plots, id)
  id
}

// With no owner, the plots become open ground.
pub fn Atlas.give_ground(edit self, plots: [PlotIndex], owner: TownlandId?) {
  claim every index: PlotIndex {
    @land.owners[index]
      == if succeeds and plots.has(index) { owner } else { old @land.owners[index] }
  }

  claim identical(self, Atlas { ..old self, land: @land })

  // No stroke wipes out a townland.
  claim every id: TownlandId {
    if old @land.has(id) { @land.has(id) }
  }

  if owner is some(id) and not @townlands.has(id) { fail Refusal.gone }
  @land = @land_after(plots, owner)
}

pub fn Atlas.rename_townland(edit self, id: TownlandId, name: Name) {
  claim if succeeds and old @townlands.get(id) is some(was) {
    @townlands.get(id) == Townland { ..was, name }
  }

  claim if fails { identical(self, old self) }
  claim every other, townland in old @townlands { other == id or @townlands.get(other) == townland }
  claim identical(self, Atlas { ..old self, townlands: @townlands })

  check_name(name, @townland_named(name), id)
  edit townland = @townlands.get(id) else fail Refusal.gone
  townland.name = name
}

// Its searches are kept, to be placed again.
pub fn Atlas.remove_townland(edit self, id: TownlandId) {
  claim not @townlands.has(id)
  claim every other, townland in old @townlands { other == id or @townlands.get(other) == townland }
  claim every index: PlotIndex {
    @land.owners[index]
      == if old @land.owners[index] == id { none } else { old @land.owners[index] }
  }

  claim every other: TownlandId {
    if other != id and old @land.has(other) { @land.has(other) }
  }

  claim every number, search in old @searches {
    @searches.get(number)
      == if search.townland == id { Search { ..search, townland: none } } else { search }
  }

  claim identical(self, Atlas {
    ..old self,
    land: @land,
    townlands: @townlands,
    searches: @searches,
  })

  @land.vacate(id)
  for _, edit search in @searches {
    if search.townland == id { search.townland = none }
  }

  @townlands.retain((other, _) => other != id)
}

// Districts

pub fn Atlas.district(self, id: DistrictId) -> read District {
  @districts.get(id) else panic("no district has this id")
}

pub fn Atlas.districts_of(self, kind: Kind) -> List<DistrictId> {
  @districts.keys().filter(id => id.kind == kind)
}

pub fn Atlas.district_named(self, kind: Kind, name: Str) -> DistrictId? {
  @districts_of(kind).first_where(id => is_same_name(@district(id).name, name))
}

pub fn Atlas.members(self, district: DistrictId, year: Int) -> List<TownlandId> {
  @townlands.keys().filter(id => @townland(id).history.belongs(district, year))
}

// The tint that this kind has used least, and of those, the one that any kind has.
fn Atlas.freshest_tint(self, kind: Kind) -> Tint {
  fewest = List
    .filled_by(districts.tint_count, tint => tint)
    .min_by(
      tint => (
        @districts.count((id, district) => district.tint == tint and id.kind == kind),
        @districts.count((_, district) => district.tint == tint),
      )
    )

  fewest else panic("there are tints to choose from")
}

pub fn Atlas.find_or_add_district(edit self, kind: Kind, name: Name) -> DistrictId {
  claim result.kind == kind
  claim @districts.get(result) is some(district)
    and (district.name == name or is_same_name(district.name, name))
  claim every id, other in old @districts { @districts.get(id) == other }
  claim identical(self, Atlas { ..old self, districts: @districts, next_id: @next_id })

  if @district_named(kind, name) is some(found) { return found }
  (id, tint) = (DistrictId { kind, number: @next_id }, @freshest_tint(kind))
  @next_id += 1
  @districts[id] = District { name, tint }
  id
}

pub fn Atlas.change_district(edit self, id: DistrictId, district: District) {
  claim if succeeds { @districts.get(id) == district } else { identical(self, old self) }
  claim every other, was in old @districts { other == id or @districts.get(other) == was }
  claim identical(self, Atlas { ..old self, districts: @districts })

  if not @districts.has(id) { fail Refusal.gone }
  check_name(district.name, @district_named(id.kind, district.name), id)
  @districts[id] = district
}

// The districts of this kind that have some of a district's townlands in the same years.
fn Atlas.list_overlaps(self, id: DistrictId, kind: Kind) -> List<Overlap> {
  var sharing = Map<Clip, List<Text>>()
  for _, townland in @townlands {
    for clip in townland.history.meanwhile(id, kind) {
      sharing.get_or_insert(clip, []).push(townland.name)
    }
  }

  sharing
    .map((clip, names) => Overlap {
      district: @district(clip.district).name,
      years: clip.years,
      townlands: names.sorted(),
    })
    .sorted_by(overlap => (overlap.years.first, overlap.district))
}

// The districts, with a new one at an old one's place in their order.
fn replaced(
  all: Map<DistrictId, District>,
  id: DistrictId,
  new_id: DistrictId,
  district: District,
) -> Map<DistrictId, District> {
  require all.has(id) and not all.has(new_id)
  claim result.get(new_id) == district and not result.has(id)
  claim every other: DistrictId {
    other == id or other == new_id or result.get(other) == all.get(other)
  }

  var in_order = Map<DistrictId, District>()
  for other, was in all {
    invariant in_order.get(new_id) == if _rest.has(id) { none } else { some(district) }
    invariant every key: DistrictId {
      key == new_id
        or in_order.get(key) == if key == id or _rest.has(key) { none } else { all.get(key) }
    }

    if other == id { in_order[new_id] = district } else { in_order[other] = was }
  }

  in_order
}

// Makes it as if the district had been entered as this kind, and returns its new id. If one of its
// townlands has a district of that kind in the same year, neither may lose it, so that's refused.
pub fn Atlas.change_kind(edit self, id: DistrictId, kind: Kind, district: District) -> DistrictId {
  require kind != id.kind
  spec is_name_free = every other, it in old @districts {
    other.kind != kind or not is_same_name(it.name, district.name)
  }

  spec has_room = every _, townland in old @townlands { townland.history.has_room(id, kind) }
  claim succeeds == (old @districts.has(id) and is_name_free and has_room)
  claim if fails { identical(self, old self) }
  claim identical(@land, old @land) and identical(@searches, old @searches)
  claim if succeeds { result.kind == kind and not old @districts.has(result) }
  claim every other: DistrictId {
    if succeeds {
      @districts.get(other)
        == if other == result {
          some(district)
        } else if other == id {
          none
        } else {
          (old @districts).get(other)
        }
    }
  }

  // Each clip is as it was entered, so one with no end still has none.
  claim @townlands.keys() == old @townlands.keys()
  claim every place, was in old @townlands {
    if succeeds {
      @townlands.get(place) is some(now)
        and now.name == was.name
        and now.history.clips == was.history.clips.map(clip => if clip.district == id {
          Clip { district: result, years: clip.years }
        } else {
          clip
        })
    }
  }

  // It has the same townlands in the same years, and no other district gains or loses a year.
  claim every place, was in old @townlands {
    if succeeds and @townlands.get(place) is some(now) {
      every year: Year {
        now.history.belongs(result, year) == was.history.belongs(id, year)
          and every other, _ in old @districts {
            other == id or now.history.belongs(other, year) == was.history.belongs(other, year)
          }
      }
    }
  }

  // It has the same registers, in the same order, and no other district's are touched.
  claim @registers.keys() == old @registers.keys()
  claim every book, was in old @registers {
    if succeeds {
      @registers.get(book)
        == if was.district == id { Register { ..was, district: result } } else { was }
    }
  }

  if not @districts.has(id) { fail Refusal.gone }
  check_name(district.name, @district_named(kind, district.name), id)
  if not @townlands.all((_, townland) => townland.history.has_room(id, kind)) {
    fail Refusal.overlaps(kind, @list_overlaps(id, kind))
  }

  // Its number is its place in the order of entry. Only a hand-edited file has one in both kinds.
  var new_id = DistrictId { ..id, kind }
  if @districts.has(new_id) {
    new_id.number = @next_id
    @next_id += 1
  }

  @districts = replaced(@districts, id, new_id, district)
  for _, edit townland in @townlands { townland.history.relabel(id, new_id) }
  for _, edit register in @registers {
    if register.district == id { register.district = new_id }
  }

  new_id
}

// Its clips and its registers go with it.
pub fn Atlas.remove_district(edit self, id: DistrictId) {
  claim not @districts.has(id)
  claim every other, district in old @districts { other == id or @districts.get(other) == district }

  // No other district loses a register, or a townland for any year.
  claim every book, register in old @registers {
    register.district == id or @registers.get(book) == register
  }

  claim every place, was in old @townlands {
    @townlands.get(place) is some(townland) and every district: DistrictId {
      every year: Int {
        townland.history.belongs(district, year)
          == (district != id and was.history.belongs(district, year))
      }
    }
  }

  claim every place, was in old @townlands { @townlands.get(place)?.name == was.name }
  claim identical(@land, old @land) and identical(@searches, old @searches)

  for _, edit townland in @townlands { townland.history.forget(id) }
  @registers.retain((_, register) => register.district != id)
  @districts.retain((other, _) => other != id)
}

// Clips

// Whether this is the atlas `was`, but for one townland's clips. So no other townland has moved,
// and no ground, district, register or search has changed.
pub spec fn Atlas.differs_only_in_clips(self, was: Atlas, id: TownlandId) -> Bool {
  identical(@land, was.land)
    and identical(@districts, was.districts)
    and identical(@registers, was.registers)
    and identical(@searches, was.searches)
    and @townlands.get(id)?.name == was.townlands.get(id)?.name
    and every other: TownlandId {
      other == id or @townlands.get(other) == was.townlands.get(other)
    }
}

// Whether the townland's years of this kind are as the stay says, and all else is as it was.
spec fn Atlas.is_after(self, was: Atlas, id: TownlandId, kind: Kind, stay: Stay) -> Bool {
  @differs_only_in_clips(was, id)
    and was.townlands.get(id) is some(before)
    and @townlands.get(id) is some(after)
    and after.history.is_after(before.history, kind, stay)
}

pub fn Atlas.assign(edit self, id: TownlandId, clip: Clip) {
  claim succeeds == (old @townlands.has(id) and old @districts.has(clip.district))
  claim if succeeds {
    @is_after(old self, id, clip.district.kind, Stay { district: clip.district, years: clip.years })
  } else {
    identical(self, old self)
  }

  claim identical(self, Atlas { ..old self, townlands: @townlands })

  if not @districts.has(clip.district) { fail Refusal.gone }
  edit townland = @townlands.get(id) else fail Refusal.gone
  townland.history.assign(clip)
}

pub fn Atlas.unassign(edit self, id: TownlandId, kind: Kind, years: Term) {
  claim succeeds == old @townlands.has(id)
  claim if succeeds {
    @is_after(old self, id, kind, Stay { district: none, years })
  } else {
    identical(self, old self)
  }

  edit townland = @townlands.get(id) else fail Refusal.gone
  townland.history.clear(kind, years)
}

// It fails if the clip is no longer as it was seen, since its years may now be another's.
pub fn Atlas.remove_clip(edit self, id: TownlandId, clip: Clip) {
  claim succeeds == (old @townlands.get(id) is some(was) and was.history.shows(clip))
  claim if succeeds {
    @is_after(old self, id, clip.district.kind, Stay { district: none, years: clip.years })
  } else {
    identical(self, old self)
  }

  // Deleting a clip never takes a year from another district.
  claim if old @townlands.get(id) is some(was) and @townlands.get(id) is some(now) {
    every district: DistrictId {
      every year: Year {
        if district != clip.district and was.history.belongs(district, year) {
          now.history.belongs(district, year)
        }
      }
    }
  }

  is_there = @townlands.get(id) is some(townland) and townland.history.shows(clip)
  if not is_there { fail Refusal.gone }
  @unassign(id, clip.district.kind, clip.years)
}

pub fn Atlas.hand_over(edit self, id: TownlandId, kind: Kind, stay: Stay) {
  require (stay.district?.kind else kind) == kind
  spec has_district = if stay.district is some(district) {
    old @districts.has(district)
  } else {
    true
  }

  claim succeeds == (old @townlands.has(id) and has_district)
  claim if succeeds { @is_after(old self, id, kind, stay) } else { identical(self, old self) }

  if stay.district is some(district) {
    @assign(id, Clip { district, years: stay.years })
  } else {
    @unassign(id, kind, stay.years)
  }
}

// Whether a townland is in the same district of this kind, or in none, from `first` to `last`.
spec fn is_unchanged(history: History, kind: Kind, first: Int, last: Int) -> Bool {
  every year in first..=last {
    history.district_in(kind, year) == history.district_in(kind, first)
  }
}

// Whether a transfer is for this year. That depends on the townland's own history, and on nothing
// else in the atlas.
spec fn is_moved(history: History, kind: Kind, first: Int, last: Year?, year: Int) -> Bool {
  first <= year
    and if last is some(until) { year <= until } else { is_unchanged(history, kind, first, year) }
}

// With no last year, the townland stays until its next change, so what's known of later years is
// kept when an earlier transfer is entered. If there's no such change, the clip has no end.
fn years_moved(history: History, kind: Kind, first: Year, last: Year?) -> Term {
  require first <= (last else first)
  claim every year: Year {
    result.has(year) == is_moved(history, kind, first, last, year)
  }

  if last is none { history.stay_from(kind, first).years } else { Term(first, last) }
}

fn changes_a_year(history: History, to: DistrictId, first: Year, last: Year?) -> Bool {
  require first <= (last else first)
  claim result == any year: Year {
    is_moved(history, to.kind, first, last, year) and not history.belongs(to, year)
  }

  years = years_moved(history, to.kind, first, last).span()
  not history.stays_in(to.kind, to, years.first, years.last)
}

// Whether this is the history `was`, but for the years of the transfer, which are in `to`.
spec fn is_transferred(
  now: History,
  was: History,
  to: DistrictId,
  first: Year,
  last: Year?,
) -> Bool {
  every year: Year {
    every district: DistrictId {
      now.belongs(district, year)
        == if is_moved(was, to.kind, first, last, year) and district.kind == to.kind {
          district == to
        } else {
          was.belongs(district, year)
        }
    }
  }
}

// Moves all of the townlands, or none. Only clips are kept, so a transfer that changed no year
// would be forgotten, and is refused.
pub fn Atlas.transfer(edit self, ids: [TownlandId], to: DistrictId, first: Year, last: Year?) {
  require first <= (last else first)
  spec can_all_move = every id in ids {
    old @townlands.get(id) is some(was) and changes_a_year(was.history, to, first, last)
  }

  claim succeeds == (old @districts.has(to) and can_all_move)
  claim if fails { identical(self, old self) }
  claim identical(self, Atlas { ..old self, townlands: @townlands })
  claim every id: TownlandId {
    if ids.has(id) {
      @townlands.get(id)?.name == (old @townlands).get(id)?.name
    } else {
      @townlands.get(id) == (old @townlands).get(id)
    }
  }

  claim every id in ids {
    if succeeds and old @townlands.get(id) is some(was) {
      @townlands.get(id) is some(moved)
        and is_transferred(moved.history, was.history, to, first, last)
    }
  }

  // A transfer is never accepted and then forgotten, for any of its townlands.
  claim every id in ids {
    if succeeds and old @townlands.get(id) is some(was) {
      @townlands.get(id) is some(moved) and any year: Year {
        moved.history.belongs(to, year) and not was.history.belongs(to, year)
      }
    }
  }

  if not @districts.has(to) or not ids.all(id => @townlands.has(id)) { fail Refusal.gone }
  var staying = List<Text>()
  for id, townland in @townlands {
    invariant staying.is_empty() == every other, it in @townlands {
      _rest.has(other) or not ids.has(other) or changes_a_year(it.history, to, first, last)
    }

    if ids.has(id) and not changes_a_year(townland.history, to, first, last) {
      staying.push(townland.name)
    }
  }

  if not staying.is_empty() {
    fail Refusal.already_in(@district(to).name, staying.sorted())
  }

  for id, edit townland in @townlands {
    invariant every other, was in old @townlands {
      @townlands.get(other) is some(now)
        and if ids.has(other) and not _rest.has(other) {
          is_transferred(now.history, was.history, to, first, last)
        } else {
          identical(now, was)
        }
    }

    if not ids.has(id) { continue }
    years = years_moved(townland.history, to.kind, first, last)
    townland.history.assign(Clip { district: to, years })
  }
}

// Registers and searches. An edit to one changes nothing else, so it moves no townland in any year.

pub fn Atlas.register(self, id: RegisterId) -> read Register {
  @registers.get(id) else panic("no register has this id")
}

pub fn Atlas.add_register(edit self, register: Register) {
  claim succeeds == old @districts.has(register.district)

  // It's kept as it was entered, beside all the others, even one that's just like it.
  claim if succeeds { @registers.values() == old @registers.values() + [register] }
  claim every id, other in old @registers { @registers.get(id) == other }
  claim if fails { identical(self, old self) }
  claim identical(self, Atlas { ..old self, registers: @registers, next_id: @next_id })

  if not @districts.has(register.district) { fail Refusal.gone }
  @registers[RegisterId(@next_id)] = register
  @next_id += 1
}

pub fn Atlas.change_register(edit self, id: RegisterId, register: Register) {
  claim succeeds == (old @registers.has(id) and old @districts.has(register.district))
  claim if succeeds { @registers.get(id) == register } else { identical(self, old self) }
  claim every other: RegisterId {
    other == id or @registers.get(other) == (old @registers).get(other)
  }

  claim identical(self, Atlas { ..old self, registers: @registers })

  if not @registers.has(id) or not @districts.has(register.district) { fail Refusal.gone }
  @registers[id] = register
}

pub fn Atlas.remove_register(edit self, id: RegisterId) {
  claim not @registers.has(id)
  claim every other: RegisterId {
    other == id or @registers.get(other) == (old @registers).get(other)
  }

  claim identical(self, Atlas { ..old self, registers: @registers })

  @registers.retain((other, _) => other != id)
}

pub fn Atlas.search(self, id: SearchId) -> read Search {
  @searches.get(id) else panic("no search has this id")
}

pub fn Atlas.add_search(edit self, search: Search) -> SearchId {
  claim succeeds == if search.townland is some(place) { old @townlands.has(place) } else { true }
  claim if succeeds { @searches.values() == old @searches.values() + [search] }
  claim if succeeds { @searches.get(result) == search } else { identical(self, old self) }
  claim every id, other in old @searches { @searches.get(id) == other }
  claim identical(self, Atlas { ..old self, searches: @searches, next_id: @next_id })

  if search.townland is some(place) and not @townlands.has(place) { fail Refusal.gone }
  id = SearchId(@next_id)
  @next_id += 1
  @searches[id] = search
  id
}

pub fn Atlas.change_search(edit self, id: SearchId, search: Search) {
  spec has_place = if search.townland is some(place) { old @townlands.has(place) } else { true }
  claim succeeds == (old @searches.has(id) and has_place)
  claim if succeeds { @searches.get(id) == search } else { identical(self, old self) }
  claim every other: SearchId {
    other == id or @searches.get(other) == (old @searches).get(other)
  }

  claim identical(self, Atlas { ..old self, searches: @searches })

  if search.townland is some(place) and not @townlands.has(place) { fail Refusal.gone }
  if not @searches.has(id) { fail Refusal.gone }
  @searches[id] = search
}

pub fn Atlas.remove_search(edit self, id: SearchId) {
  claim not @searches.has(id)
  claim every other: SearchId {
    other == id or @searches.get(other) == (old @searches).get(other)
  }

  claim identical(self, Atlas { ..old self, searches: @searches })

  @searches.retain((other, _) => other != id)
}

// The years that the timeline shows, which are whole decades that hold every year that was entered.
// Of a clip with no end, that's only its first.
pub fn Atlas.period(self) -> Span {
  claim every _, townland in @townlands {
    every clip in townland.history.clips {
      result.has(clip.years.first) and result.has(clip.years.last else clip.years.first)
    }
  }

  claim every _, register in @registers {
    result.has(register.years.first) and result.has(register.years.last)
  }

  claim every _, search in @searches {
    result.has(search.years.first) and result.has(search.years.last)
  }

  var period = Span(1800, 1919)
  for _, townland in @townlands {
    for clip in townland.history.clips {
      period = period.joined_with(Span(clip.years.first, clip.years.last else clip.years.first))
    }
  }

  for _, register in @registers { period = period.joined_with(register.years) }
  for _, search in @searches { period = period.joined_with(search.years) }
  Span(period.first / 10 * 10, period.last / 10 * 10 + 9)
}
