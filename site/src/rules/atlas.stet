// Everything that someone has entered. It's one value, so saving it and undoing are simple.
// This file has its type, and the rules that every edit keeps. The edits are in atlas/.
import json { Json }
import ./districts { District, DistrictId, Kind, Name, Register, RegisterId, Tint }
import ./events { LifeEvent }
import ./history { Clip, History, Stay }
import ./land { Land, TownlandId }
import ./mesh { PlotIndex }
import ./naming { is_same_name, is_same_spelling, name_key, spelling_key }
import ./refusal { Overlap, Refusal }
import ./years { Span, Term, Year }

part atlas/townlands, atlas/districts, atlas/kinds, atlas/clips, atlas/transfers
part atlas/registers, atlas/searches, atlas/period, atlas/reading

pub data Townland { name: Name, history: History }

pub type SearchId = distinct Int

// One event in someone's life, to be found. The place is none until it's chosen, or once it's
// deleted. The searches in an older atlas are all for births.
pub data Search { name: Name, townland: TownlandId?, years: Span, event: LifeEvent = :birth }

pub type Atlas {
  pub readonly land: Land,
  pub readonly townlands: Map<TownlandId, Townland>,
  pub readonly districts: Map<DistrictId, District>,
  pub readonly registers: Map<RegisterId, Register>,
  pub readonly searches: Map<SearchId, Search>,
  next_id: Int,
}
  // Nothing points at a district or a townland that isn't there.
  claim every _, townland in @townlands {
    every clip in townland.history.clips { @districts.has(clip.district) }
  }
  claim every _, register in @registers { @districts.has(register.district) }
  claim every _, search in @searches {
    if search.townland is some(id) { @townlands.has(id) }
  }
  claim every owner in @land.owners {
    if owner is some(id) { @townlands.has(id) }
  }
  // Names can't repeat among townlands, or among districts of one kind.
  claim every a, one in @townlands {
    every b, other in @townlands { a == b or not is_same_name(one.name, other.name) }
  }
  claim every a, one in @districts {
    every b, other in @districts {
      a == b or a.kind != b.kind or not is_same_name(one.name, other.name)
    }
  }
  // Adding something never overwrites what's there.
  claim every id, _ in @townlands { Int(id) < @next_id }
  claim every id, _ in @districts { id.number < @next_id }
  claim every id, _ in @registers { Int(id) < @next_id }
  claim every id, _ in @searches { Int(id) < @next_id }

pub fn Atlas.new() -> Atlas {
  Atlas {
    land: Land(),
    townlands: Map(),
    districts: Map(),
    registers: Map(),
    searches: Map(),
    next_id: 1,
  }
}

// A name is taken if it has a holder, other than the one that's being given it.
fn check_name<Id: Equal>(name: Str, holder: Id?, given_to: Id?) {
  if holder is not none and holder != given_to { fail Refusal.name_taken(name) }
}
