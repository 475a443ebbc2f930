// How an atlas is read from a file or from the browser.
part of atlas

// An atlas as it's written. Its names may repeat, since earlier builds opened such files and went
// on to save them. A reader tests these claims, and if Atlas gains one that doesn't follow from
// them, the proof of `checked` fails.
pub type Contents {
  land: Land,
  townlands: Map<TownlandId, Townland>,
  districts: Map<DistrictId, District>,
  registers: Map<RegisterId, Register>,
  searches: Map<SearchId, Search>,
  next_id: Int,
}
  claim every _, townland in @townlands {
    every clip in townland.history.clips { @districts.has(clip.district) }
  }
  claim every _, register in @registers { @districts.has(register.district) }
  claim every _, search in @searches {
    if search.townland is some(id) { @townlands.has(id) }
  }
  claim every owner in @land.owners {
    if owner is some(id) { @townlands.has(id) }
  }
  claim every id, _ in @townlands { Int(id) < @next_id }
  claim every id, _ in @districts { id.number < @next_id }
  claim every id, _ in @registers { Int(id) < @next_id }
  claim every id, _ in @searches { Int(id) < @next_id }

// Every search was once for a birth, and saves still call them that.
pub Contents is Json { searches as "births" }

pub fn Atlas.contents(self) -> Contents {
  Contents {
    land: @land,
    townlands: @townlands,
    districts: @districts,
    registers: @registers,
    searches: @searches,
    next_id: @next_id,
  }
}

pub type Unreadable = damaged | repeats(Name)

fn Contents.checked(take self) -> Atlas {
  claim if succeeds { identical(result.contents(), old self) }

  check_townland_names(@townlands)
  check_district_names(@districts)
  Contents { land, townlands, districts, registers, searches, next_id } = take self
  Atlas { land, townlands, districts, registers, searches, next_id }
}

// These make one pass, since comparing every pair takes most of a second for 300 townlands.
fn check_townland_names(townlands: Map<TownlandId, Townland>) {
  claim if succeeds {
    every a, one in townlands {
      every b, other in townlands { a == b or not is_same_name(one.name, other.name) }
    }
  }

  var seen = Map<Text, TownlandId>()
  for id, townland in townlands {
    invariant every a, one in townlands { _rest.has(a) or seen.get(name_key(one.name)) == a }

    key = name_key(townland.name)
    if seen.has(key) { fail Unreadable.repeats(townland.name) }
    seen[key] = id
  }
}

fn check_district_names(districts: Map<DistrictId, District>) {
  claim if succeeds {
    every a, one in districts {
      every b, other in districts {
        a == b or a.kind != b.kind or not is_same_name(one.name, other.name)
      }
    }
  }

  var seen = Map<(Kind, Text), DistrictId>()
  for id, district in districts {
    invariant every a, one in districts {
      _rest.has(a) or seen.get((a.kind, name_key(one.name))) == a
    }

    key = (id.kind, name_key(district.name))
    if seen.has(key) { fail Unreadable.repeats(district.name) }
    seen[key] = id
  }
}

pub fn Atlas.from_file(text: Str) -> Atlas {
  contents = json.try_decode<Contents>(text) else fail Unreadable.damaged

  // Nobody has made this many entries, and making more could overflow the count.
  if contents.next_id > Int.max_value() / 2 { fail Unreadable.damaged }
  contents.check_for_plain_repeats()
  Atlas.from_browser(contents)
}

// Names that differ in their apostrophes or inner spaces pass, since earlier builds took them for
// two names, and wrote files that have both.
fn Contents.check_for_plain_repeats(self) {
  var seen = NameKeys()
  for _, townland in @townlands {
    if not seen.add((none, unicode.name_key(townland.name))) {
      fail Unreadable.repeats(townland.name)
    }
  }

  for id, district in @districts {
    if not seen.add((id.kind, unicode.name_key(district.name))) {
      fail Unreadable.repeats(district.name)
    }
  }
}

// Refusing what the browser has saved would lose someone's work, so repeated names are numbered.
pub fn Atlas.from_browser(take contents: Contents) -> Atlas {
  claim identical(result.registers, old contents.registers)
  claim identical(result.searches, old contents.searches)
    and identical(result.land, old contents.land)
  claim every id, was in old contents.townlands { result.townlands.get(id)?.history == was.history }

  contents.number_repeats()
  contents.checked() catch _ { panic("no name repeats once they're numbered") }
}

// A name as it's compared, with its district's kind. A townland has no kind.
type NameKeys = Set<(Kind?, Text)>

fn Contents.number_repeats(edit self) {
  var given = NameKeys(), seen = NameKeys()
  for _, townland in @townlands { given.add((none, name_key(townland.name))) }
  for id, district in @districts { given.add((id.kind, name_key(district.name))) }

  for _, edit townland in @townlands {
    townland.name = unseen_name(townland.name, none, given, edit seen)
  }

  for id, edit district in @districts {
    district.name = unseen_name(district.name, id.kind, given, edit seen)
  }
}

// A number is skipped if it would make a name that was `given` to another.
fn unseen_name(name: Name, kind: Kind?, given: NameKeys, edit seen: NameKeys) -> Name {
  if seen.add((kind, name_key(name))) { return name }
  var number = 1
  loop {
    number += 1
    tried: Name = "{name} ({number})"
    key = (kind, name_key(tried))
    if not given.has(key) and seen.add(key) { return tried }
  }
}
