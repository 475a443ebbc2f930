// How an atlas is read from a file or from the browser.
part of atlas

// An atlas as it's written. Its names may repeat, since earlier builds opened such files and went
// on to save them. A reader tests these claims, and if Atlas gains one that doesn't follow from
// them, the proof of `from_contents` fails.
pub type Contents {
  land: Land,
  townlands: Map<TownlandId, Townland>,
  districts: Map<DistrictId, District>,
  registers: Map<RegisterId, Register>,
  searches: Map<SearchId, Search>,
  next_id: Int,
}
  claim every _, townland in @townlands {
    every clip in townland.history.clips { @districts.has(clip.district) }
  }
  claim every _, register in @registers { @districts.has(register.district) }
  claim every _, search in @searches {
    if search.townland is some(id) { @townlands.has(id) }
  }
  claim every owner in @land.owners {
    if owner is some(id) { @townlands.has(id) }
  }
  claim every id, _ in @townlands { Int(id) < @next_id }
  claim every id, _ in @districts { id.number < @next_id }
  claim every id, _ in @registers { Int(id) < @next_id }
  claim every id, _ in @searches { Int(id) < @next_id }

// Every search was once for a birth, and saves still call them that.
pub Contents is Json { searches as "births" }

pub fn Atlas.contents(self) -> Contents {
  Contents {
    land: @land,
    townlands: @townlands,
    districts: @districts,
    registers: @registers,
    searches: @searches,
    next_id: @next_id,
  }
}

// Whether this has just what was written, but for the names of townlands and districts.
spec fn Atlas.has_entries_of(self, written: Contents) -> Bool {
  identical(@land, written.land)
    and identical(@registers, written.registers)
    and identical(@searches, written.searches)
    and @townlands.keys() == written.townlands.keys()
    and @districts.keys() == written.districts.keys()
    and (every id, was in written.townlands { @townlands.get(id)?.history == was.history })
    and (every id, was in written.districts { @districts.get(id)?.tint == was.tint })
}

pub type Unreadable = damaged | repeats(Name)

// Nobody has made this many entries, and making more could overflow the count.
const most_ids = Int.max_value() / 2

// A file can be mended and opened again, so unlike a save, it's refused if a spelling repeats.
pub fn Atlas.from_file(text: Str) -> Atlas {
  spec written = json.try_decode<Contents>(text)
  claim succeeds
    == (written is some(it) and it.next_id <= most_ids and it.has_no_repeated_spelling())
  claim if succeeds and written is some(it) { result.has_entries_of(it) }

  // A file with no repeated name opens just as it was written, names and all.
  claim if written is some(it) and it.next_id <= most_ids and it.has_no_repeated_name() {
    succeeds and identical(result.contents(), it)
  }

  contents = json.try_decode<Contents>(text) else fail Unreadable.damaged
  if contents.next_id > most_ids { fail Unreadable.damaged }
  check_spellings(contents.townlands, _ => none, townland => townland.name)
  check_spellings(contents.districts, id => id.kind, district => district.name)
  Atlas.from_contents(contents)
}

spec fn Contents.has_no_repeated_spelling(self) -> Bool {
  (every a, one in @townlands {
    every b, other in @townlands { a == b or not is_same_spelling(one.name, other.name) }
  })
    and every a, one in @districts {
      every b, other in @districts {
        a == b or a.kind != b.kind or not is_same_spelling(one.name, other.name)
      }
    }
}

spec fn Contents.has_no_repeated_name(self) -> Bool {
  (every a, one in @townlands {
    every b, other in @townlands { a == b or not is_same_name(one.name, other.name) }
  })
    and every a, one in @districts {
      every b, other in @districts {
        a == b or a.kind != b.kind or not is_same_name(one.name, other.name)
      }
    }
}

// A name can't repeat among entries of one kind, and townlands have no kind. This makes one pass,
// since comparing every pair takes most of a second for 300 townlands.
fn check_spellings<Id: Key + Copy, Entry>(
  entries: Map<Id, Entry>,
  kind_of: pure fn(Id) -> Kind?,
  name_of: pure fn(Entry) -> Name,
) {
  claim succeeds == every a, one in entries {
    every b, other in entries {
      a == b or kind_of(a) != kind_of(b) or not is_same_spelling(name_of(one), name_of(other))
    }
  }

  var seen = Map<(Kind?, Text), Id>()
  for id, entry in entries {
    invariant every a, one in entries {
      _rest.has(a) or seen.get((kind_of(a), spelling_key(name_of(one)))) == a
    }

    invariant every key, a in seen {
      not _rest.has(a)
        and entries.get(a) is some(one)
        and (kind_of(a), spelling_key(name_of(one))) == key
    }

    name = name_of(entry)
    key = (kind_of(id), spelling_key(name))
    if seen.has(key) { fail Unreadable.repeats(name) }
    seen[key] = id
  }
}

// Opens the browser's save, or a file that has passed its checks. Refusing a save would lose
// someone's work, so this refuses nothing, and numbers any name that repeats.
pub fn Atlas.from_contents(take contents: Contents) -> Atlas {
  claim result.has_entries_of(old contents)
  claim if (old contents).has_no_repeated_name() { identical(result.contents(), old contents) }

  contents.number_repeats()
  Contents { land, townlands, districts, registers, searches, next_id } = take contents
  Atlas { land, townlands, districts, registers, searches, next_id }
}

// A name as it's compared, with its district's kind. A townland has no kind.
type NameKeys = Set<(Kind?, Text)>

fn Contents.number_repeats(edit self) {
  var given = NameKeys(), seen = NameKeys()
  for _, townland in @townlands { given.add((none, name_key(townland.name))) }
  for id, district in @districts { given.add((id.kind, name_key(district.name))) }

  for _, edit townland in @townlands {
    invariant every a, one in @townlands {
      _rest.has(a)
        or seen.has((none, name_key(one.name))) and every b, other in @townlands {
          _rest.has(b) or a == b or not is_same_name(one.name, other.name)
        }
    }

    // If no name repeats, none that's still to come has been seen, so none is changed.
    invariant if (old self).has_no_repeated_name() {
      identical(@townlands, old @townlands)
        and (every a, one in @townlands {
          not _rest.has(a) or not seen.has((none, name_key(one.name)))
        })
        and every a, one in @districts { not seen.has((a.kind, name_key(one.name))) }
    }

    townland.name = unseen_name(townland.name, none, given, edit seen)
  }

  for id, edit district in @districts {
    invariant every a, one in @districts {
      _rest.has(a)
        or seen.has((a.kind, name_key(one.name))) and every b, other in @districts {
          _rest.has(b) or a == b or a.kind != b.kind or not is_same_name(one.name, other.name)
        }
    }

    invariant if (old self).has_no_repeated_name() {
      identical(@districts, old @districts) and every a, one in @districts {
        not _rest.has(a) or not seen.has((a.kind, name_key(one.name)))
      }
    }

    district.name = unseen_name(district.name, id.kind, given, edit seen)
  }
}

// A number is skipped if it would make a name that was `given` to another.
fn unseen_name(name: Name, kind: Kind?, given: NameKeys, edit seen: NameKeys) -> Name {
  claim not (old seen).has((kind, name_key(result)))
  claim every key: (Kind?, Text) {
    seen.has(key) == ((old seen).has(key) or key == (kind, name_key(result)))
  }

  claim (old seen).has((kind, name_key(name))) or result == name

  if seen.add((kind, name_key(name))) { return name }
  var number = 1
  loop {
    number += 1
    tried: Name = "{name} ({number})"
    key = (kind, name_key(tried))
    if not given.has(key) and seen.add(key) { return tried }
  }
}
