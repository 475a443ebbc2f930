// Moving townlands to a district from a given year.
part of atlas

// Whether a townland is in the same district of this kind, or in none, from `first` to `last`.
spec fn is_unchanged(history: History, kind: Kind, first: Int, last: Int) -> Bool {
  every year in first..=last {
    history.district_in(kind, year) == history.district_in(kind, first)
  }
}

// Whether a transfer is for this year. That depends on the townland's own history, and on nothing
// else in the atlas.
spec fn is_moved(history: History, kind: Kind, first: Int, last: Year?, year: Int) -> Bool {
  first <= year
    and if last is some(until) { year <= until } else { is_unchanged(history, kind, first, year) }
}

// With no last year, the townland stays until its next change, so what's known of later years is
// kept when an earlier transfer is entered. If there's no such change, the clip has no end.
fn years_moved(history: History, kind: Kind, first: Year, last: Year?) -> Term {
  require first <= (last else first)
  claim every year: Year {
    result.has(year) == is_moved(history, kind, first, last, year)
  }

  if last is none { history.stay_from(kind, first).years } else { Term(first, last) }
}

fn changes_a_year(history: History, to: DistrictId, first: Year, last: Year?) -> Bool {
  require first <= (last else first)
  claim result == any year: Year {
    is_moved(history, to.kind, first, last, year) and not history.belongs(to, year)
  }

  years = years_moved(history, to.kind, first, last).span()
  not history.stays_in(to.kind, to, years.first, years.last)
}

// Whether this is the history `was`, but for the years of the transfer, which are in `to`.
spec fn is_transferred(
  now: History,
  was: History,
  to: DistrictId,
  first: Year,
  last: Year?,
) -> Bool {
  every year: Year {
    every district: DistrictId {
      now.belongs(district, year)
        == if is_moved(was, to.kind, first, last, year) and district.kind == to.kind {
          district == to
        } else {
          was.belongs(district, year)
        }
    }
  }
}

// Moves all of the townlands, or none. Only clips are kept, so a transfer that changed no year
// would be forgotten, and is refused.
pub fn Atlas.transfer(edit self, ids: [TownlandId], to: DistrictId, first: Year, last: Year?) {
  require first <= (last else first)
  spec can_all_move = every id in ids {
    old @townlands.get(id) is some(was) and changes_a_year(was.history, to, first, last)
  }

  claim succeeds == (old @districts.has(to) and can_all_move)
  claim if fails { identical(self, old self) }
  claim identical(self, Atlas { ..old self, townlands: @townlands })
  claim every id: TownlandId {
    if ids.has(id) {
      @townlands.get(id)?.name == (old @townlands).get(id)?.name
    } else {
      @townlands.get(id) == (old @townlands).get(id)
    }
  }

  claim every id in ids {
    if succeeds and old @townlands.get(id) is some(was) {
      @townlands.get(id) is some(moved)
        and is_transferred(moved.history, was.history, to, first, last)
    }
  }

  // A transfer is never accepted and then forgotten, for any of its townlands.
  claim every id in ids {
    if succeeds and old @townlands.get(id) is some(was) {
      @townlands.get(id) is some(moved) and any year: Year {
        moved.history.belongs(to, year) and not was.history.belongs(to, year)
      }
    }
  }

  if not @districts.has(to) or not ids.all(id => @townlands.has(id)) { fail Refusal.gone }
  var staying = List<Text>()
  for id, townland in @townlands {
    invariant staying.is_empty() == every other, it in @townlands {
      _rest.has(other) or not ids.has(other) or changes_a_year(it.history, to, first, last)
    }

    if ids.has(id) and not changes_a_year(townland.history, to, first, last) {
      staying.push(townland.name)
    }
  }

  if not staying.is_empty() {
    fail Refusal.already_in(@district(to).name, staying.sorted())
  }

  for id, edit townland in @townlands {
    invariant every other, was in old @townlands {
      @townlands.get(other) is some(now)
        and if ids.has(other) and not _rest.has(other) {
          is_transferred(now.history, was.history, to, first, last)
        } else {
          identical(now, was)
        }
    }

    if not ids.has(id) { continue }
    years = years_moved(townland.history, to.kind, first, last)
    townland.history.assign(Clip { district: to, years })
  }
}
