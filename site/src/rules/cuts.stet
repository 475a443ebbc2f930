// The ends of clips, which can be dragged. Where two clips meet they share one cut, so moving it
// changes the date of the transfer and leaves no hole.
import ./atlas { Atlas }
import ./districts { DistrictId, Kind }
import ./history { History, Stay }
import ./land { TownlandId }
import ./refusal { Refusal }
import ./stretches { Stretch, stretches }
import ./years { Span, Term, Year, earliest, latest }

// A cut lies at the start of `year`, and can go anywhere from `least` to `most`.
pub data Cut {
  kind: Kind,
  year: Int,
  least: Int,
  most: Int,
  before: DistrictId?,
  after: DistrictId?,
  // The clip before it has no end, so the cut is only where the timeline stops.
  is_open: Bool,
}

// The far ends of what's on each side. A clip goes on for a year beyond where the cut can go.
fn Cut.first_before(self) -> Int {
  if @before is none { @least } else { @least - 1 }
}

fn Cut.last_after(self) -> Int {
  if @after is none { @most - 1 } else { @most }
}

// Whether the cut describes this history, so that each side is as it says.
fn Cut.fits(self, history: History) -> Bool {
  if not (earliest <= @least <= @year <= @most <= latest + 1) { return false }
  (first, last) = (@first_before(), @last_after())
  history.stays_in(@kind, @before, first, @year - 1)
    and history.stays_in(@kind, @after, @year, last)
    and (not @is_open
      or (@after is none and @most == @year and history.stays_in(@kind, @before, @year, latest)))
}

spec fn Cut.has_full_reach(self, history: History, period: Span) -> Bool {
  (first, last) = (@first_before(), @last_after())
  (first == period.first or history.district_in(@kind, first - 1) != @before)
    and (last == period.last or history.district_in(@kind, last + 1) != @after)
}

pub fn cuts(history: History, kind: Kind, period: Span) -> List<Cut> {
  claim every cut in result { cut.kind == kind and cut.fits(history) }

  // Only the next change, or the edge of the period, limits how far a cut can go.
  claim every cut in result { cut.has_full_reach(history, period) }

  // Every change of district can be dragged.
  claim every year in (period.first + 1)..=period.last {
    if history.district_in(kind, year - 1) != history.district_in(kind, year) {
      result.any(cut => cut.year == year)
    }
  }

  track = stretches(history, kind, period)
  var found = List<Cut>()
  for i in 0..=track.size {
    invariant every cut in found { cut.kind == kind and cut.fits(history) }
    invariant every cut in found { cut.has_full_reach(history, period) }
    invariant every j in 1..min(i, track.size) {
      found.any(cut => cut.year == track[j].years.first)
    }

    (before, after) = (track.get(i - 1), track.get(i))
    if before?.district is none and after?.district is none { continue }
    year = after?.years.first else period.last + 1
    found.push(Cut {
      kind,
      year,
      least: year - (before.map(stretch => years_to_spare(stretch)) else 0),
      most: year + (after.map(stretch => years_to_spare(stretch)) else 0),
      before: before?.district,
      after: after?.district,
      is_open: after is none and history.stay_from(kind, period.last).years.last is none,
    })
  }

  found
}

// A drag may close a hole, but it always leaves a clip one year.
fn years_to_spare(stretch: Stretch) -> Int {
  stretch.years.size() - if stretch.district is none { 0 } else { 1 }
}

// The years that change hands when the cut moves, and who gets them.
fn Cut.handover(self, to: Int) -> Stay? {
  year = to.clamp(@least, @most)
  if year < @year {
    return Stay { district: @after, years: Term(year, if @is_open { none } else { @year - 1 }) }
  }

  if year > @year {
    return Stay { district: @before, years: Term(@year, year - 1) }
  }

  none
}

// Moves a cut to the start of the year `to`, or as near as it can go. It fails if the clips are no
// longer as they were seen.
pub fn drag(edit atlas: Atlas, id: TownlandId, cut: Cut, to: Int) {
  claim succeeds == (old atlas.townlands.get(id) is some(was) and cut.fits(was.history))
  claim if succeeds {
    atlas.differs_only_in_clips(old atlas, id)
  } else {
    identical(atlas, old atlas)
  }

  // The years that the cut passes over join the side that follows it, and no others change. If it
  // gives a clip its first end, every later year leaves too.
  claim if succeeds
      and old atlas.townlands.get(id) is some(was)
      and atlas.townlands.get(id) is some(now) {
    stop = max(cut.least, min(to, cut.most))
    every district: DistrictId {
      every year: Year {
        now.history.belongs(district, year)
          == if district.kind != cut.kind {
            was.history.belongs(district, year)
          } else if cut.year <= year < stop {
            cut.before == district
          } else if stop < cut.year and stop <= year and (year < cut.year or cut.is_open) {
            cut.after == district
          } else {
            was.history.belongs(district, year)
          }
      }
    }
  }

  // No drag wipes out a stay in a district. Its first year or its last is always left.
  claim if old atlas.townlands.get(id) is some(was) and atlas.townlands.get(id) is some(now) {
    every district: DistrictId {
      every stay: Span {
        if was.history.is_whole_stay(district, stay) {
          now.history.belongs(district, stay.first) or now.history.belongs(district, stay.last)
        }
      }
    }
  }

  townland = atlas.townlands.get(id) else fail Refusal.gone
  if not cut.fits(townland.history) { fail Refusal.gone }

  // The cut can't pass the far end of a stay, from either side.
  prove every district: DistrictId {
    every stay: Span {
      if district.kind == cut.kind and townland.history.is_whole_stay(district, stay) {
        not (cut.year <= stay.last < cut.most)
          and not (cut.least <= stay.first and (stay.first < cut.year or cut.is_open))
      }
    }
  } by {
    prove townland.history.district_in(cut.kind, stay.last) == district
    prove townland.history.district_in(cut.kind, stay.first - 1) != district
    prove townland.history.district_in(cut.kind, stay.last + 1) != district
  }

  if cut.handover(to) is some(stay) { atlas.hand_over(id, cut.kind, stay) }
}
