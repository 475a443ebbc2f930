// The ends of clips, which can be dragged. Where two clips meet they share one cut, so moving it
// changes the date of the transfer and leaves no hole.
import ./districts { DistrictId, Kind }
import ./history { History, Stay }
import ./stretches { Stretch, stretches }
import ./years { Span, Term }

// A cut lies at the start of `year`, and can go anywhere from `least` to `most`.
pub data Cut {
  year: Int,
  least: Int,
  most: Int,
  before: DistrictId?,
  after: DistrictId?,
  // The clip before it has no end, so the cut is only where the timeline stops.
  is_open: Bool,
}

pub fn cuts(history: History, kind: Kind, period: Span) -> List<Cut> {
  track = stretches(history, kind, period)
  var found = List<Cut>()
  for i in 0..=track.size {
    (before, after) = (track.get(i - 1), track.get(i))
    if before?.district is none and after?.district is none { continue }
    year = after?.years.first else period.last + 1
    found.push(Cut {
      year,
      least: year - (before.map(stretch => years_to_spare(stretch)) else 0),
      most: year + (after.map(stretch => years_to_spare(stretch)) else 0),
      before: before?.district,
      after: after?.district,
      is_open: after is none and history.stay_from(kind, period.last).years.last is none,
    })
  }

  found
}

// A drag may close a hole, but it always leaves a clip one year.
fn years_to_spare(stretch: Stretch) -> Int {
  stretch.years.size() - if stretch.district is none { 0 } else { 1 }
}

// The years that change hands when the cut moves, and who gets them.
pub fn Cut.handover(self, to: Int) -> Stay? {
  year = to.clamp(@least, @most)
  if year < @year {
    return Stay { district: @after, years: Term(year, if @is_open { none } else { @year - 1 }) }
  }

  if year > @year {
    return Stay { district: @before, years: Term(@year, year - 1) }
  }

  none
}
