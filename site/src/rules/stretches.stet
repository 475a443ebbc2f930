// A townland's history of one kind, laid end to end as the timeline shows it.
import ./districts { DistrictId, Kind }
import ./history { History }
import ./years { Span }

// The part of a stay that falls within a period.
pub data Stretch { district: DistrictId?, years: Span }

spec fn Stretch.is_true_of(self, history: History, kind: Kind, period: Span) -> Bool {
  every year: Int {
    if @years.has(year) {
      period.has(year) and history.district_in(kind, year) == @district
    }
  }
}

// The stretches are in order, and between them they have each year of the period once.
pub fn stretches(history: History, kind: Kind, period: Span) -> List<Stretch> {
  claim every stretch in result { stretch.is_true_of(history, kind, period) }
  claim not result.is_empty() and result[0].years.first == period.first
  claim result[result.size - 1].years.last == period.last
  claim every i in 1..result.size { result[i].years.first == result[i - 1].years.last + 1 }
  claim every i in 1..result.size { result[i].district != result[i - 1].district }

  // Each change of district begins a stretch.
  claim every year in (period.first + 1)..=period.last {
    if history.district_in(kind, year - 1) != history.district_in(kind, year) {
      any i in 1..result.size { result[i].years.first == year }
    }
  }

  var found = List<Stretch>()
  for year in period.first..=period.last {
    // The stretches so far reach up to this year, so the next one leaves no hole.
    invariant if found.last() is some(last) { last.years.last == year - 1 }

    district = history.district_in(kind, year)
    if found.last() is some(last) and last.district == district {
      found[found.size - 1] = Stretch { district, years: Span(last.years.first, year) }
    } else {
      found.push(Stretch { district, years: Span(year, year) })
    }
  }

  found
}
