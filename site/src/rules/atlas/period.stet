// How far the timeline reaches.
part of atlas

// The years that the timeline shows, which are whole decades that hold every year that was entered.
// Of a clip with no end, that's only its first.
pub fn Atlas.period(self) -> Span {
  claim every _, townland in @townlands {
    every clip in townland.history.clips {
      result.has(clip.years.first) and result.has(clip.years.last else clip.years.first)
    }
  }

  claim every _, register in @registers {
    result.has(register.years.first) and result.has(register.years.last)
  }

  claim every _, search in @searches {
    result.has(search.years.first) and result.has(search.years.last)
  }

  var period = Span(1800, 1919)
  for _, townland in @townlands {
    for clip in townland.history.clips {
      period = period.joined_with(Span(clip.years.first, clip.years.last else clip.years.first))
    }
  }

  for _, register in @registers { period = period.joined_with(register.years) }
  for _, search in @searches { period = period.joined_with(search.years) }
  Span(period.first / 10 * 10, period.last / 10 * 10 + 9)
}
