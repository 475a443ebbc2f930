// The year and the kind of district that the map is showing.
import ../rules/districts { Kind }
import ../rules/layer { Layer }
import ../rules/years { Span }
import ./document
import ./searches

const time_for_a_year = 110ms
const time_to_read_a_change = 2200ms

var wanted_year = 1860
pub var kind = Kind.parish
pub var is_playing = false

pub live year = document.period.nearest(@wanted_year)
pub live shown = Layer(document.atlas, @kind, searches.sought, @year)

pub live changes = document.changes.filter(change => change.move.kind == @kind)
pub live changes_now = @changes.filter(change => change.move.year == @year)
pub live previous_change = @changes.last_where(change => change.move.year < @year)?.move.year
pub live next_change = @changes.first_where(change => change.move.year > @year)?.move.year

pub fn go_to(year: Int) {
  pause()
  @wanted_year = year
}

// Stays on the year that's shown if that's one of these, even if the timeline then grows.
pub fn go_within(years: Span) {
  go_to(if years.has(@year) { @year } else { years.first })
}

pub fn show(kind: Kind) { @kind = kind }

pub fn pause() { @is_playing = false }

pub fn play_or_pause() {
  if not @is_playing and @year == document.period.last { @wanted_year = document.period.first }
  @is_playing = not @is_playing
}

task play {
  run while @is_playing

  await sleep(time_for_a_year)
  while @year < document.period.last {
    @wanted_year = @year + 1
    await sleep(if @changes_now.is_empty() { time_for_a_year } else { time_to_read_a_change })
  }

  pause()
}
