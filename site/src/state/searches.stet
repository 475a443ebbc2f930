// The search that's being answered.
import ../rules/atlas { Search, SearchId }
import ../rules/events { LifeEvent }
import ./document
import ./playhead
import ./selection

var chosen: SearchId? = none

// If the chosen search has been removed, the first one stands in.
pub live id = if @chosen is some(id) and document.atlas.searches.has(id) {
  some(id)
} else {
  document.atlas.searches.keys().first()
}

pub live current = @id.map(id => document.atlas.search(id))

// With no search, the map shows the registers of births.
pub live sought: LifeEvent = @current?.event else :birth

pub fn choose_first() { @chosen = none }

// The map turns to this person's townland, in the first of the possible years.
pub fn choose(id: SearchId, search: Search) {
  @chosen = id
  selection.clear()
  playhead.go_to(search.years.first)
}
