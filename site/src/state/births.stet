// The birth that's being looked for.
import ../rules/atlas { Birth, BirthId }
import ./document
import ./playhead
import ./selection

var chosen: BirthId? = none

// If the chosen birth has been removed, the first one stands in.
pub live id = if @chosen is some(id) and document.atlas.births.has(id) {
  some(id)
} else {
  document.atlas.births.keys().first()
}

pub live current = @id.map(id => document.atlas.birth(id))

// The map turns to this person's townland, in the first year that they could have been born.
pub fn choose(id: BirthId, birth: Birth) {
  @chosen = id
  selection.clear()
  playhead.go_to(birth.years.first)
}
