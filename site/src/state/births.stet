// The birth that's being looked for.
import ../rules/atlas { BirthId }
import ./document

var chosen: BirthId? = none

// If the chosen birth has been removed, the first one stands in.
pub live id = if @chosen is some(id) and document.atlas.births.has(id) {
  some(id)
} else {
  document.atlas.births.keys().first()
}

pub live current = @id.map(id => document.atlas.birth(id))

pub fn choose(id: BirthId) { @chosen = id }
