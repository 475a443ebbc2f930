// The townlands that are selected.
import ../rules/land { TownlandId }
import ./document
import ./searches

var picked = List<TownlandId>()

live still_there = @picked.filter(id => document.atlas.townlands.has(id))

// With nothing picked, it's the family's own townland that's of interest.
pub live townlands: List<TownlandId> = if @still_there.is_empty()
    and searches.current?.townland is some(home) {
  [home]
} else {
  @still_there
}

pub fn pick(id: TownlandId, adds: Bool = false) {
  @picked = if not adds {
    [id]
  } else if @townlands.has(id) {
    @townlands.filter(other => other != id)
  } else {
    @townlands + [id]
  }
}

pub fn clear() { @picked = [] }
