// Finding townlands, and adding, reshaping, renaming and deleting them.
part of atlas

// Anything smaller is a slip of the pen, and too small to click.
const least_plots = 4

pub fn Atlas.townland(self, id: TownlandId) -> read Townland {
  @townlands.get(id) else panic("no townland has this id")
}

pub fn Atlas.townland_named(self, name: Str) -> TownlandId? {
  claim if result is some(id) { @townlands.has(id) }
  claim every id, townland in @townlands { (result == id) == is_same_name(townland.name, name) }

  @townlands.keys().first_where(id => is_same_name(@townland(id).name, name))
}

// The land once `taker` has these plots. It fails if that would wipe another townland off the map.
fn Atlas.land_after(self, plots: [PlotIndex], taker: TownlandId?) -> Land {
  var left = copy @land
  left.give(plots, taker)
  for id, townland in @townlands {
    if @land.has(id) and not left.has(id) { fail Refusal.swallows(townland.name) }
  }

  left
}

pub fn Atlas.check_new_ground(self, plots: [PlotIndex]) {
  if plots.size < least_plots { fail Refusal.too_small }
  _ = @land_after(plots, none)
}

pub fn Atlas.add_townland(edit self, name: Name, plots: [PlotIndex]) -> TownlandId {
  claim if succeeds {
    not old @townlands.has(result)
      and @townlands.get(result) is some(added)
      and added.name == name
      and added.history.clips.is_empty()
      and @land.has(result)
  }

  claim every index: PlotIndex {
    if succeeds {
      @land.owners[index] == if plots.has(index) { some(result) } else { old @land.owners[index] }
    }
  }

  claim if fails { identical(self, old self) }
  claim every id, other in old @townlands { @townlands.get(id) == other }
  claim identical(self, Atlas { ..old self, land: @land, townlands: @townlands, next_id: @next_id })

  // No stroke wipes out a townland.
  claim every id: TownlandId {
    if old @land.has(id) { @land.has(id) }
  }

  @check_new_ground(plots)
  check_name(name, @townland_named(name), none)
  id = TownlandId(@next_id)
  @next_id += 1
  @townlands[id] = Townland { name, history: History() }
  @land.give(plots, id)
  id
}

// With no owner, the plots become open ground.
pub fn Atlas.give_ground(edit self, plots: [PlotIndex], owner: TownlandId?) {
  claim every index: PlotIndex {
    @land.owners[index]
      == if succeeds and plots.has(index) { owner } else { old @land.owners[index] }
  }

  claim identical(self, Atlas { ..old self, land: @land })

  // No stroke wipes out a townland.
  claim every id: TownlandId {
    if old @land.has(id) { @land.has(id) }
  }

  if owner is some(id) and not @townlands.has(id) { fail Refusal.gone }
  @land = @land_after(plots, owner)
}

pub fn Atlas.rename_townland(edit self, id: TownlandId, name: Name) {
  claim if succeeds and old @townlands.get(id) is some(was) {
    @townlands.get(id) == Townland { ..was, name }
  }

  claim if fails { identical(self, old self) }
  claim every other, townland in old @townlands { other == id or @townlands.get(other) == townland }
  claim identical(self, Atlas { ..old self, townlands: @townlands })

  check_name(name, @townland_named(name), id)
  edit townland = @townlands.get(id) else fail Refusal.gone
  townland.name = name
}

// Its searches are kept, to be placed again.
pub fn Atlas.remove_townland(edit self, id: TownlandId) {
  claim not @townlands.has(id)
  claim every other, townland in old @townlands { other == id or @townlands.get(other) == townland }
  claim every index: PlotIndex {
    @land.owners[index]
      == if old @land.owners[index] == id { none } else { old @land.owners[index] }
  }

  claim every other: TownlandId {
    if other != id and old @land.has(other) { @land.has(other) }
  }

  claim every number, search in old @searches {
    @searches.get(number)
      == if search.townland == id { Search { ..search, townland: none } } else { search }
  }

  claim identical(self, Atlas {
    ..old self,
    land: @land,
    townlands: @townlands,
    searches: @searches,
  })

  @land.vacate(id)
  for _, edit search in @searches {
    if search.townland == id { search.townland = none }
  }

  @townlands.retain((other, _) => other != id)
}
