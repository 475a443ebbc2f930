// Adding, changing and deleting searches. That changes nothing else, so it moves no townland.
part of atlas

pub fn Atlas.search(self, id: SearchId) -> read Search {
  @searches.get(id) else panic("no search has this id")
}

pub fn Atlas.add_search(edit self, search: Search) -> SearchId {
  claim succeeds == if search.townland is some(place) { old @townlands.has(place) } else { true }
  claim if succeeds { @searches.values() == old @searches.values() + [search] }
  claim if succeeds { @searches.get(result) == search } else { identical(self, old self) }
  claim every id, other in old @searches { @searches.get(id) == other }
  claim identical(self, Atlas { ..old self, searches: @searches, next_id: @next_id })

  if search.townland is some(place) and not @townlands.has(place) { fail Refusal.gone }
  id = SearchId(@next_id)
  @next_id += 1
  @searches[id] = search
  id
}

pub fn Atlas.change_search(edit self, id: SearchId, search: Search) {
  spec has_place = if search.townland is some(place) { old @townlands.has(place) } else { true }
  claim succeeds == (old @searches.has(id) and has_place)
  claim if succeeds { @searches.get(id) == search } else { identical(self, old self) }
  claim every other: SearchId {
    other == id or @searches.get(other) == (old @searches).get(other)
  }

  claim identical(self, Atlas { ..old self, searches: @searches })

  if search.townland is some(place) and not @townlands.has(place) { fail Refusal.gone }
  if not @searches.has(id) { fail Refusal.gone }
  @searches[id] = search
}

pub fn Atlas.remove_search(edit self, id: SearchId) {
  claim not @searches.has(id)
  claim every other: SearchId {
    other == id or @searches.get(other) == (old @searches).get(other)
  }

  claim identical(self, Atlas { ..old self, searches: @searches })

  @searches.retain((other, _) => other != id)
}
