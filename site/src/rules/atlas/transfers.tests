import ../example
import ../samples { Pick, clip }
import ../search

test "a transfer with no last year lasts until the townland's next change" {
  var atlas = Atlas()
  glebe = atlas.add_townland("Glebe", square(100.0))
  (a, b) =
    (atlas.find_or_add_district(:parish, "Ardagh"), atlas.find_or_add_district(:parish, "Bekan"))
  atlas.transfer([glebe], a, 1870, none)
  atlas.transfer([glebe], b, 1820, none)
  atlas.transfer([glebe], b, 2095, none)
  expect atlas.townland(glebe).history.track(:parish)
    == [clip(b, 1820, 1869), clip(a, 1870, 2094), clip(b, 2095, none)]
}

test "leaving a district is a change, even where the timeline stops short of showing it" {
  var atlas = Atlas()
  glebe = atlas.add_townland("Glebe", square(100.0))
  (a, b) =
    (atlas.find_or_add_district(:parish, "Ardagh"), atlas.find_or_add_district(:parish, "Bekan"))
  atlas.transfer([glebe], a, 1870, 1919)
  atlas.transfer([glebe], b, 1900, none)
  expect atlas.townland(glebe).history.track(:parish) == [clip(a, 1870, 1899), clip(b, 1900, 1919)]
}

test "a refused transfer names each townland that wouldn't move, once" {
  var atlas = example.atlas()
  kilbrannan = atlas.find_or_add_district(:parish, "Kilbrannan")
  ids = ["Cloonagh", "Derrylea", "Ardnagree", "Cloonagh"].filter_map(
    name => atlas.townland_named(name)
  )
  refused = Refusal.already_in("Kilbrannan", ["Ardnagree", "Cloonagh"])
  expect atlas.transfer(ids, kilbrannan, 1870, 1901) fails :already_in("Kilbrannan", [
    "Ardnagree", "Cloonagh",
  ])
  expect refused.message().starts_with("Ardnagree and Cloonagh are already in Kilbrannan then,")
  expect atlas.transfer(ids, kilbrannan, 1870, 1902) succeeds
}

// Generated entries can fall in any year, so that the timeline grows at both ends.
data Entry { district: Pick, from: Year, to: Year }

fn Entry.years(self) -> Span { Span(min(@from, @to), max(@from, @to)) }

fn Entry.district_in(self, edit atlas: Atlas) -> DistrictId {
  kind: Kind = if @district == 0 { :registration } else { :parish }
  atlas.find_or_add_district(kind, "District {@district}")
}

fn enter_transfers(edit atlas: Atlas, id: TownlandId, transfers: [(Entry, Bool)]) {
  for (entry, has_last) in transfers {
    (to, years) = (entry.district_in(edit atlas), entry.years())
    last = if has_last { some(years.last) } else { none }
    atlas.transfer([id], to, years.first, last) catch :already_in(_, _) { continue }
  }
}

fn enter_the_rest(edit atlas: Atlas, id: TownlandId, registers: [Entry], birth: Span) {
  for i, entry in registers {
    district = entry.district_in(edit atlas)
    atlas.add_register(Register { title: "Book {i}", district, years: entry.years() })
  }

  _ = atlas.add_search(Search { name: "Nora", townland: id, years: birth })
}

// Books go by their titles, since their ids depend on the order of entry.
fn books_and_gaps(
  atlas: Atlas,
  id: TownlandId,
  birth: Span,
) -> (List<(Text, List<Span>)>, List<Span>) {
  found = search.answer(atlas.townland(id).history, atlas.registers, :birth, birth)
  (found.books.map(book => (book.register.title, book.years)), found.gaps)
}

const glebe_plots = square(100.0)

test "the books and gaps are the same whether transfers are entered first or last" (
  transfers: List<(Entry, Bool)>,
  registers: List<Entry>,
  birth: Span,
) {
  var early = Atlas()
  glebe = early.add_townland("Glebe", glebe_plots)
  var late = copy early
  enter_transfers(edit early, glebe, transfers)
  enter_the_rest(edit early, glebe, registers, birth)
  enter_the_rest(edit late, glebe, registers, birth)
  enter_transfers(edit late, glebe, transfers)
  expect books_and_gaps(early, glebe, birth) == books_and_gaps(late, glebe, birth)
}
