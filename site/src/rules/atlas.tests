import ./example
import ./samples { Pick, SmallBook, SmallClip, atlas_of, box, clip, new_parish, old_parish, town }
import ./search
import ./wording

fn square(left: F64) -> List<PlotIndex> { mesh.plots_inside(box(left, 100.0, left + 100.0, 200.0)) }

test "a townland needs some ground and a name of its own, and can't swallow another" {
  var atlas = Atlas()
  _ = atlas.add_townland("Glebe", square(100.0))
  expect atlas.add_townland("Cloon", []) fails :too_small
  expect atlas.add_townland("GLEBE", square(300.0)) fails :name_taken("GLEBE")
  expect atlas.add_townland("Cloon", square(100.0)) fails :swallows("Glebe")
  expect atlas.give_ground(square(100.0), none) fails :swallows("Glebe")
  expect atlas.townlands.size == 1
}

test "a district's name finds it again, but only among its own kind" {
  var atlas = Atlas()
  parish = atlas.find_or_add_district(:parish, "Kilmore")
  expect atlas.find_or_add_district(:parish, "kilmore") == parish
  expect atlas.find_or_add_district(:registration, "Kilmore") != parish
  other = atlas.find_or_add_district(:parish, "Ardagh")
  expect atlas.district(other).tint != atlas.district(parish).tint
}

test "a deleted district takes its own clips and registers, and no others" {
  var atlas = Atlas()
  glebe = atlas.add_townland("Glebe", square(100.0))
  gone = atlas.find_or_add_district(:parish, "Kilmore")
  kept = atlas.find_or_add_district(:parish, "Ardagh")
  atlas.assign(glebe, clip(gone, 1800, 1849))
  atlas.assign(glebe, clip(kept, 1850, 1899))
  for district in [gone, kept] {
    atlas.add_register(Register { title: "Baptisms", district, years: Span(1820, 1860) })
  }

  atlas.remove_district(gone)
  expect atlas.townland(glebe).history.clips == [clip(kept, 1850, 1899)]
  expect atlas.registers.values().map(register => register.district) == [kept]
  expect atlas.assign(glebe, clip(gone, 1800, 1849)) fails :gone
}

fn make_other_kind(edit atlas: Atlas, id: DistrictId) -> DistrictId {
  kind: Kind = if id.kind == :parish { :registration } else { :parish }
  atlas.change_kind(id, kind, copy atlas.district(id))
}

// The districts of `samples` with these kinds, and two townlands that take the clips in turn.
fn entered_as(kinds: [Kind], clips: [SmallClip], books: [SmallBook]) -> Atlas {
  var atlas = Atlas()
  ids = [0, 1, 2].map(i => atlas.find_or_add_district(kinds[i], "District {i}"))
  for id in ids {
    atlas.change_district(id, District { ..atlas.district(id), tint: 0 })
  }

  places = [atlas.add_townland("Glebe", [0, 1, 2, 3]), atlas.add_townland("Cloon", [4, 5, 6, 7])]
  for i, small in clips {
    atlas.assign(places[i % 2], Clip { ..small.clip(), district: ids[small.district] })
  }

  for i, book in books {
    atlas.add_register(Register { ..book.register(i), district: ids[book.cover.district] })
  }

  _ = atlas.add_search(Search { name: "Nora", townland: places[0], years: Span(1850, 1859) })
  atlas
}

test "a change of kind is as if it was entered so, or is refused since a year is shared" (
  drawn: [SmallClip; 5],
  books: [SmallBook; 3],
  pick: Pick,
) {
  var kinds = [Kind.parish, Kind.parish, Kind.registration]
  id = [old_parish, new_parish, town][pick]

  // No clip is laid over another, since a change of kind doesn't bring back what was cut.
  var clips = List<SmallClip>()
  for small in drawn {
    laid = entered_as(kinds, clips, []).townlands.value_at(clips.size % 2).history.clips
    if not laid.any(
      it => it.district.kind == kinds[small.district] and it.years.overlaps(small.clip().years)
    ) {
      clips.push(small)
    }
  }

  before = entered_as(kinds, clips, books)
  kinds[pick] = if id.kind == :parish { :registration } else { :parish }
  is_shared = before.townlands.any((_, it) => {
    List
      .filled_by(13, at => 1850 + at)
      .any(
        year => it.history.belongs(id, year)
          and it.history.district_in(kinds[pick], year) is not none
      )
  })

  var atlas = copy before
  if is_shared {
    expect make_other_kind(edit atlas, id) fails :overlaps(_, [_, ..])
  } else {
    new_id = make_other_kind(edit atlas, id)

    // Unlike `==`, the text tells the order of the districts and the registers.
    expect json.encode(atlas.contents()) == json.encode(entered_as(kinds, clips, books).contents())
    expect make_other_kind(edit atlas, new_id) == id
  }

  expect json.encode(atlas.contents()) == json.encode(before.contents())
}

test "one shared year stops a change of kind, even past the timeline's edge" {
  var atlas = atlas_of([clip(town, 1864, none), clip(old_parish, 1800, 1864)])
  expect make_other_kind(edit atlas, town) fails :overlaps(:parish, _)
  atlas = atlas_of([clip(town, 1864, none), clip(old_parish, 2099, 2099)])
  expect make_other_kind(edit atlas, town) fails :overlaps(:parish, _)
  atlas = atlas_of([clip(town, 1864, 2099), clip(old_parish, 1800, 1863)])
  new_id = make_other_kind(edit atlas, town)
  expect atlas.townland(samples.glebe).history.track(:parish)
    == [clip(old_parish, 1800, 1863), clip(new_id, 1864, 2099)]
}

test "a refused change of kind says which townlands are where, for just the shared years" {
  var atlas = example.atlas()
  ballinroe = atlas.find_or_add_district(:registration, "Ballinroe")
  said = { "{make_other_kind(edit atlas, ballinroe).number}" } catch refusal { refusal.message() }
  expect said
    == "A townland is in one parish at a time, so first trim or delete the clips that overlap."
      + " Lisheen is in Glenavarra from 1864."
      + " Derrylea is in Glenavarra in 1864–1871."
      + " Ardnagree and Cloonagh are in Kilbrannan in 1864–1901."
      + " Faha, Illaun and Rinnmore are in Kilcolm from 1864."
      + " Glebe is in Killasheen in 1864–1888."
      + " Ardnagree and Cloonagh are in Kilcolm from 1902."
}

test "a district that changes kind needs a name that's free among the new kind alone" {
  var atlas = atlas_of([])
  expect atlas.change_kind(old_parish, :registration, District {
    name: "DISTRICT 2",
    tint: 0,
  }) fails :name_taken("DISTRICT 2")

  expect atlas.change_kind(old_parish, :registration, District {
    name: "District 1",
    tint: 0,
  }) succeeds

  expect atlas.change_kind(old_parish, :registration, District {
    name: "Bekan",
    tint: 0,
  }) fails :gone
}

test "a change of kind spares a district of the new kind that a file gave the same number" {
  made = atlas_of([clip(old_parish, 1800, 1849), clip(town, 1864, none)])
  var contents = made.contents()
  namesake = DistrictId { kind: :registration, number: old_parish.number }
  contents.districts[namesake] = District { name: "Bekan", tint: 5 }
  var atlas = Atlas.from_file(json.encode(contents))
  atlas.assign(samples.glebe, clip(namesake, 1850, 1863))

  new_id = make_other_kind(edit atlas, old_parish)
  expect atlas.districts_of(:registration).map(id => atlas.district(id).name)
    == ["District 0", "District 2", "Bekan"]
  expect atlas.townland(samples.glebe).history.track(:registration)
    == [clip(new_id, 1800, 1849), clip(namesake, 1850, 1863), clip(town, 1864, none)]
  expect Atlas.from_file(json.encode(atlas.contents())) == atlas
}

test "a search outlives its townland" {
  var atlas = Atlas()
  glebe = atlas.add_townland("Glebe", square(100.0))
  _ = atlas.add_search(Search { name: "Nora", townland: glebe, years: Span(1850, 1859) })
  atlas.remove_townland(glebe)
  expect atlas.searches.values()
    == [Search { name: "Nora", townland: none, years: Span(1850, 1859) }]
  expect not atlas.land.has(glebe)
}

test "the period grows by decades to hold what's entered" {
  var atlas = Atlas()
  expect atlas.period() == Span(1800, 1919)
  _ = atlas.add_search(Search { name: "Nora", townland: none, years: Span(1799, 1920) })
  expect atlas.period() == Span(1790, 1929)
}

test "a clip with no end takes up only its first year of the period" {
  var atlas = Atlas()
  glebe = atlas.add_townland("Glebe", square(100.0))
  ardagh = atlas.find_or_add_district(:parish, "Ardagh")
  atlas.assign(glebe, clip(ardagh, 1950, none))
  expect atlas.period() == Span(1800, 1959)
  atlas.assign(glebe, clip(ardagh, 1864, none))
  expect atlas.period() == Span(1800, 1919)
}

test "a transfer with no last year lasts until the townland's next change" {
  var atlas = Atlas()
  glebe = atlas.add_townland("Glebe", square(100.0))
  (a, b) =
    (atlas.find_or_add_district(:parish, "Ardagh"), atlas.find_or_add_district(:parish, "Bekan"))
  atlas.transfer([glebe], a, 1870, none)
  atlas.transfer([glebe], b, 1820, none)
  atlas.transfer([glebe], b, 2095, none)
  expect atlas.townland(glebe).history.track(:parish)
    == [clip(b, 1820, 1869), clip(a, 1870, 2094), clip(b, 2095, none)]
}

test "leaving a district is a change, even where the timeline stops short of showing it" {
  var atlas = Atlas()
  glebe = atlas.add_townland("Glebe", square(100.0))
  (a, b) =
    (atlas.find_or_add_district(:parish, "Ardagh"), atlas.find_or_add_district(:parish, "Bekan"))
  atlas.transfer([glebe], a, 1870, 1919)
  atlas.transfer([glebe], b, 1900, none)
  expect atlas.townland(glebe).history.track(:parish) == [clip(a, 1870, 1899), clip(b, 1900, 1919)]
}

test "a refused transfer names each townland that wouldn't move, once" {
  var atlas = example.atlas()
  kilbrannan = atlas.find_or_add_district(:parish, "Kilbrannan")
  ids = ["Cloonagh", "Derrylea", "Ardnagree", "Cloonagh"].filter_map(
    name => atlas.townland_named(name)
  )
  refused = Refusal.already_in("Kilbrannan", ["Ardnagree", "Cloonagh"])
  expect atlas.transfer(ids, kilbrannan, 1870, 1901) fails :already_in("Kilbrannan", [
    "Ardnagree", "Cloonagh",
  ])
  expect refused.message().starts_with("Ardnagree and Cloonagh are already in Kilbrannan then,")
  expect atlas.transfer(ids, kilbrannan, 1870, 1902) succeeds
}

// Generated entries can fall in any year, so that the timeline grows at both ends.
data Entry { district: Pick, from: Year, to: Year }

fn Entry.years(self) -> Span { Span(min(@from, @to), max(@from, @to)) }

fn Entry.district_in(self, edit atlas: Atlas) -> DistrictId {
  kind: Kind = if @district == 0 { :registration } else { :parish }
  atlas.find_or_add_district(kind, "District {@district}")
}

fn enter_transfers(edit atlas: Atlas, id: TownlandId, transfers: [(Entry, Bool)]) {
  for (entry, has_last) in transfers {
    (to, years) = (entry.district_in(edit atlas), entry.years())
    last = if has_last { some(years.last) } else { none }
    atlas.transfer([id], to, years.first, last) catch :already_in(_, _) { continue }
  }
}

fn enter_the_rest(edit atlas: Atlas, id: TownlandId, registers: [Entry], birth: Span) {
  for i, entry in registers {
    district = entry.district_in(edit atlas)
    atlas.add_register(Register { title: "Book {i}", district, years: entry.years() })
  }

  _ = atlas.add_search(Search { name: "Nora", townland: id, years: birth })
}

// Books go by their titles, since their ids depend on the order of entry.
fn answer(atlas: Atlas, id: TownlandId, birth: Span) -> (List<(Text, List<Span>)>, List<Span>) {
  plan = search.plan(atlas.townland(id).history, atlas.registers, :birth, birth)
  (plan.books.map(book => (book.register.title, book.years)), plan.gaps)
}

const glebe_plots = square(100.0)

test "the books and gaps are the same whether transfers are entered first or last" (
  transfers: List<(Entry, Bool)>,
  registers: List<Entry>,
  birth: Span,
) {
  var early = Atlas()
  glebe = early.add_townland("Glebe", glebe_plots)
  var late = copy early
  enter_transfers(edit early, glebe, transfers)
  enter_the_rest(edit early, glebe, registers, birth)
  enter_the_rest(edit late, glebe, registers, birth)
  enter_transfers(edit late, glebe, transfers)
  expect answer(early, glebe, birth) == answer(late, glebe, birth)
}

test "a townland or a district can be renamed to any name but another's" {
  var atlas = atlas_of([])
  cloon = atlas.add_townland("Clúain", square(300.0))
  expect atlas.rename_townland(cloon, "glebe") fails :name_taken("glebe")
  expect atlas.rename_townland(samples.glebe, "CLU\u{301}AIN") fails :name_taken(_)
  expect atlas.rename_townland(cloon, "CLÚAIN") succeeds
  expect atlas.rename_townland(cloon, "District 0") succeeds

  renamed = District { name: "DISTRICT 0", tint: 0 }
  expect atlas.change_district(new_parish, renamed) fails :name_taken("DISTRICT 0")
  expect atlas.change_district(old_parish, renamed) succeeds
  expect atlas.change_district(town, renamed) succeeds
}

// Generated names are few, so that they often repeat, or are already numbered.
const few_names: List<Name> = ["Cloon", "CLOON ", "Cloon (2)", "Faha"]
type NamePick = Int where 0 <= it < 4

test "a file is refused just if a name repeats, and a save is renamed only then" (
  picks: [NamePick; 5],
) {
  var atlas = atlas_of([clip(old_parish, 1800, none)])
  cloon = atlas.add_townland("Cloon", [4, 5, 6, 7])
  var contents = atlas.contents()
  for i, id in [samples.glebe, cloon] { contents.townlands[id].name = few_names[picks[i]] }
  for i, id in [old_parish, new_parish, town] {
    contents.districts[id].name = few_names[picks[i + 2]]
  }

  alike = picks.map(pick => max(pick, 1))
  repeats = alike[0] == alike[1] or alike[2] == alike[3]
  expect (Atlas.from_contents(contents).contents() != contents) == repeats
  if repeats {
    expect Atlas.from_file(json.encode(contents)) fails :repeats(_)
  } else {
    expect Atlas.from_file(json.encode(contents)).contents() == contents
  }
}

// An atlas as it's written, in which three townlands, or three parishes, have these names.
fn contents_named(names: [Name], of_parishes: Bool) -> Contents {
  var atlas = Atlas()
  towns =
    [0, 1, 2].map(i => atlas.add_townland("Townland {i}", [4 * i, 4 * i + 1, 4 * i + 2, 4 * i + 3]))
  parishes = [0, 1, 2].map(i => atlas.find_or_add_district(:parish, "Parish {i}"))
  for i, district in parishes {
    atlas.assign(towns[i], clip(district, 1800, none))
    atlas.add_register(Register { title: "Baptisms", district, years: Span(1850, 1859) })
    _ = atlas.add_search(Search { name: "Nora", townland: towns[i], years: Span(1850, 1859) })
  }

  var contents = atlas.contents()
  for i, name in names {
    if of_parishes {
      contents.districts[parishes[i]].name = name
    } else {
      contents.townlands[towns[i]].name = name
    }
  }

  contents
}

// The names that such a save comes back with.
fn names_read(names: [Name], of_parishes: Bool) -> List<Name> {
  opened = Atlas.from_contents(contents_named(names, of_parishes))
  if of_parishes {
    opened.districts.map((_, district) => district.name)
  } else {
    opened.townlands.map((_, townland) => townland.name)
  }
}

test "numbering a repeat doesn't give it another townland's name" {
  expect names_read(["Cloon", "Cloon", "Cloon (2)"], false) == ["Cloon", "Cloon (3)", "Cloon (2)"]
}

test "a name in a save is changed just if an earlier one is the same" (
  picks: [NamePick; 3],
  of_parishes: Bool,
) {
  names = picks.map(pick => few_names[pick])
  for i, name in names_read(names, of_parishes) {
    expect (name != names[i]) == picks[..i].any(pick => max(pick, 1) == max(picks[i], 1))
  }
}

// Each of these is another name, in which "_" stands for any space, and "^" for any apostrophe.
const patterns = ["St_Mary^s", "St._Mary^s", "St_Marys", "StMary^s", "St_Mary^^s", "St_Mary`s"]
const spaces = [" ", "  ", "\u{a0}", " \u{a0} ", "\u{202f}", "\u{2007}"]
const apostrophes = ["'", "‘", "’"]

// Most have the first pattern, so that they're often one name.
data Spelling { other: Below6?, space: Below6, apostrophe: samples.Pick, is_upper: Bool }
type Below6 = Int where 0 <= it < 6

fn Spelling.pattern(self) -> Int { @other else 0 }

fn Spelling.name(self) -> Name {
  name = patterns[@pattern()].replace("_", spaces[@space]).replace("^", apostrophes[@apostrophe])
  if @is_upper { name.upper_ascii() } else { name }
}

test "a name means the same to every edit, whatever its apostrophes and spaces, and nothing else does" (
  entered: Spelling,
  typed: Spelling,
) {
  var was = atlas_of([])
  townland = was.add_townland(entered.name(), [4, 5, 6, 7])
  parish = was.find_or_add_district(:parish, entered.name())
  (name, is_same) = (typed.name(), typed.pattern() == entered.pattern())
  expect was.townland_named(name) == if is_same { some(townland) } else { none }
  expect was.district_named(:parish, name) == if is_same { some(parish) } else { none }

  var now = copy was
  expect (now.find_or_add_district(:parish, name) == parish) == is_same
  expect now.district(parish).name == entered.name()
  expect now.townland(townland).name == entered.name()

  district = District { name, tint: 0 }
  expect is_name_taken(was, it => _ = it.add_townland(name, [8, 9, 10, 11])) == is_same
  expect is_name_taken(was, it => it.rename_townland(samples.glebe, name)) == is_same
  expect is_name_taken(was, it => it.change_district(old_parish, district)) == is_same
  expect is_name_taken(was, it => _ = it.change_kind(town, :parish, district)) == is_same

  // Each can be given another spelling of its own name.
  now = was
  now.rename_townland(townland, name)
  now.change_district(parish, district)
  expect now.townland(townland).name == name and now.district(parish).name == name
}

fn is_name_taken(take atlas: Atlas, make_change: fn(edit Atlas) fails Refusal) -> Bool {
  make_change(edit atlas) catch refusal { return refusal is :name_taken(_) }
  false
}

test "an atlas with several spellings of a name opens as it was, but for the later ones' numbers" (
  spellings: [Spelling; 3],
  of_parishes: Bool,
) {
  names = spellings.map(spelling => spelling.name())
  var numbered = List<Name>()
  for i, spelling in spellings {
    earlier = spellings[..i].count(it => it.pattern() == spelling.pattern())
    numbered.push(if earlier == 0 { names[i] } else { "{names[i]} ({earlier + 1})" })
  }

  (saved, expected) = (contents_named(names, of_parishes), contents_named(numbered, of_parishes))
  expect Atlas.from_contents(saved).contents() == expected

  // A file has always been refused if two names differ only in case.
  if Set.of(names.map(name => name.lower_ascii())).size == 3 {
    expect Atlas.from_file(json.encode(saved)).contents() == expected
  } else {
    expect Atlas.from_file(json.encode(saved)) fails :repeats(_)
  }
}

test "a number is skipped if another spelling has it" {
  expect names_read(["St Mary's", "St Mary’s", "St  Mary's (2)"], true)
    == ["St Mary's", "St Mary’s (3)", "St  Mary's (2)"]
}

test "a file whose next id is in use, or has none after it, is damaged" {
  text = json.encode(atlas_of([]).contents())
  expect Atlas.from_file(text) == atlas_of([])
  for next_id in [4, Int.max_value()] {
    expect Atlas.from_file(text.replace(`"next_id":5`, "\"next_id\":{next_id}")) fails :damaged
  }
}

const example_file = json.encode(example.atlas().contents())
const odd_values: List<Text> = ["null", "-1", "0", "17", "1499", "1500", "1860", "2099", "2100"]
type ValuePick = Int where 0 <= it < 9

test "a file with any one number changed is refused, or can be searched and saved again" (
  at: u16,
  pick: ValuePick,
) {
  set_time_limit(120s)
  var parts = example_file.split(':').list().map(text => "{text}")
  numbered = List.filled_by(parts.size, i => i).filter(i => parts[i][0].is_digit())
  i = numbered[Int(at) % numbered.size]
  parts[i] = odd_values[pick] + parts[i][parts[i].bytes.skip(0, ascii_set("0123456789"))..]

  opened = Atlas.from_file(parts.join(":")) catch :damaged { return }
  expect Atlas.from_file(json.encode(opened.contents())) == opened
  for _, townland in opened.townlands {
    expect wording.checklist(opened, "Nora", townland, :birth, opened.period()).lines().size > 1
  }
}
