import ../example
import ../samples { atlas_of, clip, new_parish, old_parish, town }
import ../search
import ../wording

// Generated names are few, so that they often repeat, or are already numbered.
const few_names: List<Name> = ["Cloon", "CLOON ", "Cloon (2)", "Faha"]
type NamePick = Int where 0 <= it < 4

test "a file is refused just if a name repeats, and a save is renamed only then" (
  picks: [NamePick; 5],
) {
  var atlas = atlas_of([clip(old_parish, 1800, none)])
  cloon = atlas.add_townland("Cloon", [4, 5, 6, 7])
  var contents = atlas.contents()
  for i, id in [samples.glebe, cloon] { contents.townlands[id].name = few_names[picks[i]] }
  for i, id in [old_parish, new_parish, town] {
    contents.districts[id].name = few_names[picks[i + 2]]
  }

  alike = picks.map(pick => max(pick, 1))
  repeats = alike[0] == alike[1] or alike[2] == alike[3]
  expect (Atlas.from_contents(contents).contents() != contents) == repeats
  if repeats {
    expect Atlas.from_file(json.encode(contents)) fails :repeats(_)
  } else {
    expect Atlas.from_file(json.encode(contents)).contents() == contents
  }
}

// An atlas as it's written, in which three townlands, or three parishes, have these names.
fn contents_named(names: [Name], of_parishes: Bool) -> Contents {
  var atlas = Atlas()
  towns =
    [0, 1, 2].map(i => atlas.add_townland("Townland {i}", [4 * i, 4 * i + 1, 4 * i + 2, 4 * i + 3]))
  parishes = [0, 1, 2].map(i => atlas.find_or_add_district(:parish, "Parish {i}"))
  for i, district in parishes {
    atlas.assign(towns[i], clip(district, 1800, none))
    atlas.add_register(Register { title: "Baptisms", district, years: Span(1850, 1859) })
    _ = atlas.add_search(Search { name: "Nora", townland: towns[i], years: Span(1850, 1859) })
  }

  var contents = atlas.contents()
  for i, name in names {
    if of_parishes {
      contents.districts[parishes[i]].name = name
    } else {
      contents.townlands[towns[i]].name = name
    }
  }

  contents
}

// The names that such a save comes back with.
fn names_read(names: [Name], of_parishes: Bool) -> List<Name> {
  opened = Atlas.from_contents(contents_named(names, of_parishes))
  if of_parishes {
    opened.districts.map((_, district) => district.name)
  } else {
    opened.townlands.map((_, townland) => townland.name)
  }
}

test "numbering a repeat doesn't give it another townland's name" {
  expect names_read(["Cloon", "Cloon", "Cloon (2)"], false) == ["Cloon", "Cloon (3)", "Cloon (2)"]
}

test "a name in a save is changed just if an earlier one is the same" (
  picks: [NamePick; 3],
  of_parishes: Bool,
) {
  names = picks.map(pick => few_names[pick])
  for i, name in names_read(names, of_parishes) {
    expect (name != names[i]) == picks[..i].any(pick => max(pick, 1) == max(picks[i], 1))
  }
}

test "an atlas with several spellings of a name opens as it was, but for the later ones' numbers" (
  spellings: [Spelling; 3],
  of_parishes: Bool,
) {
  names = spellings.map(spelling => spelling.name())
  var numbered = List<Name>()
  for i, spelling in spellings {
    earlier = spellings[..i].count(it => it.pattern() == spelling.pattern())
    numbered.push(if earlier == 0 { names[i] } else { "{names[i]} ({earlier + 1})" })
  }

  (saved, expected) = (contents_named(names, of_parishes), contents_named(numbered, of_parishes))
  expect Atlas.from_contents(saved).contents() == expected

  // A file has always been refused if two names differ only in case.
  if Set.of(names.map(name => name.lower_ascii())).size == 3 {
    expect Atlas.from_file(json.encode(saved)).contents() == expected
  } else {
    expect Atlas.from_file(json.encode(saved)) fails :repeats(_)
  }
}

test "a number is skipped if another spelling has it" {
  expect names_read(["St Mary's", "St Mary’s", "St  Mary's (2)"], true)
    == ["St Mary's", "St Mary’s (3)", "St  Mary's (2)"]
}

test "a file whose next id is in use, or has none after it, is damaged" {
  text = json.encode(atlas_of([]).contents())
  expect Atlas.from_file(text) == atlas_of([])
  for next_id in [4, Int.max_value()] {
    expect Atlas.from_file(text.replace(`"next_id":5`, "\"next_id\":{next_id}")) fails :damaged
  }
}

const example_file = json.encode(example.atlas().contents())
const odd_values: List<Text> = ["null", "-1", "0", "17", "1499", "1500", "1860", "2099", "2100"]
type ValuePick = Int where 0 <= it < 9

test "a file with any one number changed is refused, or can be searched and saved again" (
  at: u16,
  pick: ValuePick,
) {
  set_time_limit(120s)
  var parts = example_file.split(':').list().map(text => "{text}")
  numbered = List.filled_by(parts.size, i => i).filter(i => parts[i][0].is_digit())
  i = numbered[Int(at) % numbered.size]
  parts[i] = odd_values[pick] + parts[i][parts[i].bytes.skip(0, ascii_set("0123456789"))..]

  opened = Atlas.from_file(parts.join(":")) catch :damaged { return }
  expect Atlas.from_file(json.encode(opened.contents())) == opened
  for id, townland in opened.townlands {
    nora = Search { name: "Nora", townland: id, years: opened.period() }
    found = search.answer(townland.history, opened.registers, nora.event, nora.years)
    expect wording.checklist(opened, nora, townland, found).lines().size > 1
  }
}
