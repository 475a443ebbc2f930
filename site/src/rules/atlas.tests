// Whether a name is taken, for every edit. The parts' tests, in atlas/, share what's declared here.
import ./samples { atlas_of, box, new_parish, old_parish, town }

fn square(left: F64) -> List<PlotIndex> { mesh.plots_inside(box(left, 100.0, left + 100.0, 200.0)) }

test "a townland or a district can be renamed to any name but another's" {
  var atlas = atlas_of([])
  cloon = atlas.add_townland("Clúain", square(300.0))
  expect atlas.rename_townland(cloon, "glebe") fails :name_taken("glebe")
  expect atlas.rename_townland(samples.glebe, "CLU\u{301}AIN") fails :name_taken(_)
  expect atlas.rename_townland(cloon, "CLÚAIN") succeeds
  expect atlas.rename_townland(cloon, "District 0") succeeds

  renamed = District { name: "DISTRICT 0", tint: 0 }
  expect atlas.change_district(new_parish, renamed) fails :name_taken("DISTRICT 0")
  expect atlas.change_district(old_parish, renamed) succeeds
  expect atlas.change_district(town, renamed) succeeds
}

// Each of these is another name, in which "_" stands for any space, and "^" for any apostrophe.
const patterns = ["St_Mary^s", "St._Mary^s", "St_Marys", "StMary^s", "St_Mary^^s", "St_Mary`s"]
const spaces = [" ", "  ", "\u{a0}", " \u{a0} ", "\u{202f}", "\u{2007}"]
const apostrophes = ["'", "‘", "’"]

// Most have the first pattern, so that they're often one name.
data Spelling { other: Below6?, space: Below6, apostrophe: samples.Pick, is_upper: Bool }
type Below6 = Int where 0 <= it < 6

fn Spelling.pattern(self) -> Int { @other else 0 }

fn Spelling.name(self) -> Name {
  name = patterns[@pattern()].replace("_", spaces[@space]).replace("^", apostrophes[@apostrophe])
  if @is_upper { name.upper_ascii() } else { name }
}

test "a name means the same to every edit, whatever its apostrophes and spaces, and nothing else does" (
  entered: Spelling,
  typed: Spelling,
) {
  var was = atlas_of([])
  townland = was.add_townland(entered.name(), [4, 5, 6, 7])
  parish = was.find_or_add_district(:parish, entered.name())
  (name, is_same) = (typed.name(), typed.pattern() == entered.pattern())
  expect was.townland_named(name) == if is_same { some(townland) } else { none }
  expect was.district_named(:parish, name) == if is_same { some(parish) } else { none }

  var now = copy was
  expect (now.find_or_add_district(:parish, name) == parish) == is_same
  expect now.district(parish).name == entered.name()
  expect now.townland(townland).name == entered.name()

  district = District { name, tint: 0 }
  expect is_name_taken(was, it => _ = it.add_townland(name, [8, 9, 10, 11])) == is_same
  expect is_name_taken(was, it => it.rename_townland(samples.glebe, name)) == is_same
  expect is_name_taken(was, it => it.change_district(old_parish, district)) == is_same
  expect is_name_taken(was, it => _ = it.change_kind(town, :parish, district)) == is_same

  // Each can be given another spelling of its own name.
  now = was
  now.rename_townland(townland, name)
  now.change_district(parish, district)
  expect now.townland(townland).name == name and now.district(parish).name == name
}

fn is_name_taken(take atlas: Atlas, make_change: fn(edit Atlas) fails Refusal) -> Bool {
  make_change(edit atlas) catch refusal { return refusal is :name_taken(_) }
  false
}
