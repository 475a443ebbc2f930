// Correcting a district that was entered as the wrong kind.
import test_tabs { BrowserTab, css, open_tab, role }
import ../rules/districts { Kind }
import ../rules/samples { atlas_of, clip, glebe, old_parish, town }
import ./steps {
  add_register, answer, carry, checklist, derrylea_handle, edit_search, example_with_burials, fill,
  looks, open_download_elsewhere, open_on, open_on_text, problem, save_form, save_in, saved_in,
  track, transfer,
}

with test_tabs

fn delete(tab: BrowserTab, opener: Str) {
  tab.click(opener)
  tab.click("Delete")
}

fn make(tab: BrowserTab, district: Str, kind: Kind) {
  save_form(tab, "Edit {district}", [("Kind", "A {kind.noun}")])
}

fn map_title(tab: BrowserTab) -> Text { tab.name_of(css("#sheet")) }

fn map_key(tab: BrowserTab) -> List<Text> { tab.texts(css(".legend .name")) }

// Its parishes, and then its registration districts, which the map is left showing.
fn tracks(tab: BrowserTab, townland: Str) -> List<Text> {
  var found = List<Text>()
  for kind in Kind.all {
    tab.click(role(:tab, kind.plural))
    found.push(track(tab, townland).join(", "))
  }

  found
}

fn with_loughbawn_as_a_parish() -> BrowserTab {
  tab = open_tab("/")
  tab.click("Show registration district boundaries")
  delete(tab, "Edit Loughbawn")
  for townland in ["Moneen", "Ballyara"] {
    tab.click("Select {townland}")
    transfer(tab, "Loughbawn", "1889", kind: :parish)
  }

  add_register(tab, "Loughbawn civil births", "Loughbawn", "1889", "1919")
  edit_search(tab, [("Townland", "Moneen"), ("Earliest year", "1885"), ("Latest year", "1894")])
  tab
}

test "a parish becomes a registration district, and the years that it leaves are empty" {
  set_time_limit(120s)
  tab = with_loughbawn_as_a_parish()
  expect map_title(tab) == "Parishes in 1889"
  make(tab, "Loughbawn", :registration)
  expect map_title(tab) == "Registration districts in 1889"
  expect map_key(tab) == ["Ballinroe", "Castlederry", "Loughbawn"]
  expect tracks(tab, "Moneen")
    == ["Killasheen 1800–1888, +", "+, Castlederry 1864–1888, Loughbawn from 1889"]
  tab.click(role(:tab, "Splits and transfers"))
  expect tab.texts(css(".changes span"))
    .has("Loughbawn registration district is split from Castlederry, taking Ballyara and Moneen.")
}

fn expect_loughbawn_answers_as(tab: BrowserTab, kind: Kind) {
  expect answer(tab) == [
    "Killasheen baptisms: 1885–1888",
    "Castlederry civil births: 1885–1888",
    "Loughbawn civil births: 1889–1894",
  ]
  expect tab.texts(css(".books p")).last() == "Loughbawn {kind.noun}"
  expect looks(tab) == match kind {
    :parish => ["Killasheen baptisms: 1889", "Castlederry civil births: 1889–1894"]
    :registration => ["Killasheen baptisms: 1889–1894", "Castlederry civil births: 1889"]
  }

  expect checklist(tab).lines()[3]
    == "[ ] Loughbawn civil births: 1889–1894 (Loughbawn {kind.noun})"
}

test "the answer and the checklist follow a change of kind, which is one step to undo" {
  set_time_limit(120s)
  tab = with_loughbawn_as_a_parish()
  expect_loughbawn_answers_as(tab, :parish)
  make(tab, "Loughbawn", :registration)
  expect_loughbawn_answers_as(tab, :registration)
  tab.click("Undo")
  expect_loughbawn_answers_as(tab, :parish)
  tab.click("Redo")
  expect_loughbawn_answers_as(tab, :registration)
}

fn with_kilmore_as_a_registration_district() -> BrowserTab {
  tab = open_tab("/")
  delete(tab, "Derrylea in Kilbrannan, 1800–1859")
  tab.click("Select Derrylea")
  transfer(tab, "Kilmore", "1800", last: "1859", kind: :registration)

  // The form opens on the kind that the map is showing.
  tab.click("Add a register")
  fill(tab, [
    ("Title", "Kilmore baptisms"),
    (role(:field, "Registration district"), "Kilmore"),
    ("First year", "1840"),
    ("Last year", "1870"),
  ])
  tab.click("Births")
  tab.click("Save")
  tab
}

const with_kilmore: List<Text> = [
  "Kilmore baptisms: 1857–1859",
  "Glenavarra baptisms: 1862–1866",
  "Ballinroe civil births: 1864–1866",
  "Gap: 1860–1861",
]

test "a registration district becomes a parish, whose clip is dragged with the one that it meets" {
  set_time_limit(120s)
  tab = with_kilmore_as_a_registration_district()
  expect answer(tab) == with_kilmore and looks(tab) == ["Kilmore baptisms: 1860–1863"]
  make(tab, "Kilmore", :parish)
  expect answer(tab) == with_kilmore and looks(tab) == ["Kilmore baptisms: 1860"]
  tab.click(role(:tab, "Parishes"))
  expect track(tab, "Derrylea") == ["Kilmore 1800–1859", "Glenavarra from 1860"]
  carry(tab, derrylea_handle, 1862)
  tab.pointer_up()
  expect answer(tab) == ["Kilmore baptisms: 1857–1861", with_kilmore[1], with_kilmore[2]]
}

test "changing a kind and changing it back leaves the atlas as it was" {
  set_time_limit(120s)
  tab = with_kilmore_as_a_registration_district()
  (stored, before) = (tab.stored(:local, "atlas"), tracks(tab, "Derrylea"))
  make(tab, "Kilmore", :parish)
  expect tab.stored(:local, "atlas") != stored
  make(tab, "Kilmore", :registration)
  expect tab.stored(:local, "atlas") == stored and tracks(tab, "Derrylea") == before
  expect answer(tab) == with_kilmore and looks(tab) == ["Kilmore baptisms: 1860–1863"]
}

test "a district with no clips takes a new kind, name and colour in one step" {
  set_time_limit(120s)
  tab = open_tab("/")
  tab.click("Show registration district boundaries")
  tab.click("Add a register")
  entered = [
    ("Title", "Drumlane marriages"),
    ("First year", "1850"),
    ("Last year", "1870"),
    ("Where to find it", "Box 4"),
  ]
  fill(tab, entered)
  tab.type(role(:field, "Registration district"), "Drumlane")
  tab.click("Marriages")
  tab.click("Save")
  before = saved_in(tab)

  tab.click("Edit Drumlane")
  expect tab.value("Kind") == "registration" and tab.attribute("Pink", "aria-pressed") == "false"
  fill(tab, [("Kind", "A parish"), ("Name", "Drumlahan")])
  tab.click("Pink")
  tab.click("Save")
  expect map_key(tab).last() == "Drumlahan" and map_title(tab) == "Parishes in 1860"
  expect tab.attribute(css(".legend li:last-child"), "data-tint") == "7"
  tab.click("Show registration district boundaries")
  expect map_key(tab) == ["Ballinroe", "Castlederry", "Loughbawn"]

  tab.click("Drumlane marriages, 1850–1870")
  expect tab.value("Kept by") == "parish" and tab.value(role(:field, "Parish")) == "Drumlahan"
  for (label, text) in entered { expect tab.value(label) == text }
  expect ["Births", "Marriages", "Deaths"].map(label => tab.is_checked(label))
    == [false, true, false]
  tab.click("Cancel")

  tab.click("Undo")
  expect saved_in(tab) == before and map_key(tab).last() == "Drumlane"
}

fn expect_loughbawn_is_an_old_parish(tab: BrowserTab) {
  expect tracks(tab, "Glebe")
    == ["Kilbrannan 1800–1820, +, Loughbawn from 1889", "+, Ballinroe 1864–1888, +"]
  tab.click(role(:tab, "Registers"))
  expect tab.texts(css(".register .heading")).has("Loughbawn civil births births assumed")
}

test "an older atlas keeps its marks through a change of kind, a reload and a download" {
  set_time_limit(120s)
  tab = open_on_text(example_with_burials)
  delete(tab, "Edit Killasheen")
  tab.click("Show registration district boundaries")
  make(tab, "Loughbawn", :parish)
  expect_loughbawn_is_an_old_parish(tab)
  tab.reload()
  expect_loughbawn_is_an_old_parish(tab)
  other = open_download_elsewhere(tab)
  expect_loughbawn_is_an_old_parish(other)
}

test "a change of kind that's cancelled or refused changes nothing, and is no step to undo" {
  set_time_limit(120s)
  tab = with_kilmore_as_a_registration_district()
  (before, shown) = (saved_in(tab), map_title(tab))
  tab.click("Edit Kilmore")
  tab.type("Kind", "A parish")
  tab.click("Cancel")
  expect saved_in(tab) == before and map_title(tab) == shown

  tab.click("Edit Kilmore")
  expect tab.value("Kind") == "registration"
  tab.type("Kind", "A parish")
  for (name, reason) in [
    ("", "Enter its name."),
    ("Kilcolm", "There's already one called Kilcolm. Add a word to tell them apart."),
  ] {
    tab.type("Name", name)
    tab.click("Save")
    expect problem(tab) == reason and tab.value("Kind") == "parish"
  }

  tab.click("Cancel")
  expect saved_in(tab) == before and map_title(tab) == shown
  tab.click("Undo")
  expect saved_in(tab).registers.size == before.registers.size - 1
}

const overlap: Str =
  "A townland is in one parish at a time, so first trim or delete the clips that overlap."

test "a change of kind that would take years from another district is refused, with its new name" {
  tab = open_tab("/")
  tab.click("Show registration district boundaries")
  save_form(tab, "Edit Loughbawn", [("Kind", "A parish"), ("Name", "Loughbane")])
  expect problem(tab)
    == "{overlap} Ballyara, Glebe, Moneen and Shanvally are in Killasheen from 1889."
  tab.click("Cancel")
  expect map_key(tab) == ["Ballinroe", "Castlederry", "Loughbawn"] and tab.is_disabled("Undo")
}

test "a refusal that names many townlands leaves the form in sight" {
  set_time_limit(120s)
  var atlas = atlas_of([])
  for i in 1..=40 {
    id = atlas.add_townland("Ballynakill Upper {i}", [4 * i, 4 * i + 1, 4 * i + 2, 4 * i + 3])
    for district in [old_parish, town] { atlas.assign(id, clip(district, 1800 + i, none)) }
  }

  tab = open_on(atlas)
  tab.resize(1366, 768)
  make(tab, "District 0", :registration)
  (field, reason) = (tab.bounding_box("Kind"), tab.bounding_box(css("dialog [role=alert]")))
  save = tab.bounding_box("Save")
  expect 0.0 < field.y and field.y + field.height < reason.y and save.y + save.height < 768.0
}

test "a clip that another tab lays while the form is open is in the way too" {
  var atlas = atlas_of([clip(town, 1864, none)])
  tab = open_on(atlas)
  tab.click("Show registration district boundaries")
  tab.click("Edit District 2")
  tab.type("Kind", "A parish")
  atlas.assign(glebe, clip(old_parish, 1800, 1864))
  save_in(tab, atlas)
  tab.click("Save")
  expect problem(tab) == "{overlap} Glebe is in District 0 in 1864." and saved_in(tab) == atlas
}

test "the keys can undo a change of kind as soon as its form closes" {
  atlas = atlas_of([clip(old_parish, 1800, none)])
  tab = open_on(atlas)
  make(tab, "District 0", :registration)
  expect tab.is_focused("Edit District 0") and saved_in(tab) != atlas
  tab.press("ctrl+z")
  expect saved_in(tab) == atlas
}
