// Steps and readings that the page's tests share.
import json
import test_tabs { BrowserTab, css, open_blank_tab, open_tab, role }
import ../rules/atlas { Atlas }
import ../rules/districts { Kind }

pub fn text_of(atlas: Atlas) -> Text { json.encode(atlas.contents()) }

// A page that's open hears this as another tab's save.
pub fn save_in(tab: BrowserTab, atlas: Atlas) { tab.store(:local, "atlas", text_of(atlas)) }

pub fn saved_in(tab: BrowserTab) -> Atlas {
  Atlas.from_file(tab.stored(:local, "atlas") else panic("nothing has been saved"))
}

pub type Source = save | file

// Opens the page with this text as the browser's save, or opens the example and then this file.
pub fn open_on_text(text: Str, source: Source = :save, browser: Str = "tab") -> BrowserTab {
  tab = open_blank_tab(browser: browser)
  if source == :save { tab.store(:local, "atlas", text) }
  tab.visit("/")
  if source == :file { open_file(tab, text) }
  tab
}

pub fn open_on(atlas: Atlas) -> BrowserTab { open_on_text(text_of(atlas)) }

// Opens what this tab downloads, in a browser that has saved nothing.
pub fn open_download_elsewhere(tab: BrowserTab) -> BrowserTab {
  open_on_text(downloaded(tab), source: :file, browser: "other")
}

// The example as it was saved before registers said what they record, with "Glenavarra burials"
// added for 1860–1900.
pub const example_with_burials: Str = embed "example_with_burials.json"

// Each book's title and the years to read in it.
fn books_in(tab: BrowserTab, list: Str) -> List<Text> {
  years = tab.texts(css("{list} button"))
  var lines = List<Text>()
  for i, title in tab.texts(css("{list} h3")) { lines.push("{title}: {years[i]}") }
  lines
}

// The numbered books, and then each gap.
pub fn answer(tab: BrowserTab) -> List<Text> {
  books_in(tab, ".books") + tab.texts(css(".gaps h3"))
}

pub fn looks(tab: BrowserTab) -> List<Text> { books_in(tab, ".looks") }

pub fn others(tab: BrowserTab) -> List<Text> { books_in(tab, ".others") }

pub fn struck_out(tab: BrowserTab) -> List<Text> { tab.texts(css(".misses s")) }

pub fn checklist(tab: BrowserTab) -> Text {
  tab.click("Copy as a checklist")
  tab.copied() else panic("nothing was copied")
}

pub const bridget: List<Text> = [
  "Kilbrannan baptisms, vol. 2: 1857–1859",
  "Glenavarra baptisms: 1862–1866",
  "Ballinroe civil births: 1864–1866",
  "Gap: 1860–1861",
]

pub fn fill(tab: BrowserTab, fields: [(Str, Str)]) {
  for (label, text) in fields { tab.type(label, text) }
}

// Clicks `opener`, fills in the form that it opens, and saves that.
pub fn save_form(tab: BrowserTab, opener: Str, fields: [(Str, Str)]) {
  tab.click(opener)
  fill(tab, fields)
  tab.click("Save")
}

// Edits the chosen search, which has to be for a birth.
pub fn edit_search(tab: BrowserTab, fields: [(Str, Str)]) {
  save_form(tab, "Edit this birth", fields)
}

pub fn look_for(tab: BrowserTab, name: Str, townland: Str, first: Str, last: Str) {
  save_form(tab, "Look for someone", [
    ("Name", name),
    ("Townland", townland),
    ("Earliest year", first),
    ("Latest year", last),
  ])
}

// Types a district's name, after choosing its kind in the field `kind_label`. With no kind, that
// field is left as the form opened it, which has to be on parishes.
fn name_district(tab: BrowserTab, kind_label: Str, kind: Kind?, name: Str) {
  if kind is some(chosen) { tab.type(kind_label, "A {chosen.noun}") }
  tab.type(role(:field, (kind else Kind.parish).title), name)
}

// `ticks` has the label of each box to tick, such as "Births Deaths".
pub fn add_register(
  tab: BrowserTab,
  title: Str,
  district: Str,
  first: Str,
  last: Str,
  kind: Kind? = none,
  ticks: Str = "Births",
) {
  tab.click("Add a register")
  tab.type("Title", title)
  name_district(tab, "Kept by", kind, district)
  fill(tab, [("First year", first), ("Last year", last)])
  for label in ticks.words() { tab.click(label) }
  tab.click("Save")
}

// Transfers the selected townlands.
pub fn transfer(tab: BrowserTab, to: Str, first: Str, last: Str? = none, kind: Kind? = none) {
  tab.click("Split or transfer")
  finish_transfer(tab, to, first, last: last, kind: kind)
}

// Transfers the townlands in a form that's open.
pub fn finish_transfer(
  tab: BrowserTab,
  to: Str,
  first: Str,
  last: Str? = none,
  kind: Kind? = none,
) {
  name_district(tab, "They move to", kind, to)
  tab.type("First year", first)
  if last is some(year) { tab.type("Last year, if known", year) }
  tab.click("Transfer")
}

pub fn problem(tab: BrowserTab) -> Text { tab.texts(css("dialog [role=alert]")).join("") }

// What a townland's track shows, where "+" stands for years in no district.
pub fn track(tab: BrowserTab, townland: Str) -> List<Text> {
  tab.texts(css(".track[data-townland={townland}] .block"))
}

// The example's handle between Derrylea's two parishes.
pub const derrylea_handle = "Derrylea enters Glenavarra"

// Moves the pointer to where a year begins, at the height of `target`. The period is 120 years.
pub fn point_at_year(tab: BrowserTab, target: Str, year: F64) {
  (lanes, box) = (tab.bounding_box(css("#lanes")), tab.bounding_box(target))
  tab.point_at(target, lanes.x + (year - 1800.0) * lanes.width / 120.0 - box.x, box.height / 2.0)
}

// Clicks whatever is on top at the middle of `target`, as a person would.
pub fn click_middle_of(tab: BrowserTab, target: Str) {
  (app, box) = (tab.bounding_box(css(".app")), tab.bounding_box(target))
  tab.point_at(css(".app"), box.x + box.width / 2.0 - app.x, box.y + box.height / 2.0 - app.y)
  tab.pointer_down()
  tab.pointer_up()
}

// Presses a handle and carries it to the start of a year, without letting go.
pub fn carry(tab: BrowserTab, handle: Str, year: Int) {
  tab.hover(handle)
  tab.pointer_down()
  point_at_year(tab, handle, F64(year))
}

// Draws three sides of a box on the sheet, without lifting the pen.
pub fn draw(tab: BrowserTab, left: F64, top: F64, right: F64, bottom: F64) {
  tab.point_at(css("#sheet"), left, top)
  tab.pointer_down()
  for (x, y) in [(right, top), (right, bottom), (left, bottom)] {
    tab.point_at(css("#sheet"), x, y)
  }
}

pub fn ground(townland: Str) -> Text { css(".ground[data-townland={townland}]") }

// The townlands that are hatched on the map, in the order of their names.
pub fn hatched(tab: BrowserTab) -> List<Text> {
  tab.texts(css(".townland-name"))
    .filter(name => tab.count(css(".unrecorded[data-townland={name}]")) == 1)
    .sorted()
}

pub fn start_blank(tab: BrowserTab) {
  tab.click("New")
  tab.click("Blank atlas")
}

// Opens a blank atlas, and gives it one townland, which is left selected.
pub fn open_with_cloon() -> BrowserTab {
  tab = open_tab("/")
  start_blank(tab)
  draw(tab, 300.0, 200.0, 600.0, 400.0)
  tab.pointer_up()
  tab.type("Name", "Cloon")
  tab.click("Add")
  tab
}

pub fn open_file(tab: BrowserTab, text: Str) {
  tab.add_file("mine.json", "application/json", text.bytes)
  tab.type(css("header input[type=file]"), "mine.json")
}

pub fn downloaded(tab: BrowserTab) -> Text {
  tab.click("Download")
  tab.downloads()[0].text()
}
