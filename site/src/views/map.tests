import test_tabs { BrowserTab, css, BoundingBox, open_tab }
import ./steps { add_register, edit_search, hatched }

with test_tabs

fn tint_of(tab: BrowserTab, townland: Str) -> Text? {
  tab.attribute(css(".ground[data-townland={townland}]"), "data-tint")
}

test "the map redraws in the year of a split, and not before" {
  tab = open_tab("/")
  tab.type("Year", "1859")
  expect tint_of(tab, "Derrylea") == tint_of(tab, "Cloonagh")
  expect tab.texts(css(".legend li")) == [
    "Kilbrannan 5 townlands",
    "Templemoyle 4 townlands",
    "Killasheen 4 townlands",
    "Kilcolm 3 townlands",
    "Glenavarra –",
  ]
  expect tab.count(css(".district-name")) == 4
  before = tab.count(css(".boundary.inked"))

  // Lisheen and Derrylea part from Ardnagree and Cloonagh, along three borders.
  tab.type("Year", "1860")
  expect tint_of(tab, "Derrylea") != tint_of(tab, "Cloonagh")
  expect tint_of(tab, "Derrylea") == tint_of(tab, "Lisheen")
  expect tab.count(css(".district-name")) == 5
  expect tab.count(css(".boundary.inked")) == before + 3
}

test "a district is hatched until its register begins" {
  tab = open_tab("/")
  tab.type("Year", "1861")
  expect tab.count(css(".unrecorded")) == 3
  expect tab.count(css(".unrecorded[data-townland=Derrylea]")) == 1
  tab.type("Year", "1862")
  expect tab.count(css(".unrecorded")) == 0
}

test "there are no registration districts before 1864" {
  tab = open_tab("/")
  tab.click("Show registration district boundaries")
  tab.type("Year", "1863")
  expect tab.is_visible("No townland is in a registration district in 1863.")
  expect tab.count(css(".boundary.inked")) == 0 and tint_of(tab, "Faha") is none
  tab.type("Year", "1864")
  expect tab.texts(css(".legend li"))
    == ["Ballinroe 8 townlands", "Castlederry 8 townlands", "Loughbawn –"]
}

fn inked(tab: BrowserTab, within: Str) -> Int { tab.count(css("{within} .inked")) }

test "a townland's band of colour runs along just the sides that are boundaries" {
  tab = open_tab("/")
  derrylea = ".ground[data-townland=Derrylea]"

  // At first it faces the lough, and Glebe and Moneen in Killasheen. Then Cloonagh is foreign too.
  tab.type("Year", "1859")
  expect inked(tab, derrylea) == 3
  tab.type("Year", "1860")
  expect inked(tab, derrylea) == 4
}

test "the cottage and the glow are on the family's townland" {
  tab = open_tab("/")
  tab.type("Looking for", "Patrick Gallagher, birth")
  expect tab.attribute(css(".selected"), "d")
    == tab.attribute(css("[data-townland=Faha] .wash"), "d")
  expect tab.bounding_box(css(".cottage"))
    .overlaps(tab.bounding_box(css(".ground[data-townland=Faha]")))
}

// The key's line about hatching, and what the townland's panel says of registers.
fn said_of_registers(tab: BrowserTab) -> List<Text> {
  tab.texts(css(".key, .counted, .inspector dd"))
}

test "the hatching, the key and the panel count only registers of the search's event" {
  tab = open_tab("/")
  add_register(tab, "Burials", "Glenavarra", "1860", "1900", ticks: "Deaths")
  expect hatched(tab) == ["Derrylea", "Knockroe", "Lisheen"]
  expect said_of_registers(tab)
    == ["No register of births survives for this year", "Registers of births", "None survives"]

  edit_search(tab, [("Event", "Death")])
  expect hatched(tab).size == 13 and not hatched(tab).has("Derrylea")
  expect said_of_registers(tab)
    == ["No register of deaths survives for this year", "Registers of deaths", "Burials"]
}

test "with no search, the map counts registers of births" {
  tab = open_tab("/")
  add_register(tab, "Strays", "Glenavarra", "1860", "1900", ticks: "Marriages Deaths")
  for _ in 0..tab.count(css(".person option")) {
    tab.click(css(".question button"))
    tab.click("Delete")
  }

  expect hatched(tab) == ["Derrylea", "Knockroe", "Lisheen"]
  expect said_of_registers(tab) == ["No register of births survives for this year"]
}

// The pairs of names on the map that are less than a pixel apart.
fn touching(tab: BrowserTab) -> List<Text> {
  (names, boxes) = (tab.texts(css("#sheet text")), tab.bounding_boxes(css("#sheet text")))
  expect names.size > 16 and boxes.size == names.size
  var pairs = List<Text>()
  for i, box in boxes {
    padded = BoundingBox {
      x: box.x - 1.0,
      y: box.y - 1.0,
      width: box.width + 2.0,
      height: box.height + 2.0,
    }

    for j in 0..i {
      if padded.overlaps(boxes[j]) { pairs.push("{names[i]} and {names[j]}") }
    }
  }

  pairs
}

test "the example's names are apart in every year, on a phone and on a laptop" {
  set_time_limit(120s)
  (width, height) = each((360, 740), (390, 800), (1280, 800))
  tab = open_tab("/")
  tab.set_reduced_motion(true)
  tab.resize(width, height)
  var found = List<Text>()
  for (kind, years) in [
    ("parish", "1800 1821 1838 1860 1878 1902"),
    ("registration district", "1864 1872 1889"),
  ] {
    tab.click("Show {kind} boundaries")
    for year in years.words() {
      tab.type("Year", year)
      found += touching(tab).map(pair => "{pair} in {year}")
    }
  }

  expect found == []
}
