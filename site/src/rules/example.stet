// The atlas that a first visit opens with. The barony and its people are made up.
import ./atlas { Atlas, Search }
import ./districts { Kind, Name, Register }
import ./events { LifeEvent }
import ./history { Clip }
import ./mesh { Point }
import ./years { Span, Term, Year }

// Each plot goes to the nearest of these places. Those with no name are water.
const places: List<(Text, F64, F64)> = [
  ("Ardnagree", 215.0, 140.0), ("Lisheen", 375.0, 115.0), ("Knockroe", 530.0, 135.0),
  ("Tullybeg", 690.0, 115.0), ("Drumard", 840.0, 175.0), ("Rinnmore", 120.0, 285.0),
  ("Cloonagh", 280.0, 280.0), ("Derrylea", 445.0, 275.0), ("Gortmore", 735.0, 290.0),
  ("Carrowkeel", 885.0, 345.0), ("Faha", 250.0, 430.0), ("Glebe", 400.0, 450.0),
  ("Moneen", 550.0, 470.0), ("Ballyara", 690.0, 455.0), ("Shanvally", 835.0, 505.0),
  ("Illaun", 105.0, 535.0),
]

const waters = [
  (60.0, 110.0), (170.0, -30.0), (330.0, -50.0), (540.0, -10.0), (720.0, -50.0), (900.0, 10.0),
  (1020.0, 160.0), (1050.0, 340.0), (1000.0, 540.0), (860.0, 680.0), (680.0, 630.0), (500.0, 680.0),
  (340.0, 620.0), (225.0, 570.0), (100.0, 425.0), (165.0, 470.0), (-40.0, 290.0), (-20.0, 530.0),
  (100.0, 650.0),
]

const lough = Point { x: 595.0, y: 305.0 }

pub fn atlas() -> Atlas {
  build() catch _ { panic("the example breaks one of the atlas's rules") }
}

fn build() -> Atlas {
  var made = Atlas()
  add_townlands(edit made)
  add_parishes(edit made)
  add_registration_districts(edit made)
  for (name, event, place, years) in [
    ("Bridget Moran", LifeEvent.birth, "Derrylea", Span(1857, 1866)),
    ("Patrick Gallagher", LifeEvent.birth, "Faha", Span(1835, 1844)),
    ("Bridget Moran", LifeEvent.marriage, "Derrylea", Span(1878, 1887)),
  ] {
    _ = made.add_search(Search { name, townland: made.townland_named(place), years, event })
  }

  made
}

fn add_townlands(edit made: Atlas) {
  owners = List.filled_by(mesh.plot_count, index => place_at(mesh.plot_at(index).centre()))
  for number, (name, _, _) in places {
    var plots = List<mesh.PlotIndex>()
    for index, owner in owners {
      if owner == number { plots.push(index) }
    }

    _ = made.add_townland(name, plots)
  }
}

fn place_at(point: Point) -> Int? {
  // Bending the sheet first keeps the borders from being straight.
  bent = Point {
    x: point.x + 13.0 * (point.y / 37.0 + point.x / 90.0).sin() + 5.0 * (point.y / 13.0).sin(),
    y: point.y + 12.0 * (point.x / 43.0 - point.y / 80.0).sin() + 5.0 * (point.x / 15.0).cos(),
  }

  distances = places.map(((_, x, y)) => bent.distance_to(Point { x, y }))
  nearest = try distances.min()
  is_sea = waters.any(((x, y)) => bent.distance_to(Point { x, y }) < nearest)
  if is_sea or bent.distance_to(lough) < 52.0 { none } else { try distances.find(nearest) }
}

fn add_parishes(edit made: Atlas) {
  for (year, parish, townlands) in [
    (1800, "Kilbrannan", "Ardnagree Lisheen Knockroe Rinnmore Cloonagh Derrylea Faha Glebe Illaun"),
    (1800, "Templemoyle", "Tullybeg Drumard Gortmore Carrowkeel"),
    (1800, "Killasheen", "Moneen Ballyara Shanvally"),
    (1821, "Killasheen", "Glebe"),
    (1838, "Kilcolm", "Rinnmore Faha Illaun"),
    (1860, "Glenavarra", "Lisheen Knockroe Derrylea"),
    (1878, "Glenavarra", "Tullybeg"),
    (1902, "Kilcolm", "Ardnagree Cloonagh"),
  ] {
    move(edit made, :parish, parish, year, townlands)
  }

  for (parish, title, years, note) in [
    ("Kilbrannan", "Kilbrannan baptisms, vol. 1", Span(1812, 1846), "Microfilm 4211/01"),
    ("Kilbrannan", "Kilbrannan baptisms, vol. 2", Span(1849, 1901), "Microfilm 4211/02"),
    ("Templemoyle", "Templemoyle baptisms", Span(1825, 1919), "Microfilm 4230/01"),
    ("Killasheen", "Killasheen baptisms", Span(1833, 1910), "In Latin, and faded"),
    ("Kilcolm", "Kilcolm baptisms", Span(1841, 1919), "Microfilm 4218/03"),
    ("Glenavarra", "Glenavarra baptisms", Span(1862, 1919), "Kept at the parochial house"),
  ] {
    district = made.find_or_add_district(:parish, parish)
    made.add_register(Register { title, district, years, note, events: [:birth] })
  }

  made.add_register(Register {
    title: "Kilbrannan marriages",
    district: made.find_or_add_district(:parish, "Kilbrannan"),
    years: Span(1830, 1880),
    events: [:marriage],
  })

  made.add_register(Register {
    title: "Glenavarra marriages and burials",
    district: made.find_or_add_district(:parish, "Glenavarra"),
    years: Span(1882, 1919),
    events: [:marriage, :death],
  })
}

// Ireland began to register births in 1864.
fn add_registration_districts(edit made: Atlas) {
  for (year, name, townlands) in [
    (1864, "Ballinroe", "Ardnagree Lisheen Rinnmore Cloonagh Derrylea Faha Glebe Illaun"),
    (
      1864,
      "Castlederry",
      "Knockroe Tullybeg Drumard Gortmore Carrowkeel Moneen Ballyara Shanvally",
    ),
    (1872, "Castlederry", "Derrylea"),
    (1889, "Loughbawn", "Glebe Moneen Ballyara Shanvally"),
  ] {
    move(edit made, :registration, name, year, townlands)
  }

  for (name, first) in [("Ballinroe", 1864), ("Castlederry", 1864), ("Loughbawn", 1889)] {
    made.add_register(Register {
      title: "{name} civil births",
      district: made.find_or_add_district(:registration, name),
      years: Span(first, 1919),
      note: "General Register Office",
      events: [:birth],
    })
  }
}

fn move(edit made: Atlas, kind: Kind, name: Name, year: Year, townlands: Str) {
  clip = Clip { district: made.find_or_add_district(kind, name), years: Term(year, none) }
  for townland in townlands.words() {
    made.assign(made.townland_named(townland) else panic("{townland} isn't on the map"), clip)
  }
}
