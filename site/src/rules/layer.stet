// The districts of one kind, as they stood in one year.
import ./atlas { Atlas }
import ./districts { DistrictId, Kind }
import ./events { LifeEvent }
import ./land { TownlandId }
import ./mesh { Point }
import ./outlines { Border, Outlines }

pub data Layer { district_by_townland: Map<TownlandId, DistrictId>, recorded: List<DistrictId> }

pub fn Layer.new(atlas: Atlas, kind: Kind, event: LifeEvent, year: Int) -> Layer {
  claim every id: TownlandId {
    every district: DistrictId {
      (result.district_by_townland.get(id) == district)
        == (district.kind == kind
          and atlas.townlands.get(id) is some(townland)
          and townland.history.belongs(district, year))
    }
  }

  claim every district: DistrictId {
    result.recorded.has(district) == any _, register in atlas.registers {
      register.district == district and register.records(event) and register.years.has(year)
    }
  }

  var district_by_townland = Map<TownlandId, DistrictId>()
  for id, townland in atlas.townlands {
    invariant every other: TownlandId {
      district_by_townland.get(other)
        == if not _rest.has(other) and atlas.townlands.get(other) is some(done) {
          done.history.district_in(kind, year)
        } else {
          none
        }
    }

    if townland.history.district_in(kind, year) is some(district) {
      district_by_townland[id] = district
    }
  }

  surviving = atlas.registers.values()
    .filter(register => register.records(event) and register.years.has(year))
  Layer { district_by_townland, recorded: surviving.map(register => register.district) }
}

pub fn Layer.district_of(self, townland: TownlandId?) -> DistrictId? {
  try @district_by_townland.get(try townland)
}

pub fn Layer.size_of(self, district: DistrictId) -> Int {
  @district_by_townland.count((_, other) => other == district)
}

// Whether a border between townlands is also one between districts.
pub fn Layer.is_divided_by(self, border: Border) -> Bool {
  @district_of(border.inside) != @district_of(border.outside)
}

// Whether the townland is in a district that has no surviving register of the event for the year.
pub fn Layer.is_unrecorded(self, townland: TownlandId) -> Bool {
  @district_of(townland) is some(district) and not @recorded.has(district)
}

// Generous sizes for the names on a phone's map, where they're largest. A district's is in
// capitals.
const capital_width = 18.0
const letter_width = 12.0
const line_height = 32.0

// Where to write a district's name. The borders inside it are the places that are furthest from
// its townlands' own names, so it goes on one of those, near the middle. If there's a place where
// it touches none of them, only such places are considered.
pub fn Layer.label_at(self, district: DistrictId, atlas: Atlas, map: Outlines) -> Point? {
  shapes = map.shapes.filter(shape => @district_of(shape.id) == district)
  names = shapes.map(shape => shape.label_at)
  first = try names.first()
  middle = outlines.middle_of(names)

  // How far to the side of each townland's name this one's middle has to be.
  width = F64(atlas.district(district).name.char_count()) * capital_width
  reaches = shapes.map(shape => {
    (shape.label_at, (width + F64(atlas.townland(shape.id).name.char_count()) * letter_width) / 2.0)
  })

  inner = map.borders
    .filter(border => @district_of(border.inside) == district and not @is_divided_by(border))
    .flat_map(border => border.points)
  clear = inner.filter(point => {
    reaches.all(
      ((name, reach)) => (point.x - name.x).abs() >= reach
        or (point.y - name.y).abs() >= line_height
    )
  })

  best = (if clear.is_empty() { inner } else { clear }).max_by(point => {
    room = names.map(name => outlines.room_between(point, name)).min() else 0.0
    min(room, 50.0) - point.distance_to(middle) / 3.0
  })

  best else Point { x: first.x, y: first.y - 26.0 }
}
