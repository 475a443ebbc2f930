// The districts of one kind, as they stood in one year.
import ./atlas { Atlas }
import ./districts { DistrictId, Kind }
import ./events { LifeEvent }
import ./land { TownlandId }
import ./mesh { Point }
import ./outlines { Border, Outlines }

pub data Layer { district_by_townland: Map<TownlandId, DistrictId>, recorded: List<DistrictId> }

pub fn Layer.new(atlas: Atlas, kind: Kind, event: LifeEvent, year: Int) -> Layer {
  claim every id: TownlandId {
    every district: DistrictId {
      (result.district_by_townland.get(id) == district)
        == (district.kind == kind
          and atlas.townlands.get(id) is some(townland)
          and townland.history.belongs(district, year))
    }
  }

  claim every district: DistrictId {
    result.recorded.has(district) == any _, register in atlas.registers {
      register.district == district and register.records(event) and register.years.has(year)
    }
  }

  var district_by_townland = Map<TownlandId, DistrictId>()
  for id, townland in atlas.townlands {
    invariant every other: TownlandId {
      district_by_townland.get(other)
        == if not _rest.has(other) and atlas.townlands.get(other) is some(done) {
          done.history.district_in(kind, year)
        } else {
          none
        }
    }

    if townland.history.district_in(kind, year) is some(district) {
      district_by_townland[id] = district
    }
  }

  surviving = atlas.registers.values()
    .filter(register => register.records(event) and register.years.has(year))
  Layer { district_by_townland, recorded: surviving.map(register => register.district) }
}

pub fn Layer.district_of(self, townland: TownlandId?) -> DistrictId? {
  try @district_by_townland.get(try townland)
}

pub fn Layer.size_of(self, district: DistrictId) -> Int {
  @district_by_townland.count((_, other) => other == district)
}

// Whether a border between townlands is also one between districts.
pub fn Layer.is_divided_by(self, border: Border) -> Bool {
  @district_of(border.inside) != @district_of(border.outside)
}

// Whether the townland is in a district that has no surviving register of the event for the year.
pub fn Layer.is_unrecorded(self, townland: TownlandId) -> Bool {
  @district_of(townland) is some(district) and not @recorded.has(district)
}

// Where to write a district's name. The borders inside it are the places that are furthest from
// its townlands' own names, so it goes on one of those, near the middle.
pub fn Layer.label_at(self, district: DistrictId, map: Outlines) -> Point? {
  names =
    map.shapes.filter(shape => @district_of(shape.id) == district).map(shape => shape.label_at)
  first = try names.first()
  middle = outlines.middle_of(names)

  inner = map.borders.filter(
    border => @district_of(border.inside) == district and not @is_divided_by(border)
  )
  best = inner.flat_map(border => border.points).max_by(point => {
    room = names.map(name => outlines.room_between(point, name)).min() else 0.0
    min(room, 50.0) - point.distance_to(middle) / 3.0
  })

  best else Point { x: first.x, y: first.y - 26.0 }
}
