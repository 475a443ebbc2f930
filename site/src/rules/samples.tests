// Districts and clips that the rules' tests share.
import ./atlas { Atlas }
import ./districts { DistrictId, Register }
import ./events { LifeEvent, LifeEvents }
import ./history { Clip, History }
import ./land { TownlandId }
import ./mesh { Point }
import ./years { Term, Year }

pub const old_parish = DistrictId { kind: :parish, number: 1 }
pub const new_parish = DistrictId { kind: :parish, number: 2 }
pub const town = DistrictId { kind: :registration, number: 3 }

pub fn clip(district: DistrictId, first: Year, last: Year?) -> Clip {
  Clip { district, years: Term(first, last) }
}

pub fn history_of(clips: [Clip]) -> History {
  var history = History()
  for next in clips { history.assign(next) }
  history
}

pub const glebe = TownlandId(4)

// An atlas with the three districts, and with one townland that has these clips.
pub fn atlas_of(clips: [Clip]) -> Atlas {
  var atlas = Atlas()
  for i, id in [old_parish, new_parish, town] {
    expect atlas.find_or_add_district(id.kind, "District {i}") == id
  }

  expect atlas.add_townland("Glebe", [0, 1, 2, 3]) == glebe
  for next in clips { atlas.assign(glebe, next) }
  atlas
}

// Generated clips share three districts and a dozen years, so that they often run into each other.
// Some have no end.
pub type Offset = Int where 0 <= it < 12
pub type Pick = Int where 0 <= it < 3
pub data SmallClip { district: Pick, from: Offset, to: Offset? }

pub fn SmallClip.clip(self) -> Clip {
  district = [old_parish, new_parish, town][@district]
  to = @to else return clip(district, 1850 + @from, none)
  clip(district, 1850 + min(@from, to), 1850 + max(@from, to))
}

// One with no events is from an older atlas.
pub data SmallBook { cover: SmallClip, events: LifeEvents? }

pub fn SmallBook.register(self, number: Int) -> Register {
  Clip { district, years } = @cover.clip()
  Register { title: "Book {number}", district, years: years.span(), events: @events }
}

pub fn SmallBook.is_for(self, event: LifeEvent) -> Bool { (@events else [:birth]).has(event) }

pub fn box(left: F64, top: F64, right: F64, bottom: F64) -> List<Point> {
  [(left, top), (right, top), (right, bottom), (left, bottom)].map(((x, y)) => Point { x, y })
}
