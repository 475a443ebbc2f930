// Districts and clips that the rules' tests share.
import ./districts { DistrictId }
import ./history { Clip, History }
import ./mesh { Point }
import ./years { Term, Year }

pub const old_parish = DistrictId { kind: :parish, number: 1 }
pub const new_parish = DistrictId { kind: :parish, number: 2 }
pub const town = DistrictId { kind: :registration, number: 3 }

pub fn clip(district: DistrictId, first: Year, last: Year?) -> Clip {
  Clip { district, years: Term(first, last) }
}

pub fn history_of(clips: [Clip]) -> History {
  var history = History()
  for next in clips { history.assign(next) }
  history
}

// Generated clips share three districts and a dozen years, so that they often run into each other.
// Some have no end.
pub type Offset = Int where 0 <= it < 12
pub type Pick = Int where 0 <= it < 3
pub data SmallClip { district: Pick, from: Offset, to: Offset? }

pub fn SmallClip.clip(self) -> Clip {
  district = [old_parish, new_parish, town][@district]
  to = @to else return clip(district, 1850 + @from, none)
  clip(district, 1850 + min(@from, to), 1850 + max(@from, to))
}

pub fn box(left: F64, top: F64, right: F64, bottom: F64) -> List<Point> {
  [(left, top), (right, top), (right, bottom), (left, bottom)].map(((x, y)) => Point { x, y })
}
