// Which districts one townland has belonged to, and when.
import json { Json }
import ./districts { DistrictId, Kind }
import ./years { Span, Term, Year, latest }

// A stretch of years that a townland spent in one district.
pub data Clip { district: DistrictId, years: Term }

pub fn Clip.covers(self, kind: Kind, year: Int) -> Bool {
  @district.kind == kind and @years.has(year)
}

fn clash(a: Clip, b: Clip) -> Bool {
  a.district.kind == b.district.kind and a.years.overlaps(b.years)
}

// Other files can't write `clips`, so only the functions here have to keep them from clashing. A
// file that's opened is held to the same claim.
pub type History { pub readonly clips: List<Clip> }
  // allow(slow-guard): a townland has a handful of clips, and there are only 600 years to fill.
  claim every i in 0..@clips.size {
    every j in 0..i { not clash(@clips[i], @clips[j]) }
  }

pub History is Json

pub fn History.new() -> History { History { clips: [] } }

fn places(clips: [Clip], district: DistrictId, year: Int) -> Bool {
  clips.any(clip => clip.district == district and clip.years.has(year))
}

pub fn History.belongs(self, district: DistrictId, year: Int) -> Bool {
  claim result == any clip in @clips {
    clip.district == district and clip.years.first <= year <= (clip.years.last else latest)
  }

  places(@clips, district, year)
}

// Whether the townland was in the district at any time.
pub fn History.was_ever_in(self, district: DistrictId) -> Bool {
  @clips.any(clip => clip.district == district)
}

// A townland belongs to at most one district of each kind in any year.
pub proof fn one_district_of_each_kind(history: History, a: DistrictId, b: DistrictId, year: Int) {
  claim if history.belongs(a, year) and history.belongs(b, year) { a == b or a.kind != b.kind }
}

pub fn History.clip_at(self, kind: Kind, year: Int) -> Clip? {
  @clips.first_where(clip => clip.covers(kind, year))
}

pub fn History.district_in(self, kind: Kind, year: Int) -> DistrictId? {
  claim every district: DistrictId {
    (result == district) == (district.kind == kind and @belongs(district, year))
  }

  @clip_at(kind, year)?.district
}

// Whether the townland is in this district, or in none of the kind, from `first` to `last`.
pub fn History.stays_in(self, kind: Kind, district: DistrictId?, first: Int, last: Int) -> Bool {
  claim result == every year in first..=last { @district_in(kind, year) == district }

  for year in first..=last {
    if @district_in(kind, year) != district { return false }
  }

  true
}

// Years in one district, or in none.
pub data Stay { district: DistrictId?, years: Term }

// Whether the townland is in the district for all these years, and not the one before or after.
pub spec fn History.is_whole_stay(self, district: DistrictId, years: Span) -> Bool {
  not @belongs(district, years.first - 1)
    and not @belongs(district, years.last + 1)
    and every year in years.first..=years.last { @belongs(district, year) }
}

// Whether this is the history `was`, but for the stay's years of this kind, which are as it says.
pub spec fn History.is_after(self, was: History, kind: Kind, stay: Stay) -> Bool {
  every district: DistrictId {
    every year: Year {
      @belongs(district, year)
        == if district.kind == kind and stay.years.has(year) {
          stay.district == district
        } else {
          was.belongs(district, year)
        }
    }
  }
}

// Where the townland is from `first` until its next change of this kind, if it has one.
pub fn History.stay_from(self, kind: Kind, first: Year) -> Stay {
  spec last = result.years.span().last
  claim result.years.first == first
  claim every year in first..=last { @district_in(kind, year) == result.district }
  claim last == latest or @district_in(kind, last + 1) != result.district

  district = @district_in(kind, first)
  for year in first..latest {
    if @district_in(kind, year + 1) != district {
      return Stay { district, years: Term(first, year) }
    }
  }

  // A clip that was typed to end in the latest year of all still has that end.
  Stay { district, years: Term(first, @clip_at(kind, latest)?.years.last) }
}

// Whether a track shows this as one clip. A file may have it in pieces that meet.
pub fn History.shows(self, clip: Clip) -> Bool {
  claim if result { @is_whole_stay(clip.district, clip.years.span()) }

  // Past the latest year, only the clip itself can say whether it has an end.
  claim if clip.years.span().last < latest and @is_whole_stay(clip.district, clip.years.span()) {
    result
  }

  Clip { district, years } = clip
  stay = @stay_from(district.kind, years.first)
  prove if @is_whole_stay(district, years.span()) {
    stay.district == district and stay.years.span().last == years.span().last
  } by {
    prove @district_in(district.kind, years.span().last + 1) != district
  }

  stay == Stay { district, years } and not @belongs(district, years.first - 1)
}

// The clips of one kind, earliest first.
pub fn History.track(self, kind: Kind) -> List<Clip> {
  @clips.filter(clip => clip.district.kind == kind).sorted_by(clip => clip.years.first)
}

// What's left of a clip on each side of some years that are cut out of it.
fn Clip.without(self, cut: Term) -> List<Clip> {
  claim every district: DistrictId {
    every year: Int {
      places(result, district, year)
        == (district == @district and @years.has(year) and not cut.has(year))
    }
  }

  (own, gone) = (@years.span(), cut.span())
  var pieces = List<Clip>()
  if @years.first < cut.first {
    pieces.push(Clip { ..self, years: Term(@years.first, min(own.last, cut.first - 1)) })
  }

  if gone.last < own.last {
    pieces.push(Clip { ..self, years: Term(max(@years.first, gone.last + 1), @years.last) })
  }

  pieces
}

// Takes the townland out of every district of this kind for these years.
pub fn History.clear(edit self, kind: Kind, years: Term) {
  claim every district: DistrictId {
    every year: Int {
      is_cleared = district.kind == kind and years.has(year)
      @belongs(district, year) == (not is_cleared and (old self).belongs(district, year))
    }
  }

  claim every clip in @clips { (old self).was_ever_in(clip.district) }

  var kept = List<Clip>()
  for at, clip in @clips {
    // The pieces clash neither with each other nor with the clips that are still to come.
    invariant every i in 0..kept.size {
      every j in 0..i { not clash(kept[i], kept[j]) }
    }

    invariant every piece in kept {
      every later in at..@clips.size { not clash(piece, @clips[later]) }
    }

    // Each piece is of a district that the townland was already in.
    invariant every piece in kept { @was_ever_in(piece.district) }
    invariant every district: DistrictId {
      every year: Int {
        is_cleared = district.kind == kind and years.has(year)
        places(kept, district, year) == (not is_cleared and places(@clips[..at], district, year))
      }
    }

    if clip.district.kind == kind { kept.append(clip.without(years)) } else { kept.push(clip) }
  }

  @clips = kept
}

// Puts the townland in the clip's district for its years. Other clips of that kind give way, as
// when film is laid over film, and a clip that it meets for the same district is joined to it.
pub fn History.assign(edit self, clip: Clip) {
  claim every district: DistrictId {
    every year: Int {
      if clip.covers(district.kind, year) {
        @belongs(district, year) == (district == clip.district)
      } else {
        @belongs(district, year) == (old self).belongs(district, year)
      }
    }
  }

  claim every other in @clips {
    other.district == clip.district or (old self).was_ever_in(other.district)
  }

  var years = clip.years
  for other in @clips {
    invariant years.first <= clip.years.first and clip.years.span().last <= years.span().last
    invariant every year: Int {
      if years.has(year) { clip.years.has(year) or @belongs(clip.district, year) }
    }

    (laid, found) = (clip.years.span(), other.years.span())
    meets = found.first <= laid.last + 1 and laid.first <= found.last + 1
    if other.district == clip.district and meets { years = years.joined_with(other.years) }
  }

  @clear(clip.district.kind, years)
  prove every other in @clips { not clash(other, Clip { ..clip, years }) } by {
    // If they did clash, the townland would still be in `other` in the first year that they share.
    prove if other.years.overlaps(years) {
      @belongs(other.district, max(other.years.first, years.first))
    }
  }

  @clips.push(Clip { ..clip, years })
}

// Takes the townland out of a district for good.
pub fn History.forget(edit self, gone: DistrictId) {
  claim every district: DistrictId {
    every year: Int {
      @belongs(district, year) == (district != gone and (old self).belongs(district, year))
    }
  }

  claim every clip in @clips {
    clip.district != gone and (old self).was_ever_in(clip.district)
  }

  @clips.retain(clip => clip.district != gone)
}

// Whether the townland is in no district of this kind for as long as it's in `district`.
pub fn History.has_room(self, district: DistrictId, kind: Kind) -> Bool {
  claim result == every year: Year {
    not @belongs(district, year) or @district_in(kind, year) is none
  }

  @clips.all(own => {
    own.district != district
      or @clips.all(other => other.district.kind != kind or not other.years.overlaps(own.years))
  })
}

// Where the townland is, among districts of this kind, while it's in `district`.
pub fn History.meanwhile(self, district: DistrictId, kind: Kind) -> List<Clip> {
  var shared = History()
  for own in @clips.filter(clip => clip.district == district) {
    for other in @track(kind) {
      if other.years.shared_with(own.years) is some(years) {
        shared.assign(Clip { ..other, years })
      }
    }
  }

  shared.track(kind)
}

// Gives one district's clips to another, with their years as they are.
pub fn History.relabel(edit self, from: DistrictId, to: DistrictId) {
  require @has_room(from, to.kind)

  @clips =
    @clips.map(clip => if clip.district == from { Clip { ..clip, district: to } } else { clip })
}
