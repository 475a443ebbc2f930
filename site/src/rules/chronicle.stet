// The splits and transfers. They aren't stored: they're read from the clips, so the two can't
// disagree.
import ./atlas { Atlas }
import ./districts { DistrictId, Kind }
import ./land { TownlandId }
import ./stretches { stretches }
import ./wording { district_title, is_or_are, townlands_listed }
import ./years { Year }

// `year` is the first in the new district.
pub data Move { year: Year, kind: Kind, from: DistrictId?, to: DistrictId? }

// The townlands that made the same move together.
pub data Change { move: Move, townlands: List<TownlandId> }

// They're in the order of their years.
pub fn changes(atlas: Atlas) -> List<Change> {
  period = atlas.period()
  var movers = Map<Move, List<TownlandId>>()
  for kind in Kind.all {
    for id, townland in atlas.townlands {
      track = stretches(townland.history, kind, period)
      for i in 1..track.size {
        move = Move {
          year: track[i].years.first,
          kind,
          from: track[i - 1].district,
          to: track[i].district,
        }

        movers.get_or_insert(move, []).push(id)
      }
    }
  }

  movers.map((move, townlands) => Change { move, townlands }).sorted_by(change => change.move.year)
}

pub fn Change.sentence(self, atlas: Atlas) -> Text {
  names = townlands_listed(atlas, @townlands)
  is_one = @townlands.size == 1
  match (@move.from, @move.to) {
    (some(from), some(to)) => @exchange(atlas, from, to)
    (none, some(to)) if @founds(atlas, to) and atlas.members(to, @move.year) == @townlands => "{district_title(atlas, to)} begins, with {@townlands.size.with_noun("townland", "townlands")}."
    (none, some(to)) =>
      "{names} {if is_one { "joins" } else { "join" }} {district_title(atlas, to)}."
    (some(from), none) =>
      "{names} {if is_one { "leaves" } else { "leave" }} {district_title(atlas, from)}."
    (none, none) => panic("two stretches in a row are never alike")
  }
}

fn Change.founds(self, atlas: Atlas, to: DistrictId) -> Bool {
  not atlas.townlands.any(
    (_, it) => it.history.clips.any(clip => clip.district == to and clip.years.first < @move.year)
  )
}

fn Change.exchange(self, atlas: Atlas, from: DistrictId, to: DistrictId) -> Text {
  (source, target) = (atlas.district(from).name, atlas.district(to).name)
  names = townlands_listed(atlas, @townlands)
  moves_whole = atlas.members(from, @move.year - 1).size == @townlands.size
    and atlas.members(from, @move.year).is_empty()
  match (moves_whole, @founds(atlas, to)) {
    (true, true) => "{district_title(atlas, from)} becomes {target}."
    (true, false) if not atlas.members(to, @move.year - 1).is_empty() =>
      "{district_title(atlas, from)} is merged into {target}."
    (false, true) => "{district_title(atlas, to)} is split from {source}, taking {names}."
    (_, false) => "{names} {is_or_are(@townlands.size)} transferred from {source} "
      + "to {district_title(atlas, to)}."
  }
}
