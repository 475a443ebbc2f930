// The sheet is tiled with small six-sided plots, which are never shown. A townland is a set of
// plots, so however roughly two neighbours are sketched, they share exactly one border.

pub const width = 1000.0
pub const height = 630.0

const columns = 99
const rows = 69
const column_step = 10.0
const row_step = 9.0

pub const plot_count = columns * rows

pub data Point { x: F64, y: F64 }

pub fn Point.distance_to(self, other: Point) -> F64 {
  (across, down) = (@x - other.x, @y - other.y)
  (across * across + down * down).sqrt()
}

// Odd rows are shifted half a plot to the right. A plot may lie beyond the sheet's edge.
pub data Plot { column: Int, row: Int }

// A plot's place in the list of those on the sheet.
pub type PlotIndex = Int where 0 <= it < plot_count

pub fn plot_at(index: PlotIndex) -> Plot { Plot { column: index % columns, row: index / columns } }

pub fn Plot.index(self) -> PlotIndex? {
  if 0 <= @column < columns and 0 <= @row < rows { @row * columns + @column } else { none }
}

pub fn Plot.centre(self) -> Point {
  shift = if @row.floor_mod(2) == 1 { 1.25 } else { 0.75 }
  Point { x: (F64(@column) + shift) * column_step, y: F64(@row + 1) * row_step }
}

// The sides are counted clockwise from the east, and the count wraps round.
pub fn Plot.neighbour(self, side: Int) -> Plot {
  (across, down) = match side.floor_mod(6) {
    0 => (1, 0)
    1 => (0, 1)
    2 => (-1, 1)
    3 => (-1, 0)
    4 => (-1, -1)
    else => (0, -1)
  }

  shift = if down == 0 { 0 } else { @row.floor_mod(2) }
  Plot { column: @column + across + shift, row: @row + down }
}

pub fn plots_where(passes: fn(Point) -> Bool) -> List<PlotIndex> {
  var found = List<PlotIndex>()
  for index in 0..plot_count {
    if passes(plot_at(index).centre()) { found.push(index) }
  }

  found
}

pub fn plot_nearest(point: Point) -> PlotIndex? {
  near = plots_where(centre => centre.distance_to(point) < column_step)
  near.min_by(index => plot_at(index).centre().distance_to(point))
}

// The plots inside a stroke of the pen, which is closed by a straight line back to its start.
pub fn plots_inside(stroke: [Point]) -> List<PlotIndex> {
  plots_where(centre => turns_around(stroke, centre) != 0)
}

// Counting turns, and not crossings, means that going round twice doesn't make a hole.
fn turns_around(stroke: [Point], point: Point) -> Int {
  var turns = 0
  for i, from in stroke {
    to = stroke[(i + 1) % stroke.size]
    if (from.y <= point.y) == (to.y <= point.y) { continue }
    crossing = from.x + (to.x - from.x) * (point.y - from.y) / (to.y - from.y)
    if crossing > point.x {
      turns += if to.y > from.y { 1 } else { -1 }
    }
  }

  turns
}
