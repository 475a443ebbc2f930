// Turns the plots that each townland owns into lines that look drawn by hand.
import ./land { Land, TownlandId }
import ./mesh { Plot, Point }

// A townland's rings include those round its lakes and its detached parts.
pub data Shape { key id: TownlandId, rings: List<List<Point>>, label_at: Point }

// The line between a townland and one neighbour, or open ground, from one junction to the next.
pub data Border { inside: TownlandId, outside: TownlandId?, points: List<Point> }

pub data Outlines { shapes: List<Shape>, borders: List<Border> }

// One side of a plot.
data Edge { plot: Plot, side: Int }

// A point on a ring, and who is across the line that leads on from it.
data Corner { at: Point, outside: TownlandId?, is_junction: Bool }

pub fn trace(land: Land) -> Outlines {
  var outlines = Outlines { shapes: [], borders: [] }
  for id, plots in plots_by_owner(land) {
    var rings = List<List<Point>>()
    for ring in rings_around(land, id, plots) {
      rings.push(ring.map(corner => corner.at))

      // Both neighbours trace the border between them, and one copy is enough.
      for border in cut_at_junctions(ring, id) {
        if border.outside is some(other) and Int(other) < Int(id) { continue }
        outlines.borders.push(border)
      }
    }

    outlines.shapes.push(Shape { id, label_at: roomiest(plots, rings), rings })
  }

  outlines
}

fn plots_by_owner(land: Land) -> Map<TownlandId, List<Plot>> {
  var found = Map<TownlandId, List<Plot>>()
  for index, owner in land.owners {
    if owner is some(id) { found.get_or_insert(id, []).push(mesh.plot_at(index)) }
  }

  found
}

fn rings_around(land: Land, id: TownlandId, plots: [Plot]) -> List<List<Corner>> {
  var rings = List<List<Corner>>(), walked = Set<Edge>()
  for plot in plots {
    for side in 0..6 {
      if land.owner_of(plot.neighbour(side)) == id { continue }
      var ring = List<Corner>(), edge = Edge { plot, side }
      while not walked.has(edge) {
        walked.add(edge)
        ring.push(corner_before(land, id, edge))
        edge = edge_after(land, id, edge)
      }

      if not ring.is_empty() { rings.push(smoothed(smoothed(ring))) }
    }
  }

  rings
}

// The walk goes clockwise, with the townland on its right.
fn edge_after(land: Land, id: TownlandId, edge: Edge) -> Edge {
  ahead = edge.plot.neighbour(edge.side + 1)
  if land.owner_of(ahead) == id {
    Edge { plot: ahead, side: (edge.side + 5) % 6 }
  } else {
    Edge { plot: edge.plot, side: (edge.side + 1) % 6 }
  }
}

fn corner_before(land: Land, id: TownlandId, edge: Edge) -> Corner {
  (across, behind) = (edge.plot.neighbour(edge.side), edge.plot.neighbour(edge.side - 1))
  (a, b, c) = (edge.plot.centre(), across.centre(), behind.centre())
  (outside, previous) = (land.owner_of(across), land.owner_of(behind))
  Corner {
    at: wobbled(Point { x: (a.x + b.x + c.x) / 3.0, y: (a.y + b.y + c.y) / 3.0 }),
    outside,
    is_junction: previous != id and previous != outside,
  }
}

// The nudge depends only on the place, so both sides of a border get the same one.
fn wobbled(point: Point) -> Point {
  Point {
    x: point.x + 3.0 * (point.x * 12.9898 + point.y * 78.233).sin(),
    y: point.y + 3.0 * (point.x * 39.3468 + point.y * 11.135).sin(),
  }
}

// Junctions stay put, so that the three borders at each still meet.
fn smoothed(ring: [Corner]) -> List<Corner> {
  List.filled_by(ring.size, i => {
    (before, corner, after) =
      (ring[(i + ring.size - 1) % ring.size].at, ring[i], ring[(i + 1) % ring.size].at)
    x = (before.x + after.x) / 4.0 + corner.at.x / 2.0
    y = (before.y + after.y) / 4.0 + corner.at.y / 2.0
    if corner.is_junction { corner } else { Corner { ..corner, at: Point { x, y } } }
  })
}

fn cut_at_junctions(ring: [Corner], inside: TownlandId) -> List<Border> {
  start = ring.find_where(corner => corner.is_junction) else 0
  var borders = List<Border>()
  for step in 0..ring.size {
    corner = ring[(start + step) % ring.size]
    if step == 0 or corner.is_junction {
      borders.push(Border { inside, outside: corner.outside, points: [corner.at] })
    }

    borders[borders.size - 1].points.push(ring[(start + step + 1) % ring.size].at)
  }

  borders
}

// A name is wider than it's tall, so room to each side counts for less than room above and below.
pub fn room_between(a: Point, b: Point) -> F64 {
  Point { x: a.x / 2.0, y: a.y }.distance_to(Point { x: b.x / 2.0, y: b.y })
}

pub fn middle_of(points: [Point]) -> Point {
  count = F64(points.size)
  Point { x: points.sum(point => point.x) / count, y: points.sum(point => point.y) / count }
}

// A place that's well clear of the townland's edge, and otherwise near its middle.
fn roomiest(plots: [Plot], rings: [List<Point>]) -> Point {
  rim = rings.flat_map(ring => ring)
  centres = plots.map(plot => plot.centre())
  middle = middle_of(centres)
  best = centres.max_by(centre => {
    room = rim.map(point => room_between(centre, point)).min() else 0.0
    room - centre.distance_to(middle) / 4.0
  })

  best else panic("a townland is only traced if it has a plot")
}
