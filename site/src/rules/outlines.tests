import ./samples { box }

fn land_of(strokes: [List<Point>]) -> Land {
  var land = Land()
  for i, stroke in strokes { land.give(mesh.plots_inside(stroke), TownlandId(i)) }
  land
}

fn sides(outlines: Outlines) -> List<(Int, Int)> {
  outlines.borders
    .map(border => (Int(border.inside), border.outside.map(id => Int(id)) else -1))
    .sorted()
}

expect trace(Land()) == Outlines { shapes: [], borders: [] }

test "two neighbours share one border, and each has a coast" {
  outlines = trace(land_of([box(100.0, 100.0, 300.0, 300.0), box(300.0, 100.0, 500.0, 300.0)]))
  expect sides(outlines) == [(0, -1), (0, 1), (1, -1)]
  shared =
    outlines.borders.first_where(border => border.outside is not none) else panic("it's listed")
  expect shared.points.all(point => 290.0 < point.x < 310.0)
}

test "a townland round another has two rings, and its name stays on its own ground" {
  land = land_of([box(100.0, 100.0, 500.0, 500.0), box(200.0, 200.0, 400.0, 400.0)])
  outlines = trace(land)
  expect outlines.shapes.map(shape => shape.rings.size) == [2, 1]
  expect outlines.shapes.all(shape => land.owner_at(shape.label_at) == shape.id)
}

type Tenth = Int where 0 <= it < 10

test "a border lies exactly on the rings of both its townlands" (corners: [(Tenth, Tenth); 5]) {
  outlines = trace(land_of(corners.map(((x, y)) => {
    (left, top) = (F64(x) * 7.0 - 10.0, F64(y) * 7.0 - 10.0)
    box(left, top, left + 40.0, top + 40.0)
  })))

  for border in outlines.borders {
    for shape in outlines.shapes.filter(it => it.id == border.inside or it.id == border.outside) {
      expect shape.rings.any(ring => border.points.all(point => ring.has(point)))
    }
  }
}
