import ./samples { box }

const first = TownlandId(1)
const second = TownlandId(2)

fn after_sketching(stroke: [Point]) -> Land {
  var land = Land()
  land.give(land.ground_for(box(100.0, 100.0, 300.0, 300.0)), first)
  land.give(land.ground_for(stroke), second)
  land
}

test "a sketch that strays over a neighbour stops at its border" {
  land = after_sketching(box(250.0, 100.0, 450.0, 300.0))
  expect land.owner_at(Point { x: 280.0, y: 200.0 }) == first
  expect land.owner_at(Point { x: 320.0, y: 200.0 }) == second
  expect land.owner_at(Point { x: 480.0, y: 200.0 }) is none
}

test "a sketch that's mostly over a townland is carved out of it" {
  land = after_sketching(box(200.0, 100.0, 320.0, 300.0))
  expect land.owner_at(Point { x: 180.0, y: 200.0 }) == first
  expect land.owner_at(Point { x: 220.0, y: 200.0 }) == second
}

test "going round twice, or the other way, encloses the same ground" {
  stroke = box(100.0, 100.0, 300.0, 300.0)
  expect mesh.plots_inside(stroke + stroke) == mesh.plots_inside(stroke)
  expect mesh.plots_inside(stroke.reversed()) == mesh.plots_inside(stroke)
}

test "a dot or a line encloses nothing, and a stroke may run off the sheet" {
  corners = box(-50.0, -50.0, 2000.0, 2000.0)
  for size in 0..=2 { expect mesh.plots_inside(corners[..size]).is_empty() }
  expect mesh.plots_inside(corners).size == mesh.plot_count
}

test "each neighbour of a plot touches it, and has it as a neighbour" (index: PlotIndex) {
  plot = mesh.plot_at(index)
  for side in 0..6 {
    expect plot.neighbour(side).neighbour(side + 3) == plot
    expect 9.9 < plot.neighbour(side).centre().distance_to(plot.centre()) < 10.4
  }
}

test "a loop that's just a third on open ground stops at its neighbour, and one with less doesn't" {
  stroke = box(100.0, 100.0, 160.0, 150.0)
  inside = mesh.plots_inside(stroke)
  third = inside.size / 3
  expect third * 3 == inside.size

  var land = Land()
  land.give(inside[third..], first)
  expect land.ground_for(stroke) == inside[..third]
  land.give([inside[0]], first)
  expect land.ground_for(stroke) == inside
}
