// Which townland each plot of the sheet lies in.
import json { Json }
import ./mesh { Plot, PlotIndex, Point }

pub type TownlandId = distinct Int

// A plot has one owner or none, so townlands can't overlap.
pub type Land { pub readonly owners: List<TownlandId?> } where owners.size == mesh.plot_count

pub Land is Json

pub fn Land.new() -> Land { Land { owners: List.filled_by(mesh.plot_count, _ => none) } }

pub fn Land.owner_of(self, plot: Plot) -> TownlandId? { @owners[try plot.index()] }

pub fn Land.owner_at(self, point: Point) -> TownlandId? { @owners[try mesh.plot_nearest(point)] }

pub fn Land.has(self, id: TownlandId) -> Bool { @owners.has(id) }

pub fn Land.give(edit self, plots: [PlotIndex], owner: TownlandId?) {
  claim every index: PlotIndex {
    @owners[index] == if plots.has(index) { owner } else { old @owners[index] }
  }

  for index in plots { @owners[index] = owner }
}

pub fn Land.vacate(edit self, id: TownlandId) {
  claim every index: PlotIndex {
    @owners[index] == if old @owners[index] == id { none } else { old @owners[index] }
  }

  for index in 0..mesh.plot_count {
    if @owners[index] == id { @owners[index] = none }
  }
}

// The ground that a new townland gets from a stroke. A stroke that's mostly on open ground only
// strayed over its neighbours, so they keep theirs. Any other is meant to be carved out of them.
pub fn Land.ground_for(self, stroke: [Point]) -> List<PlotIndex> {
  inside = mesh.plots_inside(stroke)
  open = inside.filter(index => @owners[index] is none)
  if open.size * 3 >= inside.size { open } else { inside }
}
