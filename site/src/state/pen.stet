// The tool that's in hand, and the stroke that's being drawn with it.
import widgets/toasts
import ../rules/mesh { Point }
import ./document
import ./forms

pub table Tool | label: Str | hint: Str {
  select       | "Select"   | ""
  sketch       | "Sketch"   | "Draw a loop. It fits against its neighbours, or is carved out of one."
  extend       | "Extend"   | "Start inside a townland, and draw a loop round the ground to add to it."
  erase        | "Erase"    | "Draw a loop round ground that's in no townland, such as a lake."
}

pub var tool = Tool.select
pub var stroke = List<Point>()

// Only the pointer that began a stroke can add to it, so a resting palm leaves no mark.
var pointer: Int? = none

pub fn take_up(tool: Tool) {
  cancel()
  @tool = tool
}

pub fn press(id: Int, at: Point) {
  if @pointer is not none { return }
  @pointer = id
  @stroke = [at]
}

pub fn move(id: Int, to: Point) {
  if @pointer == id { @stroke.push(to) }
}

pub fn cancel() {
  @pointer = none
  @stroke = []
}

pub fn lift(id: Int) {
  if @pointer != id { return }
  drawn = copy @stroke
  cancel()
  match @tool {
    :select => {}
    :sketch => sketch(drawn)
    :extend => extend(drawn)
    :erase => forms.attempt(it => it.give_ground(mesh.plots_inside(drawn), none))
  }
}

fn sketch(drawn: [Point]) {
  plots = document.atlas.land.ground_for(drawn)
  document.atlas.check_new_ground(plots) catch refusal { return forms.warn(refusal) }
  forms.open(:new_townland(plots, copy drawn))
}

fn extend(drawn: [Point]) {
  if document.atlas.land.owner_at(drawn[0]) is some(owner) {
    forms.attempt(it => it.give_ground(mesh.plots_inside(drawn), owner))
  } else {
    toasts.show("Start the loop inside the townland that's to grow.", kind: :warning)
  }
}
