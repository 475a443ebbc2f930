// The tool that's in hand, and the stroke that's being drawn with it.
import widgets/toasts
import ../rules/mesh { Point }
import ./document
import ./forms

pub table Tool | label: Str | hint: Str {
  select       | "Select"   | ""
  sketch       | "Sketch"   | "Draw a loop. It fits against its neighbours, or is carved out of one."
  extend       | "Extend"   | "Start inside a townland, and draw a loop round the ground to add to it."
  erase        | "Erase"    | "Draw a loop round ground that's in no townland, such as a lake."
}

pub var tool = Tool.select
pub var stroke = List<Point>()

// Only the pointer that began a stroke can add to it, so a resting palm leaves no mark.
var pointer: Int? = none

// The keys draw as one more pointer, whose place is the nib.
const keys = -2
pub var nib = Point { x: mesh.width / 2.0, y: mesh.height / 2.0 }
pub var uses_keys = false

pub fn take_up(tool: Tool) {
  cancel()
  if tool == :select { @uses_keys = false }
  @tool = tool
}

pub fn press(id: Int, at: Point) {
  if @pointer is not none { return }
  @pointer = id
  @stroke = [at]
}

pub fn move(id: Int, to: Point) {
  if @pointer == id { @stroke.push(to) }
}

pub fn cancel() {
  @pointer = none
  @stroke = []
}

pub fn lift(id: Int) {
  if @pointer != id { return }
  drawn = copy @stroke
  cancel()
  match @tool {
    :select => {}
    :sketch => sketch(drawn)
    :extend => extend(drawn)
    :erase => forms.attempt(it => it.give_ground(mesh.plots_inside(drawn), none))
  }
}

pub fn use_keys(is_on: Bool) {
  @uses_keys = is_on
  if @pointer == keys { cancel() }
}

pub fn steer(key: KeyEvent) {
  step = if key.shift { 50.0 } else { 10.0 }
  match key.key {
    "ArrowLeft" => @nib.x = max(@nib.x - step, 0.0)
    "ArrowRight" => @nib.x = min(@nib.x + step, mesh.width)
    "ArrowUp" => @nib.y = max(@nib.y - step, 0.0)
    "ArrowDown" => @nib.y = min(@nib.y + step, mesh.height)
    "Enter" | " " if key.repeat => {}
    "Enter" | " " => if @pointer == keys { lift(keys) } else { press(keys, @nib) }
    else => return
  }

  key.prevent_default()
  move(keys, @nib)
}

fn sketch(drawn: [Point]) {
  plots = document.atlas.land.ground_for(drawn)
  document.atlas.check_new_ground(plots) catch refusal { return forms.warn(refusal) }
  forms.open(:new_townland(plots, copy drawn))
}

fn extend(drawn: [Point]) {
  if document.atlas.land.owner_at(drawn[0]) is some(owner) {
    forms.attempt(it => it.give_ground(mesh.plots_inside(drawn), owner))
  } else {
    toasts.show("Start the loop inside the townland that's to grow.", kind: :warning)
  }
}
