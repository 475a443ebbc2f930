// What a press on a handle comes to: a click, a scroll or a drag.

pub type Gesture = click | scroll | drag

// `pixels` is how far the divider has been pulled since it was grabbed.
pub type Press =
  // Nothing holds it. A click or the end of a touch comes after the release, and goes by what the
  // press came to.
  | over(Gesture)
  // Something has just taken hold of it, which may be a pointer or a key.
  | grabbed
  // A pointer holds it, and hasn't gone too far for a click.
  | resting(start: PointerEvent, pixels: Int)
  | scrolling
  | dragging(pixels: Int)

// The divider reports a grab, its pulls and a release. A key sends only those. A pointer also sends
// `pointer_down` after the grab, and `pointer_move` after each pull.
pub type Input =
  | grab
  | pull(pixels: Int)
  | release
  | pointer_down(PointerEvent)
  | pointer_move(PointerEvent)

// This is every way in which a press can change.
pub fn Press.after(self, input: Input) -> Press {
  match (self, input) {
    // A second finger grabs it afresh.
    (_, :grab) => :grabbed
    // The right button grabs nothing.
    (:over(_), :pointer_down(_)) => :over(:click)
    (_, :pointer_down(start)) => :resting(start, 0)
    (:grabbed | :dragging(_), :pull(pixels)) => :dragging(pixels)
    (:resting(start, _), :pull(pixels)) => :resting(start, pixels)
    (:resting(start, pixels), :pointer_move(now)) if now.id == start.id => {
      gesture = gesture_between(start, now)
      match gesture {
        :click => self
        :scroll => :scrolling
        :drag => :dragging(pixels)
      }
    }
    (:resting(_, _), :release) => :over(:click)
    (:scrolling, :release) => :over(:scroll)
    (:grabbed | :dragging(_), :release) => :over(:drag)
    else => self
  }
}

pub fn Press.is_click(self) -> Bool { self is :resting(_, _) | :over(:click) }

pub fn Press.is_drag(self) -> Bool { self is :dragging(_) | :over(:drag) }

// What a press comes to, when the pointer has got this far from where it went down.
fn gesture_between(start: PointerEvent, now: PointerEvent) -> Gesture {
  (right, down) = (now.client_x - start.client_x, now.client_y - start.client_y)

  // A pen scrolls a screen as a finger does.
  is_finger = start.touch or start.pen
  most_pixels_in_a_click = if is_finger { 8.0 } else { 4.0 }

  // A browser's positions can be out by a tiny fraction of a pixel.
  if right.hypot(down) < most_pixels_in_a_click + 0.001 { return :click }
  if is_finger and down.abs() > right.abs() { :scroll } else { :drag }
}
