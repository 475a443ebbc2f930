// Grips that are dragged along a track, or moved a year at a time with the arrow keys.
import page
import extra/panes/divider { Divider }
import ../rules/years { Span, Year }
import ../state/document
import ./bar { offset }

type Gesture = click | scroll | drag

// What a press comes to, when the pointer has got this far from where it went down.
fn gesture_between(start: PointerEvent, now: PointerEvent) -> Gesture {
  (right, down) = (now.client_x - start.client_x, now.client_y - start.client_y)

  // A pen scrolls a screen as a finger does.
  is_finger = start.touch or start.pen
  most_pixels_in_a_click = if is_finger { 8.0 } else { 4.0 }

  // A browser's positions can be out by a tiny fraction of a pixel.
  if right.hypot(down) < most_pixels_in_a_click + 0.001 { return :click }
  if is_finger and down.abs() > right.abs() { :scroll } else { :drag }
}

// It sits at the start of `year`. One that `ends` something is known by the year before.
// One that `is_open` stands for no year until it's moved. Handles can cover a short block
// completely, so a click that isn't a drag goes to `on.tap`, with the year that's under it.
pub view Handle(
  label: Str,
  year: Int,
  least: Int,
  most: Int,
  ends: Bool,
  is_open: Bool = false,
  on.drag: Int,
  on.drop: Int,
  on.tap: Year,
  ...div,
) {
  var grabbed_at = year
  var held_at: Int? = none
  var pixels_a_year = 1.0

  // A press is a click until it goes too far, and then a scroll or a drag for good. A key's move is
  // a drag from the start.
  var gesture = Gesture.click
  var pressed = PointerEvent {}

  // How far the divider has gone, while it's held.
  var pulled: Int? = none

  // Undo, or another tab, has moved it since the drag began.
  live is_overtaken = year != @grabbed_at
  live at = if @is_overtaken { year } else { @held_at else year }
  live shift = if ends { 1 } else { 0 }
  live reading = if is_open and @at == year { "no end" } else { "{@at - @shift}" }

  fn measure() {
    lanes = page.rect("#lanes") else return
    @pixels_a_year = lanes.width / F64(document.period.size())
  }

  fn grab() {
    measure()
    @grabbed_at = year
    @gesture = :drag
  }

  // The divider hears each event first, so this comes after `grab`, and `follow` after `move`.
  fn press(event: PointerEvent) {
    @pressed = event
    @gesture = :click
  }

  fn follow(event: PointerEvent) {
    pixels = @pulled else return
    if @gesture != :click or event.id != @pressed.id { return }
    @gesture = gesture_between(@pressed, event)
    move(pixels)
  }

  fn move(pixels: Int) {
    @pulled = pixels
    years = if @gesture == :drag { F64(pixels) / @pixels_a_year } else { 0.0 }
    to = (F64(year) + years).round().to_int_clamped(least, most)
    if to == @at or @is_overtaken { return }
    @held_at = to
    on.drag(to)
  }

  fn release() {
    @pulled = none
    if @held_at.take() is some(to) and not @is_overtaken { on.drop(to) }
  }

  fn click(event: PointerEvent) {
    if @gesture != :click { return }
    lanes = page.rect("#lanes") else return
    Span { first, last } = document.period
    on.tap(
      (F64(first) + (event.client_x - lanes.x) / @pixels_a_year).floor().to_int_clamped(first, last)
    )
  }

  // The keyboard reaches the block itself.
  <div
    role="presentation"
    class="handle"
    class.held={@held_at is not none}
    data-year={@reading}
    style.left="{offset(@at, document.period)}%"
    on.click={click(event)}
    ...
  >
    <Divider
      label={label}
      size={@at - @shift}
      aria-valuetext={@reading}
      least={least - @shift}
      most={most - @shift}
      step={@pixels_a_year.round().to_int_clamped(1, 100)}
      on.focus={measure()}
      on.grab={grab()}
      on.move={move(value)}
      on.release={release()}
      on.pointerdown={press(event)}
      on.pointermove={follow(event)}
      // A browser may wait for more pixels before it decides, and then scroll a drag, or take a
      // short one for a tap.
      on.touchmove={if @gesture == :drag { event.prevent_default() }}
      on.touchend={if @gesture != :click { event.prevent_default() }}
    />
  </div>
}

// A handle for each end of a span.
pub view SpanHandles(name: Str, years: Span, on.drag: Span, on.drop: Span, on.tap) {
  <Handle
    label="First year of {name}"
    year={years.first}
    least={document.period.first}
    most={years.last}
    ends={false}
    on.drag={on.drag(years.trimmed(:first, value))}
    on.drop={on.drop(years.trimmed(:first, value))}
    on.tap={on.tap()}
  />
  <Handle
    label="Last year of {name}"
    year={years.last + 1}
    least={years.first + 1}
    most={document.period.last + 1}
    ends={true}
    on.drag={on.drag(years.trimmed(:last, value - 1))}
    on.drop={on.drop(years.trimmed(:last, value - 1))}
    on.tap={on.tap()}
  />
}
