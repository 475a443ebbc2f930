// Grips that are dragged along a track, or moved a year at a time with the arrow keys.
import page
import extra/panes/divider { Divider }
import ../rules/years { Span, Year }
import ../state/document
import ./bar { offset }
import ./press { Input, Press }

// The year that a handle was grabbed at, and the one that it has been dragged to, if any.
data Carry { from: Int, to: Int? = none }

// It sits at the start of `year`. One that `ends` something is known by the year before.
// One that `is_open` stands for no year until it's moved. Handles can cover a short block
// completely, so a click that isn't a drag goes to `on.tap`, with the year that's under it.
pub view Handle(
  label: Str,
  year: Int,
  least: Int,
  most: Int,
  ends: Bool,
  is_open: Bool = false,
  on.drag: Int,
  on.drop: Int,
  on.tap: Year,
  ...div,
) {
  var press = Press.over(:click)
  var carry = Carry { from: year }
  var pixels_a_year = 1.0

  // Undo, or another tab, has moved it since the drag began.
  live is_overtaken = year != @carry.from
  live at = if @is_overtaken { year } else { @carry.to else year }
  live shift = if ends { 1 } else { 0 }
  live reading = if is_open and @at == year { "no end" } else { "{@at - @shift}" }

  fn measure() {
    lanes = page.rect("#lanes") else return
    @pixels_a_year = lanes.width / F64(document.period.size())
  }

  fn hear(input: Input) {
    @press = @press.after(input)
    match (@press, input) {
      (:dragging(pixels), _) => carry_by(pixels)
      // Only a drag moves it, so a second finger that takes over from one puts it back.
      (_, :pull(_)) => carry_by(0)
      (_, :grab) => pick_up()
      (_, :release) => put_down()
      else => {}
    }
  }

  fn pick_up() {
    measure()
    @carry.from = year
  }

  fn carry_by(pixels: Int) {
    to = (F64(year) + F64(pixels) / @pixels_a_year).round().to_int_clamped(least, most)
    if to == @at or @is_overtaken { return }
    @carry.to = to
    on.drag(to)
  }

  fn put_down() {
    if @carry.to.take() is some(to) and not @is_overtaken { on.drop(to) }
  }

  fn click(event: PointerEvent) {
    if not @press.is_click() { return }
    lanes = page.rect("#lanes") else return
    Span { first, last } = document.period
    on.tap(
      (F64(first) + (event.client_x - lanes.x) / @pixels_a_year).floor().to_int_clamped(first, last)
    )
  }

  // The keyboard reaches the block itself.
  <div
    role="presentation"
    class="handle"
    class.held={@carry.to is not none}
    data-year={@reading}
    style.left="{offset(@at, document.period)}%"
    on.click={click(event)}
    ...
  >
    <Divider
      label={label}
      size={@at - @shift}
      aria-valuetext={@reading}
      least={least - @shift}
      most={most - @shift}
      step={@pixels_a_year.round().to_int_clamped(1, 100)}
      on.focus={measure()}
      on.grab={hear(:grab)}
      on.move={hear(:pull(value))}
      on.release={hear(:release)}
      on.pointerdown={hear(:pointer_down(event))}
      on.pointermove={hear(:pointer_move(event))}
      // A browser may wait for more pixels before it decides, and then scroll a drag, or take a
      // short one for a tap.
      on.touchmove={if @press.is_drag() { event.prevent_default() }}
      on.touchend={if not @press.is_click() { event.prevent_default() }}
    />
  </div>
}

// A handle for each end of a span.
pub view SpanHandles(name: Str, years: Span, on.drag: Span, on.drop: Span, on.tap) {
  <Handle
    label="First year of {name}"
    year={years.first}
    least={document.period.first}
    most={years.last}
    ends={false}
    on.drag={on.drag(years.trimmed(:first, value))}
    on.drop={on.drop(years.trimmed(:first, value))}
    on.tap={on.tap()}
  />
  <Handle
    label="Last year of {name}"
    year={years.last + 1}
    least={years.first + 1}
    most={document.period.last + 1}
    ends={true}
    on.drag={on.drag(years.trimmed(:last, value - 1))}
    on.drop={on.drop(years.trimmed(:last, value - 1))}
    on.tap={on.tap()}
  />
}
