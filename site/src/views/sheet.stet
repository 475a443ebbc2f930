// The sheet that the map is drawn on, which takes the pen's strokes.
import page
import ../rules/mesh { Point }
import ../state/document
import ../state/forms
import ../state/pen
import ../state/playhead
import ../state/tracing
import ./map { Drawing, line_through }

pub view Sheet() {
  <svg
    id="sheet"
    viewBox="0 0 {mesh.width} {mesh.height}"
    width={mesh.width}
    height={mesh.height}
    role="img"
    aria-label="{playhead.kind.plural} in {playhead.year}"
  >
    <Drawing/>
    if document.townlands.is_empty() and pen.stroke.is_empty() and tracing.picture is none {
      <text class="invitation" x="50%" y="50%">"Sketch the townland where your family lived"</text>
    }
    if pen.tool != :select { <Paper/> }
    if forms.current is some(:new_townland(_, drawn)) { <Stroke points={drawn}/> }
  </svg>
}

// The sheet may be zoomed, so it's measured as it's drawn now.
fn point_of(event: PointerEvent) -> Point {
  box = page.rect("#sheet") else panic("the sheet is on the page")
  Point {
    x: (event.client_x - box.x) * mesh.width / box.width,
    y: (event.client_y - box.y) * mesh.height / box.height,
  }
}

// It lies over the map while a pen is in hand, so that a drag draws and doesn't pan.
view Paper() {
  if tracing.picture is some(file) {
    <foreignObject width={mesh.width} height={mesh.height}>
      <img class="tracing" file={file} alt="" on.error={tracing.reject()}/>
    </foreignObject>
  }
  <rect
    class="paper"
    width={mesh.width}
    height={mesh.height}
    on.pointerdown={
      if event.button != 0 { return }
      event.stop_propagation()
      pen.press(event.id, point_of(event))
    }
    on.pointermove={pen.move(event.id, point_of(event))}
    on.pointerup={pen.lift(event.id)}
    on.pointercancel={pen.cancel()}
  />
  if not pen.stroke.is_empty() { <Stroke points={pen.stroke}/> }
  if pen.uses_keys {
    <circle class="nib" cx={pen.nib.x} cy={pen.nib.y} r="7"/>
  }
}

view Stroke(points: [Point]) { <path class="stroke" d={line_through(points)}/> }
