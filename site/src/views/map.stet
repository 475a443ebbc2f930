// The map itself. Every border is always in the drawing, and a class says whether it's a district's
// this year, so that the style sheet can ink it in and out.
import ../rules/districts { DistrictId }
import ../rules/mesh { Point }
import ../rules/outlines { Shape }
import ../state/document
import ../state/playhead
import ../state/searches
import ../state/selection

pub fn line_through(points: [Point]) -> Text {
  "M" + points.map(point => "{point.x.to_fixed(1)} {point.y.to_fixed(1)}").join("L")
}

pub fn outline_of(shape: Shape) -> Text {
  shape.rings.map(ring => line_through(ring) + "Z").join("")
}

pub view Drawing() {
  <defs>
    <pattern
      id="hatching"
      width="7"
      height="7"
      patternUnits="userSpaceOnUse"
      patternTransform="rotate(40)"
    >
      <line x1="1" y1="0" x2="1" y2="7"/>
    </pattern>
  </defs>
  <WaterLines/>
  for shape in document.map.shapes { <Ground shape={shape}/> }

  // The glow goes under the borders, so that it can't be mistaken for one or hide one.
  for shape in document.map.shapes {
    if selection.townlands.has(shape.id) { <path class="selected" d={outline_of(shape)}/> }
  }
  <Borders/>
  for shape in document.map.shapes {
    if searches.current?.townland == shape.id { <Cottage at={shape.label_at}/> }
  }
  for shape in document.map.shapes {
    if document.atlas.townlands.get(shape.id) is some(townland) {
      <text
        class="townland-name"
        class.chosen={selection.townlands.has(shape.id)}
        x={shape.label_at.x}
        y={shape.label_at.y}
      >
        {townland.name}
      </text>
    }
  }
  for id in document.atlas.districts_of(playhead.kind) key id.number { <DistrictName id={id}/> }
}

// Engravers showed a shore by lines that echo it. Each is the rim of a wide stroke.
view WaterLines() {
  live shore = document.map.shapes.map(shape => outline_of(shape)).join("")

  for reach in [44, 24, 10] {
    <path class="water-line" d={@shore} stroke-width={reach + 2} opacity={1.0 - F64(reach) / 60.0}/>
    <path class="water" d={@shore} stroke-width={reach}/>
  }
}

view Ground(shape: Shape) {
  live number = Int(shape.id)
  live outline = outline_of(shape)
  live district = playhead.shown.district_of(shape.id)
  live borders = document.map.borders.filter(it => it.inside == shape.id or it.outside == shape.id)

  fn select(event: PointerEvent) {
    selection.pick(shape.id, adds: event.shift or event.ctrl or event.meta)

    // On a phone the track is further down the page, and going there would lose the map.
    if not event.touch { Window.scroll_into_view("track-{@number}") }
  }

  // The keyboard selects a townland by its name on the timeline.
  <g
    role="presentation"
    class="ground"
    class.unrecorded={playhead.shown.is_unrecorded(shape.id)}
    data-townland={document.atlas.townlands.get(shape.id)?.name}
    on.click={select(event)}
    data-tint={@district.map(id => document.atlas.district(id).tint)}
  >
    <clipPath id="ground-{@number}"><path d={@outline}/></clipPath>
    <path class="wash" d={@outline}/>
    // A colourist ran a stronger band of the same wash along the inside of each boundary.
    <g class="bands" clip-path="url(#ground-{@number})">
      for i, border in @borders key i {
        <path class.inked={playhead.shown.is_divided_by(border)} d={line_through(border.points)}/>
      }
    </g>
    <path class="hatching" d={@outline} fill="url(#hatching)"/>
  </g>
}

view Borders() {
  for i, border in document.map.borders key i {
    line = line_through(border.points)
    <path class="townland-border" class.shore={border.outside is none} d={line}/>
    if border.outside is not none {
      <path
        class="boundary"
        class.inked={playhead.shown.is_divided_by(border)}
        d={line}
        pathLength="1"
      />
    }
  }
}

// Marks where the family lived.
view Cottage(at: Point) {
  <path
    class="cottage"
    transform="translate({at.x} {at.y + 25.0})"
    d="M-11 9V-1H-14L-8 -9H3V-13H7V-9H8L14 -1H11V9H2V1H-3V9Z"
  />
}

view DistrictName(id: DistrictId) {
  if playhead.shown.label_at(id, document.atlas, document.map) is some(at) {
    district = document.atlas.district(id)
    <text class="district-name" data-tint={district.tint} style.translate="{at.x}px {at.y}px">
      {district.name}
    </text>
  }
}
