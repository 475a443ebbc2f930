// A track for each townland, with its clips of the kind that the map is showing.
import ../rules/land { TownlandId }
import ../rules/stretches { Stretch, stretches }
import ../state/document
import ../state/playhead
import ./track { Block, Track }

pub view ClipTracks() {
  for id in document.townlands key Int(id) { <ClipTrack id={id}/> }
}

view ClipTrack(id: TownlandId) {
  live townland = document.atlas.townland(id)

  fn describe(stretch: Stretch) -> Text {
    district =
      stretch.district.map(it => document.atlas.district(it).name) else "no {playhead.kind.noun}"
    "{@townland.name} in {district}, {stretch.years.label()}"
  }

  <Track data-townland={@townland.name}>
    view heading() { <span>{@townland.name}</span> }
    for i, stretch in stretches(@townland.history, playhead.kind, document.period) key i {
      <Block district={stretch.district} years={stretch.years} aria-label={describe(stretch)}/>
    }
  </Track>
}
