// A track for each townland, with its clips of the kind that the map is showing.
import ../rules/cuts { Cut, cuts }
import ../rules/land { TownlandId }
import ../rules/stretches { Stretch, stretches }
import ../state/document
import ../state/forms
import ../state/playhead
import ../state/selection
import ./handle { Handle }
import ./track { Block, Track }

pub view ClipTracks() {
  for id in document.townlands key Int(id) { <ClipTrack id={id}/> }
  if document.townlands.is_empty() {
    <p class="nothing-yet">
      "Each townland that you sketch gets a track here, to fill with its districts."
    </p>
  }
}

view ClipTrack(id: TownlandId) {
  live townland = document.atlas.townland(id)

  fn describe(stretch: Stretch) -> Text {
    district =
      stretch.district.map(it => document.atlas.district(it).name) else "no {playhead.kind.noun}"
    "{@townland.name} in {district}, {stretch.years.label()}"
  }

  <Track id="track-{Int(id)}" data-townland={@townland.name}>
    view heading() {
      <button
        class="plain name"
        aria-pressed={selection.townlands.has(id)}
        aria-label="Select {@townland.name}"
        on.click={selection.pick(id, adds: event.shift or event.ctrl or event.meta)}
      >
        {@townland.name}
      </button>
    }
    for i, stretch in stretches(@townland.history, playhead.kind, document.period) key i {
      <Block
        district={stretch.district}
        years={stretch.years}
        aria-label={describe(stretch)}
        on.click={forms.open(:clip(id, playhead.kind, stretch))}
      />
    }
    // The handles come from the saved clips, so that the one being dragged stays the same handle.
    for i, cut in cuts(document.saved.townland(id).history, playhead.kind, document.period)
        key "{playhead.kind.name} {i}" {
      <CutHandle id={id} cut={cut}/>
    }
  </Track>
}

view CutHandle(id: TownlandId, cut: Cut) {
  live label = if cut.after is some(district) {
    "{document.atlas.townland(id).name} enters {document.atlas.district(district).name}"
  } else {
    "{document.atlas.townland(id).name} leaves {cut.before.map(it => document.atlas.district(it).name) else ""}"
  }

  fn move(to: Int, is_dropped: Bool) {
    forms.drag(is_dropped, it => {
      if cut.handover(to) is some(stretch) { it.hand_over(id, playhead.kind, stretch) }
    })
  }

  <Handle
    label={@label}
    year={cut.year}
    least={cut.least}
    most={cut.most}
    ends={cut.after is none}
    on.drag={move(value, false)}
    on.drop={move(value, true)}
  />
}
