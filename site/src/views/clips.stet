// A track for each townland, with its clips of the kind that the map is showing.
import ../rules/cuts { Cut, cuts, drag }
import ../rules/history { Stay }
import ../rules/land { TownlandId }
import ../rules/stretches { stretches }
import ../rules/years { Year }
import ../state/document
import ../state/forms
import ../state/playhead
import ../state/selection
import ./handle { Handle }
import ./track { Block, Track }

pub view ClipTracks() {
  for id in document.townlands key Int(id) { <ClipTrack id={id}/> }
  if document.townlands.is_empty() {
    <p class="nothing-yet">
      "Each townland that you sketch gets a track here, to fill with its districts."
    </p>
  }
}

view ClipTrack(id: TownlandId) {
  live townland = document.atlas.townland(id)

  fn describe(stay: Stay) -> Text {
    district =
      stay.district.map(it => document.atlas.district(it).name) else "no {playhead.kind.noun}"
    "{@townland.name} in {district}, {stay.years.label()}"
  }

  <Track id="track-{Int(id)}" data-townland={@townland.name}>
    view heading() {
      <button
        class="plain name"
        aria-pressed={selection.townlands.has(id)}
        aria-label="Select {@townland.name}"
        on.click={selection.pick(id, adds: event.shift or event.ctrl or event.meta)}
      >
        {@townland.name}
      </button>
    }
    for i, stretch in stretches(@townland.history, playhead.kind, document.period) key i {
      stay = @townland.history.stay_from(playhead.kind, stretch.years.first)
      <Block
        district={stretch.district}
        years={stretch.years}
        caption={stay.years.label()}
        aria-label={describe(stay)}
        on.click={forms.open(:clip(id, playhead.kind, stay))}
      />
    }
    // The handles come from the saved clips, so that the one being dragged stays the same handle.
    // Each is known by what lies on both sides, since its place in the list shifts as holes close.
    for cut in cuts(document.saved.townland(id).history, playhead.kind, document.period)
        key (cut.before, cut.after, cut.least, cut.most) {
      <CutHandle id={id} cut={cut}/>
    }
  </Track>
}

view CutHandle(id: TownlandId, cut: Cut) {
  live label = if cut.after is some(district) {
    "{document.atlas.townland(id).name} enters {document.atlas.district(district).name}"
  } else {
    "{document.atlas.townland(id).name} leaves {cut.before.map(it => document.atlas.district(it).name) else ""}"
  }

  fn move(to: Int, is_dropped: Bool) { forms.drag(is_dropped, it => drag(edit it, id, cut, to)) }

  fn drop(to: Int) {
    move(to, true)

    // Closing a hole makes one new cut of two, and the arrow keys go on with that.
    Window.focus_match("#cut-{Int(id)}-{to} > *", 0)
  }

  fn open_clip_in(year: Year) {
    history = document.saved.townland(id).history
    stretch = stretches(history, cut.kind, document.period).first_where(it => it.years.has(year))
      else panic("a track's stretches have every year of the period")
    forms.open(:clip(id, cut.kind, history.stay_from(cut.kind, stretch.years.first)))
  }

  <Handle
    id="cut-{Int(id)}-{cut.year}"
    label={@label}
    year={cut.year}
    least={cut.least}
    most={cut.most}
    ends={cut.after is none}
    is_open={cut.is_open}
    on.drag={move(value, false)}
    on.drop={drop(value)}
    on.tap={open_clip_in(value)}
  />
}
