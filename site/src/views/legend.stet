// The map's key: the year, the kind of district, and the districts that there were.
import ../rules/districts { DistrictId, Kind }
import ../state/document
import ../state/forms
import ../state/playhead
import ../state/searches

pub view Legend() {
  live listed = document.atlas.districts_of(playhead.kind)

  <div class="map-key">
    <h2 class="year">{playhead.year}</h2>
    <div class="segmented" role="group" aria-label="Boundaries to show">
      for kind in Kind.all {
        <button
          class="small"
          aria-pressed={kind == playhead.kind}
          aria-label="Show {kind.noun} boundaries"
          on.click={playhead.show(kind)}
        >
          if kind == :parish { "Parish" } else { "Registration" }
        </button>
      }
    </div>
    <ul class="legend">
      for id in @listed key id.number { <Entry id={id}/> }
    </ul>
    if @listed.any(id => playhead.shown.size_of(id) > 0) {
      <p class="key">
        <span class="swatch hatched"></span>
        "No register of {searches.sought.plural} survives for this year"
      </p>
    } else {
      <p class="key">"No townland is in a {playhead.kind.noun} in {playhead.year}."</p>
    }
  </div>
}

view Entry(id: DistrictId) {
  live district = document.atlas.district(id)
  live size = playhead.shown.size_of(id)

  <li class.absent={@size == 0} data-tint={@district.tint}>
    <span class="swatch"></span>
    <button
      class="plain name"
      aria-label="Edit {@district.name}"
      data-tip="Rename, recolour, change its kind or delete"
      on.click={forms.open(:district(id))}
    >
      {@district.name}
    </button>
    " "
    <small>
      if @size == 0 { "–" } else { {@size.with_noun("townland", "townlands")} }
    </small>
  </li>
}
