// The map in its frame, with its key beside it.
import extra/zoomable { Zoomable }
import ../rules/mesh
import ../state/playhead
import ./inspector { Inspector }
import ./legend { Legend }
import ./map { Drawing }

pub view Stage() {
  <section class="stage" aria-label="Map">
    <div class="rail"><Legend/><Inspector/></div>
    <div class="frame">
      <Zoomable label="Map of the townlands" fills={true} wheel_zooms={true} most={6.0}>
        <svg
          id="sheet"
          viewBox="0 0 {mesh.width} {mesh.height}"
          width={mesh.width}
          height={mesh.height}
          role="img"
          aria-label="{playhead.kind.plural} in {playhead.year}"
        >
          <Drawing/>
        </svg>
      </Zoomable>
    </div>
  </section>
}
