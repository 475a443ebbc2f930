// The map in its frame, with its key beside it.
import extra/zoomable { Zoomable }
import ../state/pen
import ./inspector { Inspector }
import ./legend { Legend }
import ./sheet { Sheet }

pub view Stage() {
  <section class="stage" aria-label="Map">
    <div class="rail"><Legend/><Inspector/></div>
    <div class="frame">
      <Zoomable label="Map of the townlands" fills={true} wheel_zooms={true} most={6.0}>
        <Sheet/>
      </Zoomable>
      if pen.tool != :select { <p class="caption">{pen.tool.hint}</p> }
    </div>
  </section>
}
