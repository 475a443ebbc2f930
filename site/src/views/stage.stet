// The map in its frame, with its key beside it.
import icons { Icon }
import uploads
import extra/zoomable { Zoomable }
import ../state/document
import ../state/pen
import ../state/playhead
import ../state/tracing
import ./inspector { Inspector }
import ./legend { Legend }
import ./sheet { Sheet }

pub view Stage() {
  <section class="stage" aria-label="Map">
    <div class="rail"><Legend/><Inspector/></div>
    <div class="frame">
      <Zoomable label="Map of the townlands" fills={true} wheel_zooms={true} most={6.0}>
        <Sheet/>
      </Zoomable>
      if pen.tool != :select {
        <p class="caption">
          {pen.tool.hint}
          if pen.uses_keys {
            " The arrows move the pen, further with Shift. Enter begins the loop, and ends it."
          }
        </p>
        <div class="corner"><TracingButton/><KeysButton/></div>
      } else if not playhead.changes_now.is_empty() {
        <p class="caption">
          {playhead.changes_now.map(change => change.sentence(document.atlas)).join(" ")}
        </p>
      }
    </div>
  </section>
}

// The keys move the pen for as long as this has the focus.
view KeysButton() {
  <button
    id="keys"
    class="small"
    on.click={Window.focus("keys")}
    on.focus={pen.use_keys(true)}
    on.blur={pen.use_keys(false)}
    on.keydown={pen.steer(event)}
  >
    <Icon name={icons.keyboard}/>"Draw with the keys"
  </button>
}

view TracingButton() {
  if tracing.picture is none {
    <uploads.FileButton
      class="small"
      accept="image/*"
      multiple={false}
      on.files={for file in value { tracing.lay(file) }}
    >
      <Icon name={icons.image}/>"Trace an old map"
    </uploads.FileButton>
  } else {
    <button class="small" on.click={tracing.remove()}>
      <Icon name={icons.image_off}/>"Stop tracing"
    </button>
  }
}
