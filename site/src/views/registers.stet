// A track for each surviving register.
import ../rules/districts { Register, RegisterId }
import ../rules/wording
import ../rules/years { Span }
import ../state/document
import ../state/forms
import ./handle { SpanHandles }
import ./track { Block, Track }

pub view RegisterTracks() {
  // A district's books stay together, and the order doesn't shift as their years are dragged.
  live ids = document.saved.registers.keys().sorted_by(id => {
    district = document.saved.register(id).district
    (Int(district.kind), district.number, Int(id))
  })

  for id in @ids key Int(id) { <RegisterTrack id={id}/> }
  if @ids.is_empty() {
    <p class="nothing-yet">
      "No registers yet. Add each surviving book, with the years that it covers."
    </p>
  }
}

view RegisterTrack(id: RegisterId) {
  live register = document.atlas.register(id)

  fn trim(years: Span, is_dropped: Bool) {
    forms.drag(is_dropped, it => it.change_register(id, Register { ..@register, years }))
  }

  <Track class="register">
    view heading() {
      <span data-tip={@register.title}>{@register.title}</span>
      " "
      if @register.is_assumed() {
        <small class="recorded assumed">{wording.assumed}</small>
      } else {
        <small class="recorded">{wording.events_listed(@register)}</small>
      }
    }
    <Block
      district={@register.district}
      years={@register.years}
      caption={@register.years.label()}
      aria-label="{@register.title}, {@register.years.label()}"
      on.click={forms.open(:register(id))}
    />
    <SpanHandles
      name={@register.title}
      years={document.saved.register(id).years}
      on.drag={trim(value, false)}
      on.drop={trim(value, true)}
      on.tap={forms.open(:register(id))}
    />
  </Track>
}
