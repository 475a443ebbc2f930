// One row of the timeline: a heading, and a lane that spans the whole period.
import ../rules/districts { DistrictId }
import ../rules/years { Span }
import ../state/document
import ./bar { Bar }

pub view Track(heading: view(), children: view(), ...div) {
  <div class="track" ...>
    <div class="heading">heading()</div>
    <div class="lane">children()</div>
  </div>
}

// Years in a district's colour, or in none. `caption` is how they're written.
pub view Block(district: DistrictId?, years: Span, caption: Str, ...button) {
  live shown = district.map(id => document.atlas.district(id))

  <Bar years={years} within={document.period} tint={@shown?.tint}>
    <button class="plain block" class.vacant={district is none} ...>
      if @shown is some(it) { <b>{it.name}</b> " " <span>{caption}</span> } else { "+" }
    </button>
  </Bar>
}
