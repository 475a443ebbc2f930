// The editor's lower half, where the years run from left to right.
import widgets/tabs
import ../rules/districts { Kind }
import ../rules/years { Span }
import ../state/births
import ../state/document
import ../state/playhead
import ./bar { Bar }
import ./clips { ClipTracks }
import ./ruler { Ruler }

pub view Timeline() {
  <section class="timeline" aria-label="Timeline" style.--years={document.period.size()}>
    <div class="top">
      <tabs.Tabs
        id="tracks"
        aria-label="Tracks"
        items={Kind.all}
        selected={playhead.kind}
        on.select={playhead.show(value)}
      >
        view label(kind) { {kind.plural} }
      </tabs.Tabs>
    </div>
    <tabs.Panel id="tracks" class="scroller">
      <div class="tracks">
        <div class="pinned"><Ruler/></div>
        <ClipTracks/>
        <Guides/>
      </div>
    </tabs.Panel>
  </section>
}

// The possible years of the birth and the map's year, drawn down through every track.
view Guides() {
  <div id="lanes" class="guides">
    if births.current is some(birth) {
      <Bar class="possible" years={birth.years} within={document.period}>""</Bar>
    }
    <Bar class="playhead" years={Span(playhead.year, playhead.year)} within={document.period}>
      ""
    </Bar>
  </div>
}
