// The editor's lower half, where the years run from left to right.
import icons { Icon }
import widgets/tabs
import ../rules/atlas { Search, SearchId }
import ../rules/districts { Kind }
import ../rules/years { Span }
import ../state/document
import ../state/forms
import ../state/playhead
import ../state/searches
import ./bar { Bar }
import ./clips { ClipTracks }
import ./handle { SpanHandles }
import ./registers { RegisterTracks }
import ./ruler { Ruler }
import ./track { Track }

type Tab = clips(Kind) | registers

const all_tabs: List<Tab> = [:clips(:parish), :clips(:registration), :registers]

pub view Timeline() {
  var shows_registers = false
  live selected: Tab = if @shows_registers { :registers } else { :clips(playhead.kind) }

  fn select(tab: Tab) {
    @shows_registers = tab is :registers
    if tab is :clips(kind) { playhead.show(kind) }
  }

  <section class="timeline" aria-label="Timeline" style.--years={document.period.size()}>
    <div class="top">
      <tabs.Tabs
        id="tracks"
        aria-label="Tracks"
        items={all_tabs}
        selected={@selected}
        on.select={select(value)}
      >
        view label(tab) {
          if tab is :clips(kind) { {kind.plural} } else { "Registers" }
        }
      </tabs.Tabs>
      <button
        class="small"
        aria-label="Add a register"
        on.click={
          @shows_registers = true
          forms.open(:new_register)
        }
      >
        <Icon name={icons.book_plus}/><span class="wide-only">"Add a register"</span>
      </button>
    </div>
    <tabs.Panel id="tracks" class="scroller">
      <div class="tracks">
        <div class="pinned">
          <Ruler/>
          if searches.id is some(id) { <SearchTrack key={Int(id)} id={id}/> }
        </div>
        if @shows_registers { <RegisterTracks/> } else { <ClipTracks/> }
        <Guides/>
      </div>
    </tabs.Panel>
  </section>
}

view SearchTrack(id: SearchId) {
  live search = document.atlas.search(id)

  fn trim(years: Span, is_dropped: Bool) {
    forms.drag(is_dropped, it => it.change_search(id, Search { ..@search, years }))
  }

  <Track>
    view heading() {
      <span class="person">"{@search.event.title} of {@search.name}"</span>
    }
    <Bar class="search" years={@search.years} within={document.period}>""</Bar>
    <SpanHandles
      name="the {@search.event.name}"
      years={document.saved.search(id).years}
      on.drag={trim(value, false)}
      on.drop={trim(value, true)}
    />
  </Track>
}

// The possible years of the search and the map's year, drawn down through every track.
view Guides() {
  <div id="lanes" class="guides">
    if searches.current is some(search) {
      <Bar class="possible" years={search.years} within={document.period}>""</Bar>
    }
    <Bar class="playhead" years={Span(playhead.year, playhead.year)} within={document.period}>
      ""
    </Bar>
  </div>
}
