// Who would have recorded the search's event in the selected townland, in the year on the map.
import icons { Icon }
import ../rules/districts { Kind }
import ../rules/land { TownlandId }
import ../rules/search
import ../rules/wording
import ../rules/years { Span }
import ../state/document
import ../state/forms
import ../state/playhead
import ../state/searches
import ../state/selection

pub view Inspector() {
  if not document.townlands.is_empty() {
    <section class="inspector" aria-label="Selection">
      match selection.townlands {
        [] => <p class="muted">"Click a townland to see who recorded it."</p>
        [only] => <Recorders id={only}/>
        else => {
          <h3>"{selection.townlands.size} townlands"</h3>
          <p class="muted">{wording.townlands_listed(document.atlas, selection.townlands)}</p>
        }
      }
      <button class="small" on.click={forms.open(:transfer)}>
        <Icon name={icons.split}/>"Split or transfer"
      </button>
    </section>
  }
}

view Recorders(id: TownlandId) {
  live townland = document.atlas.townland(id)
  live books = search.books_for(
    @townland.history,
    document.atlas.registers,
    searches.sought,
    Span(playhead.year, playhead.year),
  )

  <div class="title">
    <h3>"{@townland.name} in {playhead.year}"</h3>
    <button class="link" aria-label="Edit this townland" on.click={forms.open(:townland(id))}>
      "Edit"
    </button>
  </div>
  <p class="muted counted">"Registers of {searches.sought.plural}"</p>
  <dl>
    for kind in Kind.all {
      if @townland.history.district_in(kind, playhead.year) is some(district) {
        titles =
          @books.filter(book => book.register.district == district).map(book => book.register.title)
        <dt data-tint={document.atlas.district(district).tint}>
          <span class="swatch"></span>
          {wording.district_title(document.atlas, district)}
        </dt>
        <dd class.lost={titles.is_empty()}>
          if titles.is_empty() { "None survives" } else { {wording.listed(titles)} }
        </dd>
      } else {
        <dt class="muted"><span class="swatch"></span>"No {kind.noun}"</dt>
      }
    }
  </dl>
}
