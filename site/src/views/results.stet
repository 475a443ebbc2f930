// The answer to a search: the books, the gaps, the long shots, and what would waste an afternoon.
import ../rules/atlas { Townland }
import ../rules/districts { Kind, Register }
import ../rules/events { LifeEvent }
import ../rules/search { Answer, Book }
import ../rules/stretches { stretches }
import ../rules/wording
import ../rules/years { Span }
import ../state/document
import ../state/playhead
import ./bar { Bar }

pub view Results(answer: Answer, townland: Townland, sought: LifeEvent, possible: Span) {
  <h2 class="summary" role="status">{wording.summary(answer)}</h2>
  <Chart townland={townland} possible={possible} answer={answer}/>
  <ol class="books">
    for i, book in answer.books { <BookCard book={book} mark="{i + 1}"/> }
  </ol>
  <ul class="gaps">
    for gap in answer.gaps key gap.first {
      <li>
        <span class="mark gap" aria-hidden="true"></span>
        <div>
          <h3>"Gap: {gap.label()}"</h3>
          <p>{wording.gap_reason(document.atlas, townland.history, sought, gap)}</p>
        </div>
      </li>
    }
  </ul>
  if not answer.looks.is_empty() {
    <h3 class="aside">"Worth a look"</h3>
    <ul class="looks">
      for book in answer.looks {
        <BookCard
          book={book}
          mark="?"
          reason={wording.look_reason(document.atlas, townland.history, sought, book)}
        />
      }
    </ul>
  }
  if not answer.others.is_empty() {
    <h3 class="aside">"Other registers for this place and time"</h3>
    <ul class="others">
      for book in answer.others {
        <BookCard book={book} mark="" reason={wording.what_it_records(book.register)}/>
      }
    </ul>
  }
  if not answer.misses.is_empty() {
    <h3 class="aside">"Right years, wrong district"</h3>
    <ul class="misses">
      for i, register in answer.misses key i {
        <li>
          <s>"{register.title} ({register.years.label()})"</s>
          <AssumedMark register={register}/>
          " "
          {wording.miss_reason(document.atlas, townland.history, register.district)}
        </li>
      }
    </ul>
  }
}

view BookCard(book: Book, mark: Str, reason: Str? = none) {
  live register = book.register

  fn show_on_map() {
    playhead.show(@register.district.kind)
    playhead.go_to(book.years[0].first)
  }

  <li data-tint={document.atlas.district(@register.district).tint}>
    <span class="mark" aria-hidden="true">{mark}</span>
    <div>
      <div class="title">
        <h3>{@register.title}</h3>
        <button class="link" data-tip="Show on the map" on.click={show_on_map()}>
          {wording.years_listed(book.years)}
        </button>
      </div>
      <p>{wording.whereabouts(document.atlas, @register)}<AssumedMark register={@register}/></p>
      if reason is some(why) { <p>{why}</p> }
    </div>
  </li>
}

view AssumedMark(register: Register) {
  if register.is_assumed() {
    " "
    <span class="badge warning" data-tip="Open it under Registers, and tick what it records">
      {wording.assumed}
    </span>
  }
}

// The possible years, with the townland's districts above the books that cover them.
view Chart(townland: Townland, possible: Span, answer: Answer) {
  <div class="chart" aria-hidden="true" style.--years={possible.size()}>
    <div class="scale"><span>{possible.first}</span><span>{possible.last}</span></div>
    for kind in Kind.all {
      <div class="places">
        for stretch in stretches(townland.history, kind, possible) key stretch.years.first {
          district = stretch.district.map(id => document.atlas.district(id))
          name: Text = district?.name else "no {kind.noun}"
          <Bar years={stretch.years} within={possible} tint={district?.tint} data-tip={name}>
            <span>{name}</span>
          </Bar>
        }
      </div>
    }
    <div class="coverage">
      for gap in answer.gaps key gap.first {
        <Bar years={gap} within={possible} class="gap">"gap"</Bar>
      }
      for i, book in answer.books {
        <div class="book">
          for run in book.years key run.first {
            <Bar
              years={run}
              within={possible}
              tint={document.atlas.district(book.register.district).tint}
            >
              {i + 1}
            </Bar>
          }
        </div>
      }
    </div>
  </div>
}
