// The sentences that the page says about an atlas.
import ./atlas { Atlas, Search, Townland }
import ./districts { DistrictId, Kind, Register }
import ./events { LifeEvent }
import ./history { History }
import ./land { TownlandId }
import ./search { Answer, Book }
import ./stretches { stretches }
import ./years { Span, Term }

// Joins ["a", "b", "c"] as "a, b and c".
pub fn listed(items: [Text]) -> Text {
  last = items.last() else return ""
  if items.size == 1 { last } else { "{items[..items.size - 1].join(", ")} and {last}" }
}

pub fn years_listed(spans: [Span]) -> Text { listed(spans.map(span => span.label())) }

// Such as "in 1800–1852", "from 1872" or "in 1800–1852 and from 1872".
pub fn during(terms: [Term]) -> Text {
  years = listed(terms.map(term => term.label()))
  if terms.first()?.last is none { years } else { "in {years}" }
}

pub fn is_or_are(count: Int) -> Str {
  if count == 1 { "is" } else { "are" }
}

pub fn townlands_listed(atlas: Atlas, ids: [TownlandId]) -> Text {
  listed(ids.map(id => atlas.townland(id).name).sorted())
}

pub fn district_title(atlas: Atlas, id: DistrictId) -> Text {
  "{atlas.district(id).name} {id.kind.noun}"
}

// The mark on a register from an older atlas, which never said what it records.
pub const assumed: Str = "births assumed"

pub fn events_listed(register: Register) -> Text {
  listed(LifeEvent.all.filter(event => register.records(event)).map(event => "{event.plural}"))
}

pub fn what_it_records(register: Register) -> Text { "Records {events_listed(register)}." }

// A line can't break between the number and its noun.
fn counted(number: Int, one: Str, many: Str) -> Text {
  number.with_noun(one, many).replace(" ", "\u{a0}")
}

pub fn summary(answer: Answer) -> Text {
  books = if answer.books.is_empty() {
    "No books"
  } else {
    counted(answer.books.size, "book", "books")
  }

  lost = answer.gaps.sum(gap => gap.size())
  "{books} to search, and "
    + if lost == 0 { "no gaps" } else { "{counted(lost, "year", "years")} with no register" }
}

// A search's answer as plain text, to take to the library. It leaves out the struck-out books.
pub fn checklist(atlas: Atlas, search: Search, townland: Townland, answer: Answer) -> Text {
  (history, event) = (townland.history, search.event)
  books = answer.books.map(book => "[ ] {line_for(atlas, book)}")
  gaps = answer.gaps.map(gap => "Gap: {gap.label()}. {gap_reason(atlas, history, event, gap)}")
  looks = answer.looks.map(
    book => "[ ] {line_for(atlas, book)}. {look_reason(atlas, history, event, book)}"
  )
  others = answer.others.map(book => "{line_for(atlas, book)}. {what_it_records(book.register)}")
  lines = books
    + gaps
    + headed("Worth a look:", looks)
    + headed("Other registers for this place and time:", others)
  "{search.name}, {event.verb} in {townland.name}, {search.years.label()}\n" + lines.join("\n")
}

fn headed(heading: Str, take lines: List<Text>) -> List<Text> {
  if not lines.is_empty() { lines.insert(0, heading) }
  lines
}

fn line_for(atlas: Atlas, book: Book) -> Text {
  mark = if book.register.is_assumed() { " · {assumed}" } else { "" }
  "{book.register.title}: {years_listed(book.years)} ({whereabouts(atlas, book.register)}{mark})"
}

pub fn whereabouts(atlas: Atlas, register: Register) -> Text {
  district = district_title(atlas, register.district)
  if register.note.is_empty() { district } else { "{district} · {register.note}" }
}

// Without its years, this would read as if it held for all time.
fn none_entered(kind: Kind, spans: [Span]) -> Text {
  "No {kind.noun} is entered for the townland in {years_listed(spans)}"
}

// Says where the townland was during a gap, which tells a lost book from a missing clip.
pub fn gap_reason(atlas: Atlas, history: History, event: LifeEvent, gap: Span) -> Text {
  var places = List<Text>(), missing = List<Text>()
  for kind in Kind.all {
    for stretch in stretches(history, kind, gap) {
      if stretch.district is some(id) {
        places.push("{district_title(atlas, id)} in {stretch.years.label()}")
      } else {
        missing.push(" {none_entered(kind, [stretch.years])}.")
      }
    }
  }

  lost = if places.is_empty() {
    ""
  } else {
    "No register of {event.plural} survives for {listed(places)}."
  }

  (lost + missing.join("")).trim()
}

// Says why a book is worth a look. Both reasons hold for a year when the townland left for no
// district.
pub fn look_reason(atlas: Atlas, history: History, event: LifeEvent, book: Book) -> Text {
  district = book.register.district
  name = atlas.district(district).name
  moves = book.years.flat_map(run => run.runs_where(year => history.belongs(district, year - 1)))
  unknown = book.years.flat_map(
    run => run.runs_where(year => history.district_in(district.kind, year) is none)
  )

  var reasons = List<Text>()
  if not moves.is_empty() {
    reasons.push(
      "The townland left {name} in {years_listed(moves)}, "
        + "so a {event.name} earlier in the year may be here."
    )
  }

  if not unknown.is_empty() {
    reasons.push("{none_entered(district.kind, unknown)}, and it was in {name} at another time.")
  }

  reasons.join(" ")
}

// Says when the townland really was in a district whose register looks right and isn't.
pub fn miss_reason(atlas: Atlas, history: History, district: DistrictId) -> Text {
  stays = history.track(district.kind).filter(clip => clip.district == district)
  when = during(stays.map(clip => clip.years))
  "The townland was in {atlas.district(district).name} only {when}."
}
