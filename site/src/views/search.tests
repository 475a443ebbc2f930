// Generated atlases, from the browser's storage to the list and the checklist that someone reads.
import test_tabs { css }
import ../rules/atlas { Search }
import ../rules/districts { DistrictId, Kind }
import ../rules/events { LifeEvent }
import ../rules/samples { Offset, SmallBook, SmallClip, atlas_of, clip, glebe, new_parish }
import ../rules/years { Span }
import ./steps { answer, checklist, looks, open_on, others, struck_out }

with test_tabs

// Reads "1850–1852, 1854 and 1856" back as years.
fn years_in(text: Str) -> List<Int> {
  var years = List<Int>()
  for run in text.replace(",", "").replace(" and", "").words() {
    (first, last) = run.cut_text("–")
    ends = [first, last else first].map(end => end.to_int() else panic("{run} isn't some years"))
    for year in ends[0]..=ends[1] { years.push(year) }
  }

  years
}

// Each line's heading, which is a book's title or "Gap", with each of its years.
fn entries(lines: [Text]) -> List<(Text, Int)> {
  lines
    .flat_map(line => {
      (heading, some(years)) = line.cut_text(": ") else panic("{line} has no years")
      years_in(years).map(year => ("{heading}", year))
    })
    .sorted()
}

// The last clip laid over a year says where the townland was.
fn homes_in(clips: [SmallClip], year: Int) -> List<DistrictId?> {
  laid = clips
    .map(small => small.clip())
    .filter(it => it.years.first <= year <= (it.years.last else year))
  Kind.all.map(kind => laid.last_where(it => it.district.kind == kind)?.district)
}

fn expected(
  clips: [SmallClip],
  books: [SmallBook],
  event: LifeEvent,
  possible: Span,
) -> List<(Text, Int)> {
  var found = List<(Text, Int)>()
  for year in possible.first..=possible.last {
    homes = homes_in(clips, year)
    before = found.size
    for i, book in books.map(small => small.cover.clip()) {
      if not books[i].is_for(event) { continue }
      is_covered = book.years.first <= year <= (book.years.last else year)
      if is_covered and homes.has(book.district) { found.push(("Book {i}", year)) }
    }

    if found.size == before { found.push(("Gap", year)) }
  }

  found.sorted()
}

fn expected_others(
  clips: [SmallClip],
  books: [SmallBook],
  event: LifeEvent,
  possible: Span,
) -> List<(Text, Int)> {
  var found = List<(Text, Int)>()
  for i, book in books.map(small => small.cover.clip()) {
    if books[i].is_for(event) { continue }
    for year in possible.first..=possible.last {
      is_covered = book.years.first <= year <= (book.years.last else year)
      if is_covered and homes_in(clips, year).has(book.district) { found.push(("Book {i}", year)) }
    }
  }

  found
}

// The years that are worth a look in each book, and the books that are struck out, each with all
// the years that it was entered with.
fn expected_asides(
  clips: [SmallClip],
  books: [SmallBook],
  event: LifeEvent,
  possible: Span,
) -> (List<(Text, Int)>, List<Text>) {
  var doubts = List<(Text, Int)>(), misses = List<Text>()
  for i, book in books.map(small => small.cover.clip()) {
    if not books[i].is_for(event) { continue }
    homes = List.filled_by(30, at => homes_in(clips, 1840 + at)[Int(book.district.kind)])
    if not homes.has(book.district) { continue }
    var covered = 0, elsewhere = 0
    for year in max(possible.first, book.years.first)..=min(
      possible.last,
      book.years.last else possible.last,
    ) {
      covered += 1
      (before, now) = (homes[year - 1841], homes[year - 1840])
      if now == book.district { continue }
      if before == book.district or now is none {
        doubts.push(("Book {i}", year))
      } else {
        elsewhere += 1
      }
    }

    (first, last) = (book.years.first, book.years.last else 2099)
    entered = if first == last { "{first}" } else { "{first}–{last}" }
    if covered > 0 and elsewhere == covered { misses.push("Book {i} ({entered})") }
  }

  (doubts, misses)
}

// The years that these texts say have no district of this kind. A sentence that gives no years
// speaks of them all.
fn said_to_have_none(kind: Kind, texts: [Text]) -> List<Int> {
  var years = List<Int>()
  for sentence in texts.join(" ").split('.') {
    when = sentence.trim().strip_prefix("No {kind.noun} is entered for the townland") else continue
    years += years_in(when.strip_prefix(" in ") else "1500–2099")
  }

  years
}

test "the list and the checklist match a search that's made a year at a time" (
  clips: [SmallClip; 4],
  books: [SmallBook; 6],
  event: LifeEvent,
  from: Offset,
) {
  set_time_limit(300s)
  var atlas = atlas_of(clips.map(small => small.clip()))
  neighbour = atlas.add_townland("Cloon", [4, 5, 6, 7])
  atlas.assign(neighbour, clip(new_parish, 1800, none))
  for i, book in books { atlas.add_register(book.register(i)) }

  possible = Span(1845 + from, 1854 + from)
  _ = atlas.add_search(Search { name: "Ann", townland: neighbour, years: Span(1830, 1839) })
  _ = atlas.add_search(Search { name: "Nora", townland: glebe, years: possible, event })

  tab = open_on(atlas)
  tab.type("Looking for", "Nora, {event.name}")
  expect entries(answer(tab)) == expected(clips, books, event, possible)
  expect (entries(looks(tab)), struck_out(tab).sorted())
    == expected_asides(clips, books, event, possible)
  expect entries(others(tab)) == expected_others(clips, books, event, possible)

  list = checklist(tab)
  copied = list.lines()[1..].map(line => "{line.replace(" (", ".").cut('.').0}")
  var shown = answer(tab).map(line => if line.starts_with("Gap") { line } else { "[ ] {line}" })
  if not looks(tab).is_empty() { shown.push("Worth a look:") }
  shown += looks(tab).map(line => "[ ] {line}")
  if not others(tab).is_empty() { shown.push("Other registers for this place and time:") }
  expect copied == shown + others(tab)

  gaps = expected(clips, books, event, possible).filter(it => it.0 == "Gap").map(it => it.1)
  copied_gaps = list.lines().filter(line => line.starts_with("Gap")).map(line => "{line}")
  for kind in Kind.all {
    homeless = gaps.filter(year => homes_in(clips, year)[Int(kind)] is none)
    expect said_to_have_none(kind, tab.texts(css(".gaps p"))) == homeless
    expect said_to_have_none(kind, copied_gaps) == homeless
  }
}
