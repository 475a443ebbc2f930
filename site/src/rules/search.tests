import ./history { Clip }
import ./samples { SmallBook, SmallClip, clip, history_of, new_parish, old_parish, town }

fn shelf(covered: [Clip]) -> Map<RegisterId, Register> {
  var registers = Map<RegisterId, Register>()
  for i, cover in covered {
    registers[RegisterId(i)] = Register {
      title: "Book {i}",
      district: cover.district,
      years: cover.years.span(),
    }
  }

  registers
}

fn listed(books: [Book]) -> List<Text> {
  books.map(book => "{book.register.title}: {book.years.map(span => span.label()).join(", ")}")
}

test "a split sends the search to two parishes, with a gap before the new book begins" {
  history = history_of([clip(old_parish, 1800, 1852), clip(new_parish, 1853, 1899)])
  registers = shelf([clip(new_parish, 1856, 1880), clip(old_parish, 1820, 1880)])
  found = answer(history, registers, :birth, Span(1850, 1859))
  expect listed(found.books) == ["Book 1: 1850–1852", "Book 0: 1856–1859"]
  expect found.gaps == [Span(1853, 1855)]
}

test "a townland that leaves and comes back is listed once, for both stays" {
  history = history_of([clip(old_parish, 1800, 1899), clip(new_parish, 1853, 1855)])
  found = answer(history, shelf([clip(old_parish, 1820, 1880)]), :birth, Span(1850, 1859))
  expect listed(found.books) == ["Book 0: 1850–1852, 1856–1859"]
}

test "books for the same years are all listed, and one is enough to close a gap" {
  history = history_of([clip(old_parish, 1800, 1899), clip(town, 1864, 1899)])
  registers =
    shelf([clip(town, 1860, 1880), clip(old_parish, 1866, 1866), clip(old_parish, 1866, 1867)])
  found = answer(history, registers, :birth, Span(1860, 1869))
  expect listed(found.books) == ["Book 0: 1864–1869", "Book 1: 1866", "Book 2: 1866–1867"]
  expect found.gaps == [Span(1860, 1863)]
}

test "with nothing entered, the whole search is one gap" {
  expect answer(History(), Map(), :birth, Span(1500, 2099))
    == Answer { books: [], gaps: [Span(1500, 2099)], looks: [], others: [], misses: [] }
}

test "a near miss is a book of the right years, from a district that the townland had left" {
  history = history_of([clip(old_parish, 1800, 1849), clip(new_parish, 1850, 1899)])
  registers = shelf([
    clip(old_parish, 1840, 1860),
    clip(old_parish, 1820, 1839),
    clip(new_parish, 1850, 1860),
    clip(town, 1850, 1860),
  ])
  expect near_misses(history, registers, :birth, Span(1851, 1859)).map(miss => miss.title)
    == ["Book 0"]
  expect near_misses(history, registers, :birth, Span(1850, 1859)).is_empty()
}

test "a book is worth a look for the year of each move away, and for years with no parish" {
  history =
    history_of([clip(old_parish, 1800, 1856), clip(new_parish, 1852, 1853), clip(town, 1864, none)])
  registers = shelf([
    clip(new_parish, 1855, 1880),
    clip(old_parish, 1820, 1880),
    clip(old_parish, 1853, 1858),
    clip(old_parish, 1853, 1856),
    clip(town, 1850, 1850),
  ])
  expect listed(worth_a_look(history, registers, :birth, Span(1850, 1859)))
    == ["Book 4: 1850", "Book 1: 1852, 1857–1859", "Book 0: 1857–1859", "Book 2: 1857–1858"]
  expect worth_a_look(History(), registers, :birth, Span(1500, 2099)).is_empty()
}

test "no book is listed twice, and they're in order" (
  clips: List<SmallClip>,
  books: List<SmallClip>,
) {
  history = history_of(clips.map(small => small.clip()))
  found = books_for(history, shelf(books.map(small => small.clip())), :birth, Span(1852, 1859))
  expect Set.of(found.map(book => book.id)).size == found.size
  for i in 1..found.size {
    expect found[i - 1].years[0].first <= found[i].years[0].first
  }
}

test "a register of other events makes no difference to a search" (
  clips: List<SmallClip>,
  books: List<SmallBook>,
  event: LifeEvent,
) {
  (history, years) = (history_of(clips.map(small => small.clip())), Span(1852, 1859))
  var all = Map<RegisterId, Register>(), fewer = Map<RegisterId, Register>()
  for i, book in books {
    all[RegisterId(i)] = book.register(i)
    if book.is_for(event) { fewer[RegisterId(i)] = book.register(i) }
  }

  // The other registers are the only list that they're in.
  expect Answer { ..answer(history, all, event, years), others: [] }
    == answer(history, fewer, event, years)
}
