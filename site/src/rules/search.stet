// Which books to search for a birth, a marriage or a death, and for which years.
import ./districts { DistrictId, Register, RegisterId }
import ./events { LifeEvent }
import ./history { History }
import ./years { Span, includes }

// A register that's worth opening, and the years to read in it.
pub data Book { key id: RegisterId, register: Register, years: List<Span> }

// All that a search finds, in the order that the page shows it.
pub data Answer {
  books: List<Book>,
  gaps: List<Span>,
  looks: List<Book>,
  others: List<Book>,
  misses: List<Register>,
}

// The runs are in order, no year is in two of them, and no two could be joined.
spec fn are_apart(runs: [Span]) -> Bool {
  every i in 1..runs.size { runs[i - 1].last + 1 < runs[i].first }
}

// None is listed twice. They're in order of their first years, and then as they were entered.
spec fn are_in_order(books: [Book]) -> Bool {
  (every i in 0..books.size {
    not books[i].years.is_empty() and every j in 0..i { books[j].id != books[i].id }
  })
    and every i in 1..books.size {
      (books[i - 1].years[0].first, Int(books[i - 1].id))
        <= (books[i].years[0].first, Int(books[i].id))
    }
}

// Each register with the possible years that it covers and that pass a test.
fn books_where(
  registers: Map<RegisterId, Register>,
  possible: Span,
  passes: pure fn(Register, Int) -> Bool,
) -> List<Book> {
  var books = List<Book>()
  for id, register in registers {
    invariant every i in 0..books.size {
      not _rest.has(books[i].id) and every j in 0..i { books[j].id != books[i].id }
    }

    years = possible.runs_where(year => register.years.has(year) and passes(register, year))
    if not years.is_empty() { books.push(Book { id, register, years }) }
  }

  books.sort_by(book => (book.years[0].first, Int(book.id)))
  books
}

pub fn books_for(
  history: History,
  registers: Map<RegisterId, Register>,
  event: LifeEvent,
  possible: Span,
) -> List<Book> {
  // Every register of the event that overlaps both the place and the possible dates is listed for
  // those years.
  claim every id, register in registers {
    every year: Int {
      if register.records(event)
          and possible.has(year)
          and register.years.has(year)
          and history.belongs(register.district, year) {
        result.any(book => book.id == id and includes(book.years, year))
      }
    }
  }

  // Nobody is sent to a book that wasn't entered, or to a year of it that can't have the event.
  claim every book in result {
    registers.get(book.id) == book.register and not book.years.is_empty() and every year: Int {
      if includes(book.years, year) {
        book.register.records(event)
          and possible.has(year)
          and book.register.years.has(year)
          and history.belongs(book.register.district, year)
      }
    }
  }

  claim are_in_order(result)
  claim every book in result { are_apart(book.years) }

  books_where(registers, possible, (register, year) => {
    register.records(event) and history.belongs(register.district, year)
  })
}

pub fn answer(
  history: History,
  registers: Map<RegisterId, Register>,
  event: LifeEvent,
  possible: Span,
) -> Answer {
  claim result.books == books_for(history, registers, event, possible)
  claim result.looks == worth_a_look(history, registers, event, possible)
  claim result.others == other_registers(history, registers, event, possible)
  claim result.misses == near_misses(history, registers, event, possible)

  // The gaps are just the possible years that no surviving register of the event covers.
  claim every year: Int {
    is_recorded = any _, register in registers {
      register.records(event)
        and register.years.has(year)
        and history.belongs(register.district, year)
    }

    includes(result.gaps, year) == (possible.has(year) and not is_recorded)
  }

  // Adding up the gaps counts no year twice.
  claim are_apart(result.gaps)

  // No possible year goes unmentioned, and none is written off while there's a book to read for it.
  claim every year in possible.first..=possible.last {
    includes(result.gaps, year) != result.books.any(book => includes(book.years, year))
  }

  books = books_for(history, registers, event, possible)
  Answer {
    books,
    gaps: possible.runs_where(year => not books.any(book => includes(book.years, year))),
    looks: worth_a_look(history, registers, event, possible),
    others: other_registers(history, registers, event, possible),
    misses: near_misses(history, registers, event, possible),
  }
}

// The registers that overlap the place and the possible dates, but don't record the event. They may
// still name the family.
fn other_registers(
  history: History,
  registers: Map<RegisterId, Register>,
  event: LifeEvent,
  possible: Span,
) -> List<Book> {
  claim every id, register in registers {
    every year: Int {
      if not register.records(event)
          and possible.has(year)
          and register.years.has(year)
          and history.belongs(register.district, year) {
        result.any(book => book.id == id and includes(book.years, year))
      }
    }
  }

  claim every book in result {
    registers.get(book.id) == book.register and not book.years.is_empty() and every year: Int {
      if includes(book.years, year) {
        not book.register.records(event)
          and possible.has(year)
          and book.register.years.has(year)
          and history.belongs(book.register.district, year)
      }
    }
  }

  claim are_in_order(result)
  claim every book in result { are_apart(book.years) }

  books_where(registers, possible, (register, year) => {
    not register.records(event) and history.belongs(register.district, year)
  })
}

// The townland isn't in the district in this year, but an event might be in its books all the
// same. A move may have come late in its year, and a year with nothing entered could be anywhere.
spec fn is_doubtful(history: History, district: DistrictId, year: Int) -> Bool {
  not history.belongs(district, year)
    and (history.belongs(district, year - 1)
      or (history.district_in(district.kind, year) is none
        and any clip in history.clips { clip.district == district }))
}

// Whether the entries show that an event in this year isn't in the district's books.
fn rules_out(history: History, district: DistrictId, year: Int) -> Bool {
  history.district_in(district.kind, year) is some(other)
    and other != district
    and not history.belongs(district, year - 1)
}

// The registers that may hold the event, in years when the townland isn't entered in their
// district.
fn worth_a_look(
  history: History,
  registers: Map<RegisterId, Register>,
  event: LifeEvent,
  possible: Span,
) -> List<Book> {
  claim every id, register in registers {
    every year: Int {
      if register.records(event)
          and possible.has(year)
          and register.years.has(year)
          and is_doubtful(history, register.district, year) {
        result.any(book => book.id == id and includes(book.years, year))
      }
    }
  }

  claim every book in result {
    registers.get(book.id) == book.register and not book.years.is_empty() and every year: Int {
      if includes(book.years, year) {
        book.register.records(event)
          and possible.has(year)
          and book.register.years.has(year)
          and is_doubtful(history, book.register.district, year)
      }
    }
  }

  claim are_in_order(result)
  claim every book in result { are_apart(book.years) }

  books_where(registers, possible, (register, year) => {
    register.records(event)
      and history.was_ever_in(register.district)
      and not history.belongs(register.district, year)
      and not rules_out(history, register.district, year)
  })
}

// It's for some of the possible years, and for a district that held the townland at some time, but
// never for both at once, and there's no doubt of that.
spec fn is_near_miss(register: Register, history: History, possible: Span) -> Bool {
  register.years.first <= possible.last
    and possible.first <= register.years.last
    and (any clip in history.clips { clip.district == register.district })
    and every year: Int {
      not (possible.has(year)
        and register.years.has(year)
        and (history.belongs(register.district, year)
          or is_doubtful(history, register.district, year)))
    }
}

// The registers of the event that look right and aren't.
fn near_misses(
  history: History,
  registers: Map<RegisterId, Register>,
  event: LifeEvent,
  possible: Span,
) -> List<Register> {
  claim every _, register in registers {
    if register.records(event) and is_near_miss(register, history, possible) {
      result.has(register)
    }
  }

  // A book that's worth opening is never struck out.
  claim every miss in result {
    registers.values().has(miss) and miss.records(event) and is_near_miss(miss, history, possible)
  }

  // Nor is one on a guess: the townland is known to be elsewhere, and hasn't only just left.
  claim every miss in result {
    every year: Int {
      if possible.has(year) and miss.years.has(year) {
        history.district_in(miss.district.kind, year) is some(other)
          and other != miss.district
          and not history.belongs(miss.district, year - 1)
      }
    }
  }

  var misses = List<Register>()
  for _, register in registers {
    if not register.records(event) { continue }
    shared = register.years.shared_with(possible) else continue
    runs = shared.runs_where(year => not rules_out(history, register.district, year))
    prove if runs.first() is some(run) { includes(runs, run.first) }
    if history.was_ever_in(register.district) and runs.is_empty() { misses.push(register) }
  }

  misses.sorted_by(register => register.years.first)
}

// Nobody is told both to look in a book and that it's the wrong one.
pub proof fn no_look_is_struck_out(
  history: History,
  registers: Map<RegisterId, Register>,
  event: LifeEvent,
  possible: Span,
) {
  claim every book in worth_a_look(history, registers, event, possible) {
    not near_misses(history, registers, event, possible).has(book.register)
  }

  prove every book in worth_a_look(history, registers, event, possible) {
    includes(book.years, book.years[0].first)
  }
}

spec fn lists(books: [Book], id: RegisterId, year: Int) -> Bool {
  books.any(book => book.id == id and includes(book.years, year))
}

// A register that overlaps the place and the possible dates is listed for just those years, among
// either the numbered books or the other registers, and never both.
pub proof fn each_register_is_in_one_list(
  history: History,
  registers: Map<RegisterId, Register>,
  event: LifeEvent,
  possible: Span,
) {
  spec books = answer(history, registers, event, possible).books
  spec others = other_registers(history, registers, event, possible)
  claim every id, register in registers {
    every year: Int {
      (lists(books, id, year) or lists(others, id, year))
        == (possible.has(year)
          and register.years.has(year)
          and history.belongs(register.district, year))
    }
  }

  claim every book in books {
    every other in others { book.id != other.id }
  }

  prove every book in books {
    includes(book.years, book.years[0].first) and book.register.records(event)
  }

  prove every other in others {
    includes(other.years, other.years[0].first) and not other.register.records(event)
  }
}

// Whether a register is among the books, or is worth a look, depends on no other register.
proof fn each_is_judged_alone(
  history: History,
  registers: Map<RegisterId, Register>,
  event: LifeEvent,
  possible: Span,
  id: RegisterId,
  year: Int,
) {
  claim lists(books_for(history, registers, event, possible), id, year)
    == (registers.get(id) is some(register)
      and register.records(event)
      and possible.has(year)
      and register.years.has(year)
      and history.belongs(register.district, year))
  claim lists(worth_a_look(history, registers, event, possible), id, year)
    == (registers.get(id) is some(register)
      and register.records(event)
      and possible.has(year)
      and register.years.has(year)
      and is_doubtful(history, register.district, year))
}

// Registers that don't record the event can be added, changed or deleted, and the books, the gaps,
// "Worth a look" and the struck-out list stay as they were.
pub proof fn other_events_make_no_difference(
  history: History,
  before: Map<RegisterId, Register>,
  after: Map<RegisterId, Register>,
  event: LifeEvent,
  possible: Span,
) {
  require every id, register in before { not register.records(event) or after.get(id) == register }
  require every id, register in after { not register.records(event) or before.get(id) == register }

  spec was = answer(history, before, event, possible)
  spec now = answer(history, after, event, possible)
  claim every year: Int { includes(was.gaps, year) == includes(now.gaps, year) }
  claim every id: RegisterId {
    every year: Int { lists(was.books, id, year) == lists(now.books, id, year) }
  }

  claim every id: RegisterId {
    every year: Int {
      lists(worth_a_look(history, before, event, possible), id, year)
        == lists(worth_a_look(history, after, event, possible), id, year)
    }
  }

  claim every register: Register {
    near_misses(history, before, event, possible).has(register)
      == near_misses(history, after, event, possible).has(register)
  }

  prove every id: RegisterId {
    every year: Int {
      lists(was.books, id, year) == lists(now.books, id, year)
        and lists(worth_a_look(history, before, event, possible), id, year)
          == lists(worth_a_look(history, after, event, possible), id, year)
    }
  } by {
    each_is_judged_alone(history, before, event, possible, id, year)
    each_is_judged_alone(history, after, event, possible, id, year)
  }
}
