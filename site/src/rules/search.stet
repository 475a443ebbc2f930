// Which books to search for a birth, and for which years.
import ./districts { Register, RegisterId }
import ./history { History }
import ./years { Span, includes }

// A register that's worth opening, and the years to read in it.
pub data Book { key id: RegisterId, register: Register, years: List<Span> }

pub data Plan { books: List<Book>, gaps: List<Span> }

// Whether a birth in the townland in this year would be in the register.
fn records(register: Register, history: History, year: Int) -> Bool {
  register.years.has(year) and history.belongs(register.district, year)
}

// The books come in the order of the first year to read.
pub fn books_for(
  history: History,
  registers: Map<RegisterId, Register>,
  possible: Span,
) -> List<Book> {
  // Every register that overlaps both the place and the possible dates is listed for those years.
  claim every id, register in registers {
    every year: Int {
      if possible.has(year)
          and register.years.has(year)
          and history.belongs(register.district, year) {
        result.any(book => book.id == id and includes(book.years, year))
      }
    }
  }

  // Nobody is sent to a book that wasn't entered, or to a year of it that can't have the birth.
  claim every book in result {
    registers.get(book.id) == book.register and not book.years.is_empty() and every year: Int {
      if includes(book.years, year) {
        possible.has(year)
          and book.register.years.has(year)
          and history.belongs(book.register.district, year)
      }
    }
  }

  var books = List<Book>()
  for id, register in registers {
    years = possible.runs_where(year => records(register, history, year))
    if not years.is_empty() { books.push(Book { id, register, years }) }
  }

  books.sort_by(book => (book.years[0].first, Int(book.id)))
  books
}

pub fn plan(history: History, registers: Map<RegisterId, Register>, possible: Span) -> Plan {
  claim result.books == books_for(history, registers, possible)

  // The gaps are just the possible years that no surviving register covers.
  claim every year: Int {
    is_recorded = any _, register in registers {
      register.years.has(year) and history.belongs(register.district, year)
    }

    includes(result.gaps, year) == (possible.has(year) and not is_recorded)
  }

  // No possible year goes unmentioned, and none is written off while there's a book to read for it.
  claim every year in possible.first..=possible.last {
    includes(result.gaps, year) != result.books.any(book => includes(book.years, year))
  }

  books = books_for(history, registers, possible)
  gaps = possible.runs_where(year => not books.any(book => includes(book.years, year)))
  Plan { books, gaps }
}

// The registers that look right and aren't. Each is for some of the possible years, and for a
// district that held the townland at some time, but never for both at once.
pub fn near_misses(
  history: History,
  registers: Map<RegisterId, Register>,
  possible: Span,
) -> List<Register> {
  var misses = List<Register>()
  for _, register in registers {
    shared = register.years.shared_with(possible) else continue
    has_birth_years = not shared.runs_where(year => records(register, history, year)).is_empty()
    if history.was_ever_in(register.district) and not has_birth_years { misses.push(register) }
  }

  misses.sorted_by(register => register.years.first)
}
