// Years, and stretches of them. The atlas counts in whole years, as the indexes to registers do.

// Ireland's oldest parish register begins in 1619, so this leaves room at both ends.
pub const earliest = 1500
pub const latest = 2099

pub type Year = Int where earliest <= it <= latest, "Give a year from 1500 to 2099."

// Both ends are included, so the 1850s are 1850 to 1859.
pub data Span { first: Year, last: Year } where first <= last

pub fn Span.new(first: Year, last: Year) -> Span {
  require first <= last

  Span { first, last }
}

pub fn Span.has(self, year: Int) -> Bool { @first <= year <= @last }

pub fn Span.size(self) -> Int { @last - @first + 1 }

pub fn Span.overlaps(self, other: Span) -> Bool { @first <= other.last and other.first <= @last }

// The years that are in both.
pub fn Span.shared_with(self, other: Span) -> Span? {
  claim every year: Int {
    (result is some(shared) and shared.has(year)) == (@has(year) and other.has(year))
  }

  if @overlaps(other) { Span(max(@first, other.first), min(@last, other.last)) } else { none }
}

// The shortest span that holds both.
pub fn Span.joined_with(self, other: Span) -> Span {
  Span(min(@first, other.first), max(@last, other.last))
}

// The span's year that is closest to `year`.
pub fn Span.nearest(self, year: Int) -> Year { year.clamp(@first, @last) }

pub type End = first | last

// Moves one end. It stops at the other, so at least a year is left.
pub fn Span.trimmed(self, end: End, to: Year) -> Span {
  match end {
    :first => Span(min(to, @last), @last)
    :last => Span(@first, max(to, @first))
  }
}

pub fn Span.label(self) -> Text {
  if @first == @last { "{@first}" } else { "{@first}–{@last}" }
}

pub fn includes(spans: [Span], year: Int) -> Bool {
  claim result == any span in spans { span.first <= year <= span.last }

  spans.any(span => span.has(year))
}

// The years of the span that pass a test, gathered into unbroken runs.
pub fn Span.runs_where(self, passes: pure fn(Int) -> Bool) -> List<Span> {
  claim every year: Int { includes(result, year) == (@has(year) and passes(year)) }

  // The runs are in order, and no two could be joined.
  claim every i in 1..result.size { result[i - 1].last + 1 < result[i].first }

  var runs = List<Span>()
  for year in @first..=@last {
    if not passes(year) { continue }
    if runs.last() is some(run) and run.last + 1 == year {
      runs[runs.size - 1] = Span(run.first, year)
    } else {
      runs.push(Span(year, year))
    }
  }

  runs
}

// Years that may have no end. With no last year, they go on however far the timeline grows.
pub data Term { first: Year, last: Year? } where first <= (last else first)

pub fn Term.new(first: Year, last: Year?) -> Term {
  require first <= (last else first)

  Term { first, last }
}

// Every year that the term holds, of those that an atlas can name.
pub fn Term.span(self) -> Span { Span(@first, @last else latest) }

pub fn Term.has(self, year: Int) -> Bool { @span().has(year) }

pub fn Term.overlaps(self, other: Term) -> Bool { @span().overlaps(other.span()) }

// Nearly every other claim is worded with `has`, so this pins down what it means.
pub proof fn both_ends_are_included(span: Span, term: Term, year: Int) {
  claim span.has(year) == (span.first <= year and year <= span.last)
  claim term.has(year) == (term.first <= year and year <= (term.last else 2099))
}

// The shortest term that holds both.
pub fn Term.joined_with(self, other: Term) -> Term {
  first = min(@first, other.first)
  if (@last, other.last) is (some(a), some(b)) { Term(first, max(a, b)) } else { Term(first, none) }
}

// The years that are in both. They have no end only if neither has.
pub fn Term.shared_with(self, other: Term) -> Term? {
  shared = try @span().shared_with(other.span())
  Term(shared.first, if @last is none and other.last is none { none } else { shared.last })
}

pub fn Term.label(self) -> Text {
  if @last is none { "from {@first}" } else { @span().label() }
}
