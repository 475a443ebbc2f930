// Why an edit wasn't made, and the checks on what's typed into a form.
import unicode
import ./districts { Kind, Name }
import ./events { LifeEvent, LifeEvents }
import ./wording { during, is_or_are, listed }
import ./years { Span, Term, Year }

// Townlands that are in one district for some of the years that they're in another.
pub data Overlap { district: Text, years: Term, townlands: List<Text> }

fn Overlap.sentence(self) -> Text {
  "{listed(@townlands)} {is_or_are(@townlands.size)} in {@district} {during([@years])}."
}

pub type Refusal =
  | name_taken(Text)
  | no_such_townland(Text)
  | already_in(district: Text, townlands: List<Text>)
  | overlaps(Kind, List<Overlap>)
  | too_small
  | swallows(Text)
  | gone
  | blank(Text)
  | no_events
  | not_a_year
  | backwards

pub fn Refusal.message(self) -> Text {
  match self {
    :name_taken(name) => "There's already one called {name}. Add a word to tell them apart."
    :no_such_townland(name) => "No townland is called {name}. Pick each one from the list."
    :already_in(district, townlands) =>
      "{listed(townlands)} {is_or_are(townlands.size)} already in {district} then, "
        + "so no year would change. If this is a return, the move away has to be entered first."
    :overlaps(kind, found) =>
      "A townland is in one {kind.noun} at a time, so first trim or delete the clips that overlap. "
        + found.map(overlap => overlap.sentence()).join(" ")
    :too_small => "That's too small for a townland. Draw a wider loop."
    :swallows(name) =>
      "That would leave {name} with no ground. To be rid of it, select it and delete it."
    :gone => "That has been changed or deleted, perhaps in another tab."
    :blank(what) => "Enter {what}."
    :no_events => "Tick what the register records: births, marriages or deaths."
    :not_a_year => "Give each year in full, from {years.earliest} to {years.latest}."
    :backwards => "The last year can't be before the first."
  }
}

// `what` finishes the sentence that asks for a name which was left blank.
pub fn read_name(typed: Str, what: Str) -> Name {
  Name.of(unicode.trim(typed)) else fail Refusal.blank(what)
}

// There's a tick for each event, in their order.
pub fn read_events(ticks: [Bool]) -> LifeEvents {
  LifeEvents.of(LifeEvent.all.filter(event => ticks[Int(event)])) else fail Refusal.no_events
}

pub fn read_year(typed: Str) -> Year {
  number = typed.trim().to_int() else fail Refusal.not_a_year
  Year.of(number) else fail Refusal.not_a_year
}

pub fn read_span(typed_first: Str, typed_last: Str) -> Span {
  (first, last) = (read_year(typed_first), read_year(typed_last))
  if last < first { fail Refusal.backwards }
  Span(first, last)
}

// A blank last year is none.
pub fn read_term(typed_first: Str, typed_last: Str) -> Term {
  if typed_last.is_blank() { return Term(read_year(typed_first), none) }
  span = read_span(typed_first, typed_last)
  Term(span.first, span.last)
}

expect read_span(" 1850", "1850 ") == Span(1850, 1850)
expect read_span("1850", "59") fails :not_a_year
expect read_span("1850", "1849") fails :backwards
expect read_term("1864", " ") == Term(1864, none)
expect read_term("1864", "1919") == Term(1864, 1919)
expect read_term("", "") fails :not_a_year
expect read_events([true, false, true]) == [:birth, :death]
expect read_events([false, false, false]) fails :no_events
expect read_name(" \u{a0}", "a name") fails :blank("a name")
