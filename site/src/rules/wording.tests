import ./example
import ./samples { clip, history_of }

expect listed([]) == ""
expect listed(["Faha"]) == "Faha"
expect listed(["Faha", "Glebe", "Illaun"]) == "Faha, Glebe and Illaun"

expect summary(Answer { books: [], gaps: [Span(1850, 1850)], looks: [], others: [], misses: [] })
  == "No books to search, and 1\u{a0}year with no register"

test "the summary keeps each number with its noun" {
  made = example.atlas()
  derrylea = made.townland(made.townland_named("Derrylea") else panic("it's in the example"))
  expect summary(search.answer(derrylea.history, made.registers, :marriage, Span(1878, 1887)))
    == "1\u{a0}book to search, and 4\u{a0}years with no register"
}

test "a gap that runs across a change says which years were where" {
  var made = Atlas()
  history = history_of([clip(made.find_or_add_district(:parish, "Ardagh"), 1800, 1852)])
  expect gap_reason(made, history, :death, Span(1850, 1853))
    == "No register of deaths survives for Ardagh parish in 1850–1852."
      + " No parish is entered for the townland in 1853."
      + " No registration district is entered for the townland in 1850–1853."
}

test "a gap gives each district's years, even if the townland was there throughout" {
  var made = Atlas()
  history = history_of([
    clip(made.find_or_add_district(:parish, "Ardagh"), 1800, none),
    clip(made.find_or_add_district(:registration, "Bekan"), 1864, none),
  ])
  expect gap_reason(made, history, :birth, Span(1863, 1864))
    == "No register of births survives for Ardagh parish in 1863–1864"
      + " and Bekan registration district in 1864."
      + " No registration district is entered for the townland in 1863."
}

test "a stay with no end is told by its first year" {
  var made = Atlas()
  ardagh = made.find_or_add_district(:parish, "Ardagh")
  (before, since) = (clip(ardagh, 1800, 1852), clip(ardagh, 1872, none))
  histories = [history_of([before]), history_of([since]), history_of([before, since])]
  expect histories.map(history => miss_reason(made, history, ardagh)) == [
    "The townland was in Ardagh only in 1800–1852.",
    "The townland was in Ardagh only from 1872.",
    "The townland was in Ardagh only in 1800–1852 and from 1872.",
  ]
}

test "a book that's worth a look for both reasons says which years each is for" {
  var made = Atlas()
  (ardagh, bekan) =
    (made.find_or_add_district(:parish, "Ardagh"), made.find_or_add_district(:parish, "Bekan"))
  made.add_register(Register { title: "Baptisms", district: ardagh, years: Span(1800, 1899) })
  history = history_of([clip(ardagh, 1800, 1856), clip(bekan, 1852, 1853)])
  looks = search.answer(history, made.registers, :birth, Span(1850, 1859)).looks
  expect looks.map(book => look_reason(made, history, :birth, book)) == [
    "The townland left Ardagh in 1852 and 1857, so a birth earlier in the year may be here."
      + " No parish is entered for the townland in 1857–1859, and it was in Ardagh at another time.",
  ]
}
