expect [1849, 1850, 1859, 1860].filter(year => Span(1850, 1859).has(year)) == [1850, 1859]
expect Span(1850, 1859).size() == 10
expect Span(1850, 1859).label() == "1850–1859"
expect Span(1850, 1850).label() == "1850"

test "spans that only share their end year still overlap" {
  expect Span(1840, 1850).shared_with(Span(1850, 1860)) == Span(1850, 1850)
  expect Span(1840, 1849).shared_with(Span(1850, 1860)) is none
}

test "an end can't be trimmed past the other" {
  expect Span(1840, 1850).trimmed(:first, 1870) == Span(1850, 1850)
  expect Span(1840, 1850).trimmed(:last, 1800) == Span(1840, 1840)
  expect Span(1840, 1850).trimmed(:last, 1860) == Span(1840, 1860)
}

test "runs break at each year that fails" {
  runs = Span(1850, 1859).runs_where(year => year != 1851 and year != 1855)
  expect runs == [Span(1850, 1850), Span(1852, 1854), Span(1856, 1859)]
  expect Span(1850, 1859).runs_where(_ => false).is_empty()
}
