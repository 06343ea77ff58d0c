fn date(text: Str) -> DocumentDate { DocumentDate.read(text) else panic("not a date") }

test "a date is a year, a month or a day" {
  expect date("1974").in_words() == "1974"
  expect date(" 1974-3 ").in_words() == "Mar 1974"
  expect date("1974-12-01").in_words() == "1 Dec 1974"
  expect "{date("1974-3-2")}" == "1974-03-02"
}

test "text that isn't a real year, month or day isn't a date" {
  for text in ["", "74", "c. 1974", "1974-", "1974-13", "1974-02-30", "1974-1-1-1", "-1974"] {
    expect DocumentDate.read(text) is none
  }
}

test "a vague date is neither before nor after a day within it" {
  expect date("1974-03-13").is_after(date("1974-03-12"))
  expect date("1975").is_after(date("1974-12-31"))
  expect not date("1974").is_after(date("1974-03-12"))
  expect not date("1974-03-12").is_after(date("1974"))
}

test "two owners may share the year of a sale, and no more" {
  seller = Span { from: 1950, to: 1965 }
  expect not seller.collides_with(Span { from: 1965, to: 1974 })
  expect not seller.collides_with(Span { from: 1950, to: 1950 })
  expect seller.collides_with(Span { from: 1964, to: 1974 })
  expect seller.collides_with(Span { from: 1960, to: 1960 })
}

type FewYears = Int where 1990 <= it <= 2000

fn span(ends: (FewYears, FewYears)) -> Span {
  Span { from: min(ends.0, ends.1), to: max(ends.0, ends.1) }
}

test "what's left of a span has each of the other years once" (
  whole: (FewYears, FewYears),
  cuts: List<(FewYears, FewYears)>,
) {
  left = span(whole).without(cuts.map(span))
  for year in 1989..=2001 {
    is_left = span(whole).has(year) and not cuts.any(cut => span(cut).has(year))
    expect left.count(part => part.has(year)) == if is_left { 1 } else { 0 }
  }
}
