// The model in tellings.tests checks doubt too, on drawn outlines.
import ./samples { document, held }
import ./source { SourceId }
import ./tellings { tellings }

test "doubt reaches only the claims that passed through the doubted source" {
  all = tellings(Outline.of([
    document(1, "1974", [held("Baron", 1950, 1968)]),
    document(2, "1980", [held("Baron", 1950, 1968)], under: 1, is_doubted: true),
    document(3, "1988", [held("Baron", 1950, 1968), held("Ashby", 1979, 1988)], under: 2),
    document(4, "1990", [held("Baron", 1950, 1968)], under: 1),
  ]))
  expect all.map(telling => telling.is_doubted) == [false, true, true, false, false]
}

test "a claim that was also taken from higher up doesn't rest on the source in between" {
  also: List<SourceId> = if each(false, true) { [1] } else { [] }
  all = tellings(Outline.of([
    document(1, "1974", [held("Baron", 1950, 1968)]),
    document(2, "1980", [held("Baron", 1950, 1968, wording: :rumored)], under: 1, is_doubted: true),
    document(3, "1990", [held("Baron", 1950, 1968)], under: 2, also: also),
  ]))
  expect all[2].is_doubted == also.is_empty() and all[2].growth.is_empty() != also.is_empty()
}

test "a route that doesn't name the owner clears no doubt" {
  all = tellings(Outline.of([
    document(1, "1974", [held("Baron", 1950, 1968)], is_doubted: true),
    document(2, "1980"),
    document(3, "1990", [held("Baron", 1950, 1968)], under: 2, also: [1]),
  ]))
  expect all[1].is_doubted
}
