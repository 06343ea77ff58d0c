import ./outline { Outline }
import ./samples { document, held }
import ./source { Source }
import ./tellings { tellings }

fn cited(side: Side) -> Text { side.tellings.map(telling => "{telling.source}").join(", ") }

fn listed(sources: [Source]) -> List<Text> {
  contradictions(tellings(Outline.of(sources)))
    .map(found => "{found.years}: {cited(found.one)} and {cited(found.other)}")
}

test "a contradiction is listed once, however often it's copied" {
  copy_of_letter = document(2, "1980", [held("Baron", 1950, 1968)], under: 1)
  restorer = document(3, "1976", [held("Restorer", 1963, 1966)])
  expect listed([document(1, "1974", [held("Baron", 1950, 1968)]), copy_of_letter, restorer])
    == ["1963–1966: 1 and 3"]
  expect listed([
    document(1, "1974", [held("Baron", 1950, 1968)], is_doubted: true),
    copy_of_letter,
    restorer,
  ]) == []
}

test "a copy that stretches a claim into someone else's years contradicts them" {
  expect listed([
    document(1, "1974", [held("Baron", 1950, 1968)]),
    document(2, "1980", [held("Baron", 1932, 1968)], under: 1),
    document(3, "1990", [held("Baron", 1932, 1968)], under: 2),
    document(4, "1995", [held("Excavator", 1930, 1935)]),
  ]) == ["1932–1935: 2 and 4"]
}

test "witnesses who take the same side of a dispute are listed together" {
  expect listed([
    document(1, "1974", [held("Baron", 1950, 1968)]),
    document(2, "1975", [held("Restorer", 1963, 1966)]),
    document(3, "1976", [held("Baron", 1960, 1970)]),
    document(4, "1977", [held("Restorer", 1965, 1969)]),
    document(5, "1978", [held("Restorer", 1952, 1953)]),
  ]) == ["1952–1953: 1 and 5", "1963–1969: 1, 3 and 2, 4"]
}
