// The model in tellings.tests checks growth too, on drawn outlines.
import ./drawn { Link, Sketch, drawn }
import ./samples { document, held }
import ./source { Source }
import ./tellings { tellings }

fn growth_in(sources: [Source]) -> List<List<Text>> {
  tellings(Outline.of(sources)).map(telling => telling.growth.map(change => "{change}"))
}

test "each step of a retelling is blamed for just what it changed" {
  sources = [
    document(1, "1974", [held("Baron", 1950, 1968, wording: :rumored, circa: true)]),
    document(2, "1976", [held("Baron", 1950, 1968, wording: :probable, circa: true)], under: 1),
    document(3, "1988", [held("Baron", 1945, 1968)], under: 2),
    document(4, "1996", [held("Baron", 1932, 1970)], under: 3),
  ]
  expect growth_in(sources) == [
    [],
    ["“said to be” becomes “probably”"],
    ["drops “probably”", "drops “circa”", "adds 1945–1949"],
    ["adds 1932–1944", "adds 1969–1970"],
  ]

  last = tellings(Outline.of(sources))[3]
  expect last.origins == [1]
  expect last.stretch == [Span { from: 1932, to: 1949 }, Span { from: 1969, to: 1970 }]
}

test "a copy that's more careful than its source hasn't grown" {
  expect growth_in([
    document(1, "1974", [held("Baron", 1950, 1968)]),
    document(2, "1976", [held("Baron", 1955, 1960, wording: :rumored, circa: true)], under: 1),
  ]) == [[], []]
}

test "a copy is compared with the right one of two spells" {
  spells = [held("Dealer", 1950, 1952, wording: :rumored), held("Dealer", 1970, 1972)]
  expect growth_in([
    document(1, "1974", spells.list()),
    document(2, "1976", spells.reversed(), under: 1),
  ]) == [[], [], [], []]
}

test "a word-for-word copy of a spell that's partly certain hasn't grown" {
  spells = [held("Baron", 1950, 1968, wording: :rumored, circa: true), held("Baron", 1955, 1960)]
  expect growth_in([
    document(1, "1974", spells.list()),
    document(2, "1976", spells.list(), under: 1),
  ]) == [[], [], [], []]
}

test "a copy that joins a hedged spell to a longer, certain one drops the hedge" {
  spells = [held("Baron", 1945, 1949, wording: :rumored, circa: true), held("Baron", 1950, 1968)]
  expect growth_in([
    document(1, "1974", spells.list()),
    document(2, "1976", [held("Baron", 1945, 1968)], under: 1),
  ]) == [[], [], ["drops “said to be”", "drops “circa”"]]
}

test "a hedge is dropped even if a source in between left its years out" {
  expect growth_in([
    document(1, "1974", [held("Baron", 1945, 1949, wording: :rumored), held("Baron", 1950, 1968)]),
    document(2, "1976", [held("Baron", 1950, 1968)], under: 1),
    document(3, "1980", [held("Baron", 1945, 1968)], under: 2),
  ]) == [[], [], [], ["drops “said to be”"]]
}

test "a copy that moves a spell to other years is compared with the closest one" {
  expect growth_in([
    document(1, "1974", [
      held("Dealer", 1940, 1942),
      held("Dealer", 1950, 1952, wording: :rumored),
    ]),
    document(2, "1976", [held("Dealer", 1953, 1954)], under: 1),
    document(3, "1977", [held("Dealer", 1943, 1944)], under: 1),
  ]) == [[], [], ["drops “said to be”", "adds 1953–1954"], ["adds 1943–1944"]]
}

test "a claim from two sources is compared with both, and goes back to both" {
  sources = [
    document(1, "1974", [held("Baron", 1950, 1968, wording: :rumored)]),
    document(2, "1980", [held("Baron", 1960, 1970)]),
    document(3, "1990", [held("Baron", 1945, 1970)], under: 2, also: [1]),
    document(4, "1991", [held("Baron", 1960, 1968)], under: 1, also: [2]),
  ]
  expect growth_in(sources) == [[], [], [], ["drops “said to be”", "adds 1945–1949"]]
  last = tellings(Outline.of(sources))[3]
  expect last.origins == [1, 2] and last.stretch == [Span { from: 1945, to: 1949 }]
}

test "a word-for-word copy is never accused of a change" (
  sketches: List<Sketch>,
  links: List<Link>,
) {
  sources = drawn(sketches, links: links).sources()
  for source in sources {
    for parent in sources {
      copied = document(99, "2020", source.tenures, under: parent.id, also: [source.id])
      all = tellings(Outline.of(sources + [copied]))
      expect all.filter(telling => telling.source == 99).all(telling => telling.growth.is_empty())
    }
  }
}
