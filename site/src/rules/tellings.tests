import ./samples { document, held }

fn growth_in(sources: [Source]) -> List<List<Text>> {
  tellings(Outline.of(sources)).map(telling => telling.growth.map(change => "{change}"))
}

test "each step of a retelling is blamed for just what it changed" {
  sources = [
    document(1, "1974", [held("Baron", 1950, 1968, wording: :rumored, circa: true)]),
    document(2, "1976", [held("Baron", 1950, 1968, wording: :probable, circa: true)], under: 1),
    document(3, "1988", [held("Baron", 1945, 1968)], under: 2),
    document(4, "1996", [held("Baron", 1932, 1970)], under: 3),
  ]
  expect growth_in(sources) == [
    [],
    ["“said to be” becomes “probably”"],
    ["drops “probably”", "drops “circa”", "adds 1945–1949"],
    ["adds 1932–1944", "adds 1969–1970"],
  ]

  last = tellings(Outline.of(sources))[3]
  expect last.first_source() == 1 and last.via == [1, 2, 3]
  expect last.stretch == [Span { from: 1932, to: 1949 }, Span { from: 1969, to: 1970 }]
}

test "a copy that's more careful than its source hasn't grown" {
  expect growth_in([
    document(1, "1974", [held("Baron", 1950, 1968)]),
    document(2, "1976", [held("Baron", 1955, 1960, wording: :rumored, circa: true)], under: 1),
  ]) == [[], []]
}

test "a copy is compared with the right one of two spells" {
  spells = [held("Dealer", 1950, 1952, wording: :rumored), held("Dealer", 1970, 1972)]
  expect growth_in([
    document(1, "1974", spells.list()),
    document(2, "1976", spells.reversed(), under: 1),
  ]) == [[], [], [], []]
}

test "doubt reaches only the claims that passed through the doubted source" {
  all = tellings(Outline.of([
    document(1, "1974", [held("Baron", 1950, 1968)]),
    document(2, "1980", [held("Baron", 1950, 1968)], under: 1, is_doubted: true),
    document(3, "1988", [held("Baron", 1950, 1968), held("Ashby", 1979, 1988)], under: 2),
    document(4, "1990", [held("Baron", 1950, 1968)], under: 1),
  ]))
  expect all.map(telling => telling.is_doubted) == [false, true, true, false, false]
}

test "owners are in the order of their first tellings" {
  all = tellings(Outline.of([
    document(1, "1988", [held("Ashby", 1979, 1988), held("Baron", 1950, 1968)]),
    document(2, "1990", [held("ASHBY", 1900, 1988)], under: 1),
  ]))
  expect owners(all).map(owner => owner.name) == ["Baron", "Ashby"]
}
