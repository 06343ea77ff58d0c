import ./samples { document }

test "sources are read from the top down, with the earliest first" {
  outline = Outline.of([
    document(1, "1990", under: 3),
    document(2, "1975"),
    document(3, "1970"),
    document(4, "1980", under: 3),
    document(5, "1999", under: 4),
  ])
  expect outline.sources().map(source => source.id) == [3, 4, 5, 1, 2]
  expect outline.entries.map(entry => entry.above) == [[], [0], [0, 1], [0], []]
}

test "a source can't descend from a later one" {
  expect Outline.of([document(1, "1980"), document(2, "1979", under: 1)]) fails :from_the_future(
    _, _,
  )
  expect Outline.of([document(1, "1980"), document(2, "1980", under: 1)]).entries.size == 2
}

test "a vague date in between doesn't hide a later source" {
  var outline = Outline.of([document(1, "1974-06"), document(2, "1974", under: 1)])
  expect outline.add(document(3, "1974-03", under: 2)) fails :from_the_future(_, Source {
    id: 1,
    ..,
  })

  outline.add(document(3, "1974-06-01", under: 2))
}

test "saved sources that break the rules aren't loaded" {
  expect Outline.from_stand_in([document(1, "1980"), document(2, "1981", under: 1)]) is not none
  expect Outline.from_stand_in([document(1, "1980"), document(2, "1979", under: 1)]) is none
  expect Outline.from_stand_in([document(1, "1980"), document(1, "1981")]) is none
  expect Outline.from_stand_in([document(1, "1980", under: 7)]) is none
  expect Outline.from_stand_in([document(1, "1980", under: 1)]) is none
  expect Outline.from_stand_in([document(1, "1980", under: 2), document(2, "1980", under: 1)])
    is none
}
