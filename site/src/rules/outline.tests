import ./samples { document }

test "sources are read from the top down, with the earliest first" {
  outline = Outline.of([
    document(1, "1990", under: 3),
    document(2, "1975"),
    document(3, "1970"),
    document(4, "1980", under: 3),
    document(5, "1999", under: 4),
  ])
  expect outline.sources().map(source => source.id) == [3, 4, 5, 1, 2]
  expect outline.entries.map(entry => entry.above) == [[], [0], [0, 1], [0], []]
}

test "a source can't descend from a later one" {
  expect Outline.of([document(1, "1980"), document(2, "1979", under: 1)]) fails :from_the_future(
    _, _,
  )
  expect Outline.of([document(1, "1980"), document(2, "1980", under: 1)]).entries.size == 2
}

test "a vague date in between doesn't hide a later source" {
  var outline = Outline.of([document(1, "1974-06"), document(2, "1974", under: 1)])
  expect outline.add(document(3, "1974-03", under: 2), 2) fails :from_the_future(_, Source {
    id: 1,
    ..,
  })

  outline.add(document(3, "1974-06-01", under: 2), 2)
}

test "saved sources that break the rules aren't loaded" {
  expect Outline.from_stand_in([document(1, "1980"), document(2, "1981", under: 1)]) is not none
  expect Outline.from_stand_in([document(1, "1980"), document(2, "1979", under: 1)]) is none
  expect Outline.from_stand_in([document(1, "1980"), document(1, "1981")]) is none
  expect Outline.from_stand_in([document(1, "1980", under: 7)]) is none
  expect Outline.from_stand_in([document(1, "1980", under: 1)]) is none
  expect Outline.from_stand_in([document(1, "1980", under: 2), document(2, "1980", under: 1)])
    is none
}

fn ids_above(outline: Outline, id: SourceId) -> List<SourceId> {
  entry = outline.entries[outline.position_of(id) else panic("it isn't there")]
  entry.above.map(up => outline.entries[up].source.id).sorted()
}

test "a source keeps its place, though it also relied on one that's shown lower" {
  outline = Outline.of([
    document(1, "1970"),
    document(2, "1990", under: 1, also: [5]),
    document(3, "1990", under: 1),
    document(4, "1975"),
    document(5, "1980", under: 4),
    document(6, "1995", under: 2),
  ])
  expect outline.sources().map(source => source.id) == [1, 2, 6, 3, 4, 5]
  expect ids_above(outline, 6) == [1, 2, 4, 5] and ids_above(outline, 3) == [1]
}

test "a source that's relied on twice counts once" {
  twice = document(3, "1990", under: 2, also: [1, 2, 1])
  outline = Outline.of([document(1, "1970"), document(2, "1980", under: 1), twice])
  expect twice.links() == [2, 1] and twice.others() == [1] and ids_above(outline, 3) == [1, 2]
}

test "saved sources aren't loaded if what one also relied on breaks the rules" {
  others = [document(1, "1974"), document(2, "1974-05"), document(3, "1974", under: 2)]
  for (added, is_loaded) in [
    (document(4, "1974-05", under: 1, also: [3]), true),
    (document(4, "1974-03", under: 1, also: [2]), false),
    (document(4, "1974-03", under: 1, also: [3]), false),
    (document(4, "1980", also: [1]), false),
    (document(4, "1980", under: 1, also: [4]), false),
    (document(4, "1980", under: 1, also: [9]), false),
  ] {
    expect (Outline.from_stand_in(others[..] + [added]) is not none) == is_loaded
  }

  expect Outline.from_stand_in([
    document(1, "1974"),
    document(2, "1974", under: 3),
    document(3, "1974", under: 1, also: [2]),
  ]) is none
}
