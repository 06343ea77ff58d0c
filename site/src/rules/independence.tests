fn most_of(witnesses: [List<SourceId>]) -> Int {
  most_independent(witnesses.map(ids => Originals.of(ids) else panic("it has an original")))
}

test "a witness that drew on several originals doesn't shut out those under each" {
  expect most_of([]) == 0 and most_of([[1], [1], [2]]) == 2
  expect most_of([[1, 2, 3], [1], [2]]) == 2
  expect most_of([[2, 3], [1, 2], [3, 4]]) == 2
}

test "three that each share an original with the others are one, though none is common to all" {
  expect most_of([[1, 2], [2, 3], [3, 1]]) == 1
}

fn by_trying_all(witnesses: [List<SourceId>]) -> Int {
  var best = 0
  for mask in 0..1 << witnesses.size {
    var used = List<SourceId>(), count = 0
    for at, ids in witnesses {
      if ((mask >> at) & 1) == 1 {
        used.extend(Set.of(ids).keys())
        count += 1
      }
    }

    if Set.of(used).size == used.size { best = max(best, count) }
  }

  best
}

type Id = Int where 0 <= it <= 8

test "the search finds as many as trying every choice does" (drawn: List<(Id, Id, Id?)>) {
  witnesses: List<List<SourceId>> =
    drawn.first_items(10).map(((a, b, c)) => [Int(a), Int(b), Int(c else a)].list())
  expect most_of(witnesses) == by_trying_all(witnesses)
}

// One witness for each pair of the originals from `first` on, if `is_linked` has that pair.
fn pairs(count: Int, first: Int, is_linked: fn(Int, Int) -> Bool) -> List<List<SourceId>> {
  var found = List<List<SourceId>>()
  for a in 0..count {
    for b in a + 1..count {
      if is_linked(a, b) { found.push([first + a, first + b]) }
    }
  }

  found
}

// Each of these has far too many choices to try.
test "large tangles of witnesses are counted" {
  expect most_of(pairs(21, 0, (_, _) => true)) == 10
  expect most_of(pairs(26, 0, (a, b) => a < 6 and b >= 6)) == 6
  expect most_of(pairs(101, 0, (a, b) => b - a == 1 or b - a == 100)) == 50
  expect most_of(pairs(81, 0, (a, b) => b - a == 9 or (b - a == 1 and b % 9 != 0))) == 40

  var rings = List<List<SourceId>>()
  for ring in 0..20 {
    rings.extend(pairs(5, ring * 5, (a, b) => b - a == 1 or b - a == 4))
  }

  expect most_of(rings) == 40
}
