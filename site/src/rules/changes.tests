import ./samples { document, held, owner }

fn chain() -> Outline {
  Outline.of([
    document(1, "1970", [held("Baron", 1950, 1968)]),
    document(2, "1980", [held("The Baron", 1950, 1968)], under: 1),
    document(3, "1990", [held("Ashby", 1979, 1988)], under: 2),
    document(4, "1985"),
  ])
}

fn shape(outline: Outline) -> List<(Int, Int)> {
  outline.entries.map(entry => (entry.source.id, entry.above.size))
}

test "a source moves with its copies" {
  expect shape(with_move(chain(), 2, none)) == [(1, 0), (2, 0), (3, 1), (4, 0)]
  expect shape(with_move(chain(), 3, 4)) == [(1, 0), (2, 1), (4, 0), (3, 1)]
}

test "a move under a later source, or into its own copies, is refused" {
  expect with_move(chain(), 2, 4) fails :from_the_future(Source { id: 2, .. }, Source { id: 4, .. })
  expect with_move(chain(), 1, 3) fails :inside_itself
  expect with_move(chain(), 1, 1) fails :inside_itself
  expect with_move(chain(), 9, 1) fails :missing
  expect with_move(chain(), 1, 9) fails :missing
}

test "a source can't be redated past its copies, or to before its original" {
  expect with_source(chain(), document(2, "1991", under: 1)) fails :from_the_future(
    Source { id: 3, .. },
    _,
  )
  expect with_source(chain(), document(2, "1969", under: 1)) fails :from_the_future(
    Source { id: 2, .. },
    _,
  )
  expect shape(with_source(chain(), document(2, "1990", under: 1))) == shape(chain())
}

test "removing a source takes its copies too" {
  expect shape(without_branch(chain(), 2)) == [(1, 0), (4, 0)]
}

test "two names for one owner can be merged" {
  merged = with_owner_renamed(chain(), owner("the baron"), owner("BARON"))
  expect merged.sources().flat_map(source => source.tenures.map(tenure => tenure.owner.name))
    == ["BARON", "BARON", "Ashby"]
}
