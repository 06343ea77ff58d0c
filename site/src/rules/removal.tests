import ./drawn {
  Compiler, Link, Name, Sketch, Spell, ancestors, drawn, drawn_as_compilers, drawn_as_siblings,
  most_apart, parents, testifying,
}
import ./samples { document, held }

// Each source from the top down, with the one that it's nested under and its "Also relied on".
fn links_without(sources: [Source], id: SourceId) -> List<(Int, Int?, List<Int>)> {
  without_only_this_one(Outline.of(sources), id)
    .sources()
    .map(source => (source.id, source.relied_on, source.also_relied_on))
}

test "a copy moves up with all that's under it, and takes each of the other links once" {
  also: List<List<Int>> = [[], [1], [2], [2, 1], [3, 2, 2]]
  sources = [
    document(1, "1974"),
    document(2, "1985"),
    document(3, "1990", under: 1, also: [2]),
    document(4, "2000", under: 3, also: also[each(0..also.size)]),
    document(5, "2010", under: 4),
  ]
  expect links_without(sources, 3) == [(1, none, []), (4, 1, [2]), (5, 4, []), (2, none, [])]
}

test "an original's copy goes under the highest that it also relied on, or becomes an original" {
  // 3 is higher than 4, though it's later.
  sources = [
    document(1, "1942"),
    document(2, "1970"),
    document(3, "1985", under: 2),
    document(4, "1974"),
    document(5, "1990", under: 1, also: [4, 3]),
    document(6, "1991", under: 1),
  ]
  expect links_without(sources, 1)
    == [(2, none, []), (3, 2, []), (5, 3, [4]), (4, none, []), (6, none, [])]
}

test "a source that also relied on the removed one stays where it's nested" {
  sources = [
    document(1, "1974"),
    document(2, "1980"),
    document(3, "1990", under: 1, also: [2]),
    document(4, "2000", under: 2, also: [3]),
  ]
  expect links_without(sources, 3) == [(1, none, []), (2, none, []), (4, 2, [1])]
  expect links_without(sources, 2) == [(1, none, []), (3, 1, []), (4, 3, [])]
}

test "a source that isn't there can't be removed" {
  expect links_without([document(1, "1974")], 2) fails :missing
}

test "a copy doesn't become a witness to what it repeated, even from afar or from a doubted source" {
  baron = held("Baron", 1950, 1968)
  sources = [
    document(1, "1970"),
    document(2, "1974", [baron], under: each(none, some(1)), is_doubted: each(false, true)),
    document(3, "1980", under: 2),
    document(4, "1990", [baron], under: 3),
  ]
  expect links_without(sources, 2) fails :new_witness(Source { id: 2, .. }, Source { id: 4, .. }, _)
}

test "a source can go if its copy has the claim from another too, but not because that's doubted" {
  baron = held("Baron", 1950, 1968)
  twins = [document(1, "1974", [baron]), document(2, "1974", [baron])]
  expect links_without(twins[..] + [document(3, "1990", [baron], under: 2, also: [1])], 2)
    == [(1, none, []), (3, 1, [])]
  expect links_without(
    twins[..] + [document(3, "1990", [baron], under: 2, is_doubted: true)],
    2,
  ) fails :new_witness(_, Source { id: 3, .. }, _)
}

test "two copies don't become independent witnesses to one owner, even in different years" {
  sources = [
    document(1, "1942"),
    document(2, "1990", [held("Cole", 1980, 1984)], under: 1),
    document(
      3,
      "1991",
      [held("Cole", each(1984, 1985), 1990)],
      under: 1,
      is_doubted: each(false, true),
    ),
  ]
  expect links_without(sources, 1) fails :more_witnesses(Source { id: 1, .. }, _)
}

test "a lone removal is refused if one year would gain a witness, though the tally wouldn't" {
  // 5 and 6 make a tally of 2, and with 3 or 4 there can't be more.
  sources = [
    document(0, "1940"),
    document(1, "1941"),
    document(2, "1942"),
    document(3, "1990", [held("Cole", 1980, 1985)], under: 0, also: [1]),
    document(4, "1990", [held("Cole", 1985, 1990)], under: 0, also: [2]),
    document(5, "1990", [held("Cole", 1950, 1955)], under: 1),
    document(6, "1990", [held("Cole", 1950, 1955)], under: 2),
  ]
  expect links_without(sources, 0) fails :more_witnesses(_, _)
}

test "a lone removal is refused for a gain that only shows while others are doubted" {
  // With 5 and 6 cleared, there would be two witnesses both before and after.
  cole = held("Cole", 1980, 1985)
  sources = [
    document(0, "1940"),
    document(1, "1941"),
    document(2, "1942"),
    document(3, "1990", [cole], under: 0, also: [1]),
    document(4, "1990", [cole], under: 0, also: [2]),
    document(5, "1990", [cole], under: 1, is_doubted: true),
    document(6, "1990", [cole], under: 2, is_doubted: true),
  ]
  expect links_without(sources, 0) fails :more_witnesses(_, _)
  expect links_without(cleared(sources), 0) succeeds
}

test "copies that speak for different owners can become originals" {
  sources = [
    document(1, "1942"),
    document(2, "1990", [held("Cole", 1980, 1990)], under: 1),
    document(3, "1991", [held("Marsh", 1970, 1980)], under: 1),
  ]
  expect links_without(sources, 1) == [(2, none, []), (3, none, [])]
}

fn ids(sources: [Source]) -> List<SourceId> { sources.map(source => source.id).sorted() }

// What the removal asks for, given the sources from the top down.
fn asked_for(sources: [Source], removed: Source) -> List<Source> {
  var after = List<Source>()
  for source in sources.filter(one => one != removed) {
    var kept = parents(sources, source)
    if kept.has(removed) { kept.extend(parents(sources, removed)) }
    kept.retain(up => up != removed)
    relied_on = if source.relied_on != removed.id {
      source.relied_on
    } else if removed.relied_on is not none {
      removed.relied_on
    } else {
      kept.first()?.id
    }

    also_relied_on = ids(sources.filter(up => kept.has(up) and relied_on != up.id))
    after.push(Source { ..source, relied_on, also_relied_on })
  }

  after
}

fn in_one_order(sources: [Source]) -> List<Source> {
  sources
    .map(source => Source { ..source, also_relied_on: source.also_relied_on.sorted() })
    .sorted_by(source => source.id)
}

fn witnesses_in(sources: [Source], name: Name, years: [Int]) -> List<Source> {
  present = years.flat_map(year => testifying(sources, year))
  sources.filter(source => present.has((source, name)))
}

// Whether an owner has a new witness or more independent ones, in one year or in them all.
fn adds_support(before: [Source], after: [Source]) -> Bool {
  years = List.filled_by(7, at => 1990 + at)
  for name in Name.all {
    for when in years.map(year => [year].list()) + [years] {
      (was, now) = (witnesses_in(before, name, when), witnesses_in(after, name, when))
      if ids(now).any(id => not ids(was).has(id)) { return true }
      if most_apart(after, now) > most_apart(before, was) { return true }
    }
  }

  false
}

fn cleared(sources: [Source]) -> List<Source> {
  sources.map(source => Source { ..source, is_doubted: false })
}

fn expect_as_asked(outline: Outline, removed: Source) {
  sources = outline.sources()
  wanted = asked_for(sources, removed)
  if adds_support(sources, wanted) or adds_support(cleared(sources), cleared(wanted)) {
    expect without_only_this_one(outline, removed.id) fails :new_witness(_, _, _)
      | :more_witnesses(_, _)
    return
  }

  after = without_only_this_one(outline, removed.id).sources()
  expect in_one_order(after) == in_one_order(wanted)
  for source in after {
    was = outline.find(source.id) else panic("no source appears")
    expect ids(ancestors(after, source)) == ids(ancestors(sources, was).filter(up => up != removed))
  }
}

test "each source of a drawn outline is removed as a model removes it, unless that adds support" (
  sketches: List<Sketch>,
  siblings: List<(Spell, Sketch)>,
  links: List<Link>,
  compilers: List<Compiler>,
) {
  set_time_limit(120s)
  for outline in [
    drawn(sketches, links: links),
    drawn(sketches.map(sketch => Sketch { ..sketch, spells: [] }), links: links),
    drawn_as_siblings(siblings, links: links),
    drawn_as_compilers(compilers),
  ] {
    for removed in outline.sources() { expect_as_asked(outline, removed) }
  }
}
