import ./drawn { Link, Sketch, ancestors, drawn, parents }
import ./samples { document }

// Each source from the top down, with the one that it's nested under and its "Also relied on".
fn links_without(sources: [Source], id: SourceId) -> List<(Int, Int?, List<Int>)> {
  without_source(Outline.of(sources), id)
    .sources()
    .map(source => (source.id, source.relied_on, source.also_relied_on))
}

test "a copy moves up with all that's under it, and takes each of the other links once" {
  also: List<List<Int>> = [[], [1], [2], [2, 1], [3, 2, 2]]
  sources = [
    document(1, "1974"),
    document(2, "1985"),
    document(3, "1990", under: 1, also: [2]),
    document(4, "2000", under: 3, also: also[each(0..also.size)]),
    document(5, "2010", under: 4),
  ]
  expect links_without(sources, 3) == [(1, none, []), (4, 1, [2]), (5, 4, []), (2, none, [])]
}

test "an original's copy goes under the highest that it also relied on, or becomes an original" {
  // 3 is higher than 4, though it's later.
  sources = [
    document(1, "1942"),
    document(2, "1970"),
    document(3, "1985", under: 2),
    document(4, "1974"),
    document(5, "1990", under: 1, also: [4, 3]),
    document(6, "1991", under: 1),
  ]
  expect links_without(sources, 1)
    == [(2, none, []), (3, 2, []), (5, 3, [4]), (4, none, []), (6, none, [])]
}

test "a source that also relied on it stays where it's nested" {
  sources = [
    document(1, "1974"),
    document(2, "1980"),
    document(3, "1990", under: 1, also: [2]),
    document(4, "2000", under: 2, also: [3]),
  ]
  expect links_without(sources, 3) == [(1, none, []), (2, none, []), (4, 2, [1])]
  expect links_without(sources, 2) == [(1, none, []), (3, 1, []), (4, 3, [])]
}

test "a source that isn't there can't be removed" {
  expect links_without([document(1, "1974")], 2) fails :missing
}

fn ids(sources: [Source]) -> List<SourceId> { sources.map(source => source.id).sorted() }

// What the removal asks for, given the sources from the top down.
fn asked_for(sources: [Source], removed: Source) -> List<Source> {
  var after = List<Source>()
  for source in sources.filter(one => one != removed) {
    var kept = parents(sources, source)
    if kept.has(removed) { kept.extend(parents(sources, removed)) }
    kept.retain(up => up != removed)
    relied_on = if source.relied_on != removed.id {
      source.relied_on
    } else if removed.relied_on is not none {
      removed.relied_on
    } else {
      kept.first()?.id
    }

    also_relied_on = ids(sources.filter(up => kept.has(up) and relied_on != up.id))
    after.push(Source { ..source, relied_on, also_relied_on })
  }

  after
}

fn in_one_order(sources: [Source]) -> List<Source> {
  sources
    .map(source => Source { ..source, also_relied_on: source.also_relied_on.sorted() })
    .sorted_by(source => source.id)
}

fn expect_as_asked(outline: Outline, removed: Source) {
  sources = outline.sources()
  wanted = asked_for(sources, removed)
  after = without_source(outline, removed.id).sources()
  expect in_one_order(after) == in_one_order(wanted)
  for source in after {
    was = outline.find(source.id) else panic("no source appears")
    expect ids(ancestors(after, source)) == ids(ancestors(sources, was).filter(up => up != removed))
  }
}

test "each source of a drawn outline is removed as a model removes it" (
  sketches: List<Sketch>,
  links: List<Link>,
) {
  outline = drawn(sketches, links: links)
  for removed in outline.sources() { expect_as_asked(outline, removed) }
}
