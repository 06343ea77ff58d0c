import ./drawn { Link, Name, Sketch, beginnings, drawn, mentions, most_apart, who }
import ./samples { document, held }
import ./tellings { tellings }

test "two copies of one original that each bring in an owner are one witness" {
  outline = Outline.of([
    document(1, "1974"),
    document(2, "1988", [held("Ashby", 1979, 1988)], under: 1),
    document(3, "1989", [held("Ashby", 1979, 1980), held("Ashby", 1985, 1988)], under: 1),
  ])
  [trail] = trails(outline, tellings(outline)) else panic("expected one owner")
  expect (trail.sources, trail.witnesses) == (2, 1)
  expect trail.origins.map(found => found.source.id) == [2, 3]
}

test "witnesses to different years of one owner are all in the tally" {
  outline = Outline.of([
    document(1, "1974", [held("Baron", 1950, 1955)]),
    document(2, "1975", [held("Baron", 1960, 1965)]),
  ])
  expect trails(outline, tellings(outline)).map(trail => trail.witnesses) == [2]
}

test "each owner's trail agrees with a model" (sketches: List<Sketch>, links: List<Link>) {
  check(drawn(sketches))
  check(drawn(sketches, links: links))
}

fn check(outline: Outline) {
  (sources, told) = (outline.sources(), tellings(outline))
  all = trails(outline, told)
  for name in Name.all {
    naming = sources.filter(source => mentions(source, name))
    expect all.count(trail => who(trail.owner) == name) == min(naming.size, 1)
    trail = all.first_where(trail => who(trail.owner) == name) else continue

    firsts = naming.filter(source => beginnings(sources, source, name).is_empty())
    witnesses = most_apart(sources, firsts.filter(source => not source.is_doubted))
    expect (trail.sources, trail.witnesses) == (naming.size, witnesses)
    expect trail.origins.map(found => found.source) == firsts.sorted_by(source => source.date.year)
    expect trail.origins.any(found => found.is_earliest)

    // Every claim is under each source where it began, and each repeater is shown or counted.
    about = told.filter(telling => who(telling.tenure.owner) == name)
    for found in trail.origins {
      repeaters = naming
        .filter(source => beginnings(sources, source, name).has(found.source))
        .map(source => source.id)
      grown = about.filter(telling => repeaters.has(telling.source) and telling.growth != [])
      expect found.first == about.filter(telling => telling.source == found.source.id)
      expect found.grown() == grown
      expect found.plain_repeaters() == repeaters.count(id => grown.all(one => one.source != id))
    }
  }
}
