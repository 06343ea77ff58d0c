import ./drawn { Sketch, ancestors, drawn, has_year, mentions, who }
import ./samples { document, held }
import ./tellings { tellings }

fn leads_of(sources: [Source]) -> List<Lead> {
  outline = Outline.of(sources)
  leads(outline, tellings(outline))
}

test "leads are ranked by the years at stake, and a mere copy isn't one" {
  found = leads_of([
    document(1, "1974", [held("Baron", 1950, 1968), held("Dealer", 1968, 1974)]),
    document(2, "1980", [held("Baron", 1932, 1968), held("Dealer", 1968, 1974)], under: 1),
    document(3, "1966", [held("Restorer", 1963, 1966)]),
    document(4, "1990", [held("Ashby", 1981, 1990)], under: 2, is_doubted: true),
  ])
  expect found.map(lead => (lead.source.id, lead.sole_years, lead.disputed_years, lead.repeaters))
    == [(1, 21, 4, 1), (4, 10, 0, 0), (3, 0, 4, 0)]
}

test "an original with the very dates of an earlier source may be a copy of it" {
  found = leads_of([
    document(1, "1974", [held("Baron", 1950, 1968)]),
    document(2, "1980", [held("Baron", 1950, 1968)]),
    document(3, "1990", [held("Baron", 1950, 1967)]),
  ])
  expect found.map(lead => (lead.source.id, lead.lookalike?.id)) == [(1, none), (2, 1), (3, none)]
}

// A source's claims about the owners that nothing above it names.
fn own_claims(sources: [Source], source: Source) -> List<Tenure> {
  source.tenures.filter(
    tenure => not ancestors(sources, source).any(up => mentions(up, who(tenure.owner)))
  )
}

fn are_rivals(a: Tenure, b: Tenure) -> Bool {
  who(a.owner) != who(b.owner) and a.years.to != b.years.from and b.years.to != a.years.from
}

// The years that rest on a source alone, the years that others dispute, and its repeaters.
fn model_stakes(sources: [Source], source: Source) -> (Int, Int, Int) {
  own = own_claims(sources, source)
  others = sources
    .filter(other => other != source and not other.is_doubted)
    .flat_map(other => own_claims(sources, other))
  var sole = 0, disputed = 0
  for year in 1990..=1996 {
    mine = own.filter(tenure => has_year(tenure, year))
    theirs = others.filter(tenure => has_year(tenure, year))
    if not mine.is_empty() and theirs.is_empty() { sole += 1 }
    if mine.any(a => theirs.any(b => are_rivals(a, b))) { disputed += 1 }
  }

  repeaters = sources.count(other => {
    ancestors(sources, other).has(source) and own.any(tenure => mentions(other, who(tenure.owner)))
  })

  (sole, disputed, repeaters)
}

test "the leads and their order agree with a model" (sketches: List<Sketch>) {
  sources = drawn(sketches).sources()
  expected = sources
    .filter(source => not own_claims(sources, source).is_empty())
    .map(source => (source.id, model_stakes(sources, source)))
    .sorted_by(((_, stakes)) => (-stakes.0 - stakes.1, -stakes.2))
  expect leads_of(sources)
      .map(lead => (lead.source.id, (lead.sole_years, lead.disputed_years, lead.repeaters)))
    == expected
}

test "each original that echoes an earlier source is pointed to the earliest" (
  sketches: List<Sketch>,
) {
  sources = drawn(sketches).sources()
  found = leads_of(sources)
  for source in sources {
    echoed = sources.filter(other => {
      source.relied_on is none
        and other.date.year < source.date.year
        and other.tenures.any(
          a => source.tenures.any(b => who(a.owner) == who(b.owner) and a.years == b.years)
        )
    })

    lead = found.first_where(lead => lead.source == source)
    expect lead?.lookalike == echoed.min_by(other => other.date.year)
  }
}
