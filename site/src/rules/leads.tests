import ./drawn {
  Link, Sketch, ancestors, drawn, has_year, mentions, own_claims, share_an_original, who,
}
import ./samples { document, held }
import ./tellings { tellings }

fn leads_of(sources: [Source]) -> List<Lead> {
  outline = Outline.of(sources)
  leads(outline, tellings(outline))
}

test "leads are ranked by the years at stake, and a mere copy isn't one" {
  found = leads_of([
    document(1, "1974", [held("Baron", 1950, 1968), held("Dealer", 1968, 1974)]),
    document(2, "1980", [held("Baron", 1932, 1968), held("Dealer", 1968, 1974)], under: 1),
    document(3, "1966", [held("Restorer", 1963, 1966)]),
    document(4, "1990", [held("Ashby", 1981, 1990)], under: 2, is_doubted: true),
  ])
  expect found.map(
    lead => (lead.source.id, lead.sole_years.size, lead.disputed_years.size, lead.repeaters)
  ) == [(1, 21, 4, 1), (4, 10, 0, 0), (3, 0, 4, 0)]
}

test "an original with the very dates of an earlier source may be a copy of it" {
  found = leads_of([
    document(1, "1974", [held("Baron", 1950, 1968)]),
    document(2, "1980", [held("Baron", 1950, 1968)]),
    document(3, "1990", [held("Baron", 1950, 1967)]),
  ])
  expect found.map(lead => (lead.source.id, lead.lookalike?.id)) == [(1, none), (2, 1), (3, none)]
}

fn are_rivals(a: Tenure, b: Tenure) -> Bool {
  who(a.owner) != who(b.owner) and a.years.to != b.years.from and b.years.to != a.years.from
}

// The years that rest on a source alone, the years that others dispute, and its repeaters.
fn model_stakes(sources: [Source], source: Source) -> (Int, Int, Int) {
  own = own_claims(sources, source)
  others = sources
    .filter(other => other != source and not other.is_doubted)
    .flat_map(other => own_claims(sources, other))
  var sole = 0, disputed = 0
  for year in 1990..=1996 {
    mine = own.filter(tenure => has_year(tenure, year))
    theirs = others.filter(tenure => has_year(tenure, year))
    if not mine.is_empty() and theirs.is_empty() { sole += 1 }
    if mine.any(a => theirs.any(b => are_rivals(a, b))) { disputed += 1 }
  }

  repeaters = sources.count(other => {
    ancestors(sources, other).has(source) and own.any(tenure => mentions(other, who(tenure.owner)))
  })

  (sole, disputed, repeaters)
}

test "the leads and their order agree with a model" (sketches: List<Sketch>, links: List<Link>) {
  expect_the_models_leads(drawn(sketches).sources())
  expect_the_models_leads(drawn(sketches, links: links).sources())
}

fn expect_the_models_leads(sources: [Source]) {
  expected = sources
    .filter(source => not own_claims(sources, source).is_empty())
    .map(source => (source.id, model_stakes(sources, source)))
    .sorted_by(((_, stakes)) => (-stakes.0 - stakes.1, -stakes.2))
  expect leads_of(sources).map(
    lead => (lead.source.id, (lead.sole_years.size, lead.disputed_years.size, lead.repeaters))
  ) == expected
}

// What each source may have copied, by the ids of both, in the outline's order.
fn model_lookalikes(sources: [Source]) -> List<(SourceId, SourceId)> {
  var found = List<(SourceId, SourceId)>()
  for at, source in sources {
    var echoed = List<Source>()
    for place, other in sources {
      is_before =
        source.date.is_after(other.date) or (place < at and not other.date.is_after(source.date))
      is_shared = own_claims(sources, source)
        .any(a => other.tenures.any(b => who(a.owner) == who(b.owner) and a.years == b.years))
      if is_before and is_shared and not share_an_original(sources, source, other) {
        echoed.push(other)
      }
    }

    earliest = echoed.first_where(one => not echoed.any(other => one.date.is_after(other.date)))
    if earliest is some(one) { found.push((source.id, one.id)) }
  }

  found
}

fn expect_the_models_lookalikes(sources: [Source]) {
  listed = leads_of(sources).filter_map(lead => (lead.source.id, try lead.lookalike?.id))
  expect listed.sorted() == model_lookalikes(sources).sorted()
}

test "each source that echoes another line is pointed to the earliest" (
  sketches: List<Sketch>,
  links: List<Link>,
) {
  expect_the_models_lookalikes(drawn(sketches).sources())
  expect_the_models_lookalikes(drawn(sketches, links: links).sources())
}

// Drawn outlines seldom have the very same claim three times, and their dates have no months.
test "three sources with one claim are pointed to the earliest, however they're dated and nested" {
  dates: List<Text> = ["1996", "1997", "1997-03", "1997-06"]
  claims: List<Tenure> = [held("Ann Lee", 1990, 1993)]
  tops = [document(4, "1996"), document(5, "1997-03")]
  var ways = List<(Text, SourceId?, List<SourceId>)>()
  for date in dates {
    for under in [none, some(4), some(5)] { ways.push((date, under, [])) }
    ways.push((date, 4, [5]))
  }

  for a in ways {
    for b in ways {
      for c in ways {
        three = [
          document(1, a.0, claims, under: a.1, also: a.2),
          document(2, b.0, claims, under: b.1, also: b.2),
          document(3, c.0, claims, under: c.1, also: c.2),
        ]
        outline = Outline.of(tops[..] + three) catch _ { continue }
        expect_the_models_lookalikes(outline.sources())
      }
    }
  }
}
