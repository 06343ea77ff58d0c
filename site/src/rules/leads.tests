import ./samples { document, held }
import ./tellings { tellings }

fn leads_of(sources: [Source]) -> List<Lead> {
  outline = Outline.of(sources)
  leads(outline, tellings(outline))
}

test "leads are ranked by the years at stake, and a mere copy isn't one" {
  found = leads_of([
    document(1, "1974", [held("Baron", 1950, 1968), held("Dealer", 1968, 1974)]),
    document(2, "1980", [held("Baron", 1932, 1968), held("Dealer", 1968, 1974)], under: 1),
    document(3, "1966", [held("Restorer", 1963, 1966)]),
    document(4, "1990", [held("Ashby", 1981, 1990)], under: 2, is_doubted: true),
  ])
  expect found.map(lead => (lead.source.id, lead.sole_years, lead.disputed_years, lead.repeaters))
    == [(1, 21, 4, 1), (4, 10, 0, 0), (3, 0, 4, 0)]
}

test "an original with the very dates of an earlier source may be a copy of it" {
  found = leads_of([
    document(1, "1974", [held("Baron", 1950, 1968)]),
    document(2, "1980", [held("Baron", 1950, 1968)]),
    document(3, "1990", [held("Baron", 1950, 1967)]),
  ])
  expect found.map(lead => (lead.source.id, lead.lookalike?.id)) == [(1, none), (2, 1), (3, none)]
}
