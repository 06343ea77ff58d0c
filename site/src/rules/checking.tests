import ./drawn { Name, Sketch, Spell, drawn_as_siblings, is_one_witness, testifying, top }
import ./leads { leads }
import ./outline { Outline }
import ./samples { document, held }
import ./source { Source }
import ./tellings { tellings }
import ./witnesses { testimony }

// Each entry's sources, and its years at stake.
fn listed(outline: Outline) -> List<(List<SourceId>, Int)> {
  worth_checking(leads(outline, tellings(outline)), testimony(outline)).map(priority => {
    ids: List<SourceId> = match priority {
      :alone(lead) => [lead.source.id]
      :together(shared) => shared.copies
    }

    (ids, priority.years_at_stake())
  })
}

test "an entry has all its owner's shared years, and just the copies that testify in them" {
  outline = Outline.of([
    document(9, "1970", is_doubted: true),
    document(1, "1993", [held("Marsh", 1980, 1981), held("Ashby", 1985, 1985)], under: 9),
    document(2, "1992", [held("Marsh", 1970, 1972), held("marsh", 1980, 1981)], under: 9),
    document(3, "1991", [held("Marsh", 1970, 1972), held("Ashby", 1985, 1985)], under: 9),
    document(4, "1990", [held("Marsh", 1960, 1960)], under: 9),
    document(5, "1990", [held("Marsh", 1970, 1972)], under: 9, is_doubted: true),
  ])
  expect listed(outline) == [([3, 2, 1], 5), ([4], 1), ([3, 1], 1)]
}

fn model_shared(sources: [Source], original: Source, name: Name) -> (List<SourceId>, Int)? {
  var copies = List<Source>(), years = 0
  for year in 1990..=1996 {
    present = testifying(sources, year)
    if is_one_witness(sources, present)
        and (top(sources, present[0].0), present[0].1) == (original.id, name)
        and present.any(((source, _)) => source != present[0].0) {
      copies.extend(present.map(((source, _)) => source))
      years += 1
    }
  }

  if years == 0 { return none }
  (sources.filter(source => copies.has(source)).map(source => source.id), years)
}

test "the shared witnesses and their ranks agree with a model" (sketches: List<(Spell, Sketch)>) {
  outline = drawn_as_siblings(sketches)
  (sources, found) = (outline.sources(), listed(outline))
  shared =
    sources.flat_map(original => Name.all.filter_map(name => model_shared(sources, original, name)))
  expect found.filter(((ids, _)) => ids.size > 1).sorted() == shared.sorted()

  alone = leads(outline, tellings(outline)).filter(lead => lead.years_at_stake() > 0)
  expect found.filter(((ids, _)) => ids.size == 1).map(((ids, _)) => ids[0])
    == alone.map(lead => lead.source.id)
  expect found == found.sorted_by(((ids, years)) => (-years, ids.size > 1))
}
