import ./drawn {
  Compiler, Link, Name, Sketch, Spell, drawn_as_compilers, drawn_as_siblings, is_one_witness,
  originals, testifying,
}
import ./leads { leads }
import ./outline { Outline }
import ./samples { document, held }
import ./source { Source }
import ./tellings { tellings }
import ./witnesses { testimony }

// Each entry's sources, and its years at stake.
fn listed(outline: Outline) -> List<(List<SourceId>, Int)> {
  worth_checking(leads(outline, tellings(outline)), testimony(outline)).map(priority => {
    ids: List<SourceId> = match priority {
      :alone(lead) => [lead.source.id]
      :together(shared) => shared.copies
    }

    (ids, priority.years_at_stake())
  })
}

test "an entry has all its owner's shared years, and just the copies that testify in them" {
  outline = Outline.of([
    document(9, "1970", is_doubted: true),
    document(1, "1993", [held("Marsh", 1980, 1981), held("Ashby", 1985, 1985)], under: 9),
    document(2, "1992", [held("Marsh", 1970, 1972), held("marsh", 1980, 1981)], under: 9),
    document(3, "1991", [held("Marsh", 1970, 1972), held("Ashby", 1985, 1985)], under: 9),
    document(4, "1990", [held("Marsh", 1960, 1960)], under: 9),
    document(5, "1990", [held("Marsh", 1970, 1972)], under: 9, is_doubted: true),
  ])
  expect listed(outline) == [([3, 2, 1], 5), ([4], 1), ([3, 1], 1)]
}

// Where each copy relied on one source, an entry is for an owner and an original.
fn model_shared(sources: [Source], original: Source, name: Name) -> (List<SourceId>, Int)? {
  var copies = List<Source>(), years = 0
  for year in 1990..=1996 {
    present = testifying(sources, year)
    if is_one_witness(sources, present)
        and (originals(sources, present[0].0)[0], present[0].1) == (original.id, name)
        and present.any(((source, _)) => source != present[0].0) {
      copies.extend(present.map(((source, _)) => source))
      years += 1
    }
  }

  if years == 0 { return none }
  (sources.filter(source => copies.has(source)).map(source => source.id), years)
}

test "the shared witnesses and their ranks agree with a model" (sketches: List<(Spell, Sketch)>) {
  outline = drawn_as_siblings(sketches)
  (sources, found) = (outline.sources(), listed(outline))
  shared =
    sources.flat_map(original => Name.all.filter_map(name => model_shared(sources, original, name)))
  expect found.filter(((ids, _)) => ids.size > 1).sorted() == shared.sorted()

  alone = leads(outline, tellings(outline)).filter(lead => lead.years_at_stake() > 0)
  expect found.filter(((ids, _)) => ids.size == 1).map(((ids, _)) => ids[0])
    == alone.map(lead => lead.source.id)
  expect found == found.sorted_by(((ids, years)) => (-years, ids.size > 1))
}

test "copies are named together only while no two of them are independent" {
  (early, late) = (held("Cole", 1980, 1982), held("Cole", 1985, 1986))
  outline = Outline.of([
    document(1, "1970"),
    document(2, "1971"),
    document(3, "1990", [early], under: 1),
    document(4, "1991", [early, late], under: 1, also: [2]),
    document(5, "1992", [late], under: 2),
  ])
  expect listed(outline) == [([3, 4], 3), ([4, 5], 2)]
}

fn check_shared(outline: Outline) {
  sources = outline.sources()
  var entries = List<(List<(Source, Name)>, Int)>()
  for year in 1990..=1996 {
    present = testifying(sources, year)
    if not is_one_witness(sources, present) or Set.of(present).size == 1 { continue }
    if entries.find_where(((known, _)) => is_one_witness(sources, known + present)) is some(at) {
      entries[at] = (entries[at].0 + present, entries[at].1 + 1)
    } else {
      entries.push((present, 1))
    }
  }

  expected = entries.map(((known, years)) => {
    (sources.filter(source => known.has((source, known[0].1))).map(source => source.id), years)
  })

  found = listed(outline).filter(((ids, _)) => ids.size > 1)
  expect found.sorted() == expected.sorted()
  expect found == found.sorted_by(
    ((ids, years)) => (
      -years,
      sources.find_where(one => one.id == ids[0]) else panic("it is a source"),
    )
  )
}

test "the shared witnesses agree with a model when copies relied on several sources" (
  sketches: List<(Spell, Sketch)>,
  links: List<Link>,
  compilers: List<Compiler>,
) {
  check_shared(drawn_as_siblings(sketches, links: links))
  check_shared(drawn_as_compilers(compilers))
}
