import ./drawn {
  Compiler, Link, Sketch, Spell, drawn_as_compilers, drawn_as_siblings, is_one_witness, testifying,
}
import ./samples { document, held }

test "a report has the findings, and ends with the warning" {
  outline = Outline.of([
    document(1, "1974-03", [held("Baron", 1950, 1968, wording: :rumored)]),
    document(2, "1975", [held("Baron", 1940, 1968)], under: 1),
    document(3, "1966", [held("Restorer", 1963, 1966)]),
    document(4, "1970", is_doubted: true),
  ])
  timeline = Timeline.of(outline) else panic("no claims")
  expect report(Dossier { id: 1, title: "Vase", outline }, timeline) == """
    Vase
    Sources claim 29 years of ownership. 19 have independent support.

    Year by year
    - 1940–1949: Only in retellings
    - 1950–1962: One witness
    - 1963–1966: Witnesses disagree
    - 1967–1968: One witness
    - 1969–1975: No source

    Claims
    - Baron: 2 sources, 1 independent witness.
      Source 1 (Mar 1974): said to be 1950–1968
        Source 2 (1975): drops “said to be”, adds 1940–1949
    - Restorer: 1 source, 1 independent witness.
      Source 3 (1966): 1963–1966

    Contradictions
    - 1963–1966: Restorer in Source 3 (1966), but Baron in Source 1 (Mar 1974)

    Most worth checking
    - Source 1 (Mar 1974). It alone supports 15 years. Others dispute 4 of its years. Repeated by 1 source.
    - Source 3 (1966). Others dispute 4 of its years.

    Doubted
    - Source 4 (1970)

    {verdict.caveat}
    """
}

test "each year that rests on one source, or one witness, is offered for checking once" (
  sketches: List<(Spell, Sketch)>,
  links: List<Link>,
  compilers: List<Compiler>,
) {
  expect_offered_once(drawn_as_siblings(sketches))
  expect_offered_once(drawn_as_siblings(sketches, links: links))
  expect_offered_once(drawn_as_compilers(compilers))
}

fn expect_offered_once(outline: Outline) {
  sources = outline.sources()
  var lone_years = 0
  for year in 1990..=1996 {
    present = testifying(sources, year)
    is_one_source = Set.of(present.map(((source, _)) => source.id)).size == 1
    if is_one_source or is_one_witness(sources, present) { lone_years += 1 }
  }

  text = report(Dossier { id: 1, title: "Vase", outline }, Timeline.of(outline) else return)
  offered = text.replace("alone supports ", "alone support ")
    .lines()
    .filter_map(line => (try line.cut_text("alone support ").1).cut(' ').0.to_int())
  expect offered.sum() == lone_years
}
