// The findings as plain text, to paste into a lot's file or an email.
import ./checking { Priority, worth_checking }
import ./contradictions { Contradiction, Side, contradictions }
import ./leads { Lead, leads }
import ./outline { Outline }
import ./shelf { Dossier }
import ./source { SourceId }
import ./tellings { tellings }
import ./timeline { Timeline }
import ./trails { Trail, trails }
import ./verdict
import ./witnesses { testimony }

pub fn report(dossier: Dossier, timeline: Timeline) -> Text {
  // The findings never leave the page without the warning.
  claim result.ends_with(verdict.caveat)

  findings_text(dossier, timeline) + verdict.caveat
}

fn findings_text(dossier: Dossier, timeline: Timeline) -> Text {
  outline = dossier.outline
  told = tellings(outline)
  ranked = leads(outline, told)
  priorities = worth_checking(ranked, testimony(outline))
  followed = trails(outline, told)
  several = outline.sources().filter(source => not source.others().is_empty())
  doubted = outline.sources().filter(source => source.is_doubted)
  sections: List<Text> = [
    "{dossier.title}\n{verdict.headline(timeline)}\n\n",
    section("Year by year", timeline.overall.map(run => run.in_words())),
    section("Claims", followed.map(trail => describe_trail(outline, trail))),
    section(
      "Contradictions",
      contradictions(told).map(found => describe_contradiction(outline, found)),
    ),
    section(
      "Most worth checking",
      priorities.map(priority => describe_priority(outline, priority, followed)),
    ),
    section("Possibly a copy", ranked.filter_map(lead => describe_lookalike(outline, lead))),
    section("Relied on several", several.map(source => describe_links(outline, source.id))),
    section("Doubted", doubted.map(source => cite(outline, source.id))),
  ]

  sections.join("")
}

fn section(heading: Str, lines: [Text]) -> Text {
  if lines.is_empty() { return "" }
  "{heading}\n{lines.map(line => "- {line}\n").join("")}\n"
}

fn cite(outline: Outline, id: SourceId) -> Text {
  source = outline.find(id) else panic("a finding names a source of its outline")
  "{source.title} ({source.date.in_words()})"
}

fn describe_priority(outline: Outline, priority: Priority, followed: [Trail]) -> Text {
  match priority {
    :alone(lead) => "{cite(outline, lead.source.id)}. {verdict.stakes(lead)}"
    :together(shared) => {
      copies = shared.copies.map(id => cite(outline, id))
      "{copies.join(" and ")}. {verdict.shared_stakes(shared, followed)}"
    }
  }
}

fn describe_lookalike(outline: Outline, lead: Lead) -> Text? {
  earlier = try lead.lookalike
  "{cite(outline, lead.source.id)} has the very dates of {cite(outline, earlier.id)}"
}

fn describe_links(outline: Outline, id: SourceId) -> Text {
  "{cite(outline, id)} relied on {outline.relied_on_by(id).map(up => cite(outline, up)).join(" and ")}"
}

fn describe_trail(outline: Outline, trail: Trail) -> Text {
  var text = "{trail.owner.name}: {verdict.tally(trail)}."
  for origin in trail.origins {
    for telling in origin.first {
      text += "\n  {cite(outline, telling.source)}: {telling.tenure.phrase()}"
    }

    for telling in origin.grown() {
      text += "\n    {cite(outline, telling.source)}: {telling.growth.map(change => "{change}").join(", ")}"
    }
  }

  text
}

fn describe_contradiction(outline: Outline, found: Contradiction) -> Text {
  "{found.years}: {describe_side(outline, found.one)}, but {describe_side(outline, found.other)}"
}

fn describe_side(outline: Outline, side: Side) -> Text {
  "{side.owner.name} in {side.tellings.map(telling => cite(outline, telling.source)).join(" and ")}"
}
