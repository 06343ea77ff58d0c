// Gathers the tellings by owner, to follow each claim from where it began.
import ./outline { Outline }
import ./source { Owner, Source }
import ./tellings { Telling, count_sources, owners }
import ./witnesses { tally_witnesses, testimony }

// A source in which a claim first appears, with what it said and all that came of that.
pub data Origin { source: Source, first: List<Telling>, repeats: List<Telling> }

pub fn Origin.grown(self) -> List<Telling> {
  @repeats.filter(telling => not telling.growth.is_empty())
}

// How many sources repeat the claim without making it any stronger.
pub fn Origin.plain_repeaters(self) -> Int { count_sources(@repeats) - count_sources(@grown()) }

// `witnesses` counts the independent ones that aren't doubted, whichever years they speak for.
pub data Trail { owner: Owner, sources: Int, witnesses: Int, origins: List<Origin> }

pub fn trails(outline: Outline, told: [Telling]) -> List<Trail> {
  claim result.map(trail => trail.owner) == owners(told)
  claim every trail in result {
    trail.witnesses == tally_witnesses(testimony(outline), trail.owner)
  }

  given = testimony(outline)
  by_date = outline.sources().sorted_by(source => source.date.earliest())
  owners(told).map(owner => {
    about = told.filter(telling => telling.tenure.owner.key == owner.key)
    Trail {
      owner,
      sources: count_sources(about),
      witnesses: tally_witnesses(given, owner),
      origins: by_date.filter_map(source => origin(source, about)),
    }
  })
}

fn origin(source: Source, about: [Telling]) -> Origin? {
  line = about.filter(telling => telling.first_source() == source.id)
  if line.is_empty() { return none }
  Origin {
    source,
    first: line.filter(telling => telling.is_first()),
    repeats: line.filter(telling => not telling.is_first()),
  }
}
