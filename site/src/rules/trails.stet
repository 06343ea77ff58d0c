// Gathers the tellings by owner, to follow each claim from where it began.
import ./outline { Outline }
import ./owners { owners }
import ./source { Owner, Source }
import ./tellings { Telling, count_sources }
import ./witnesses { tally_witnesses, testimony }

// A source in which a claim first appears, with what it said and all that came of that.
// `is_earliest` says that no source is known to have made it before, which may be so of several.
pub data Origin { source: Source, is_earliest: Bool, first: List<Telling>, repeats: List<Telling> }

pub fn Origin.grown(self) -> List<Telling> {
  @repeats.filter(telling => not telling.growth.is_empty())
}

// How many sources repeat the claim without making it any stronger.
pub fn Origin.plain_repeaters(self) -> Int { count_sources(@repeats) - count_sources(@grown()) }

// `witnesses` counts the independent ones that aren't doubted, whichever years they speak for.
pub data Trail { owner: Owner, sources: Int, witnesses: Int, origins: List<Origin> }

pub fn trails(outline: Outline, told: [Telling]) -> List<Trail> {
  claim result.map(trail => trail.owner) == owners(told)
  claim every trail in result {
    trail.witnesses == tally_witnesses(testimony(outline), trail.owner)
  }

  // A source is called the earliest just when none that names the owner is certainly earlier.
  claim every trail in result {
    every found in trail.origins {
      found.is_earliest == every entry in outline.entries {
        not (entry.source.names(trail.owner) and found.source.date.is_after(entry.source.date))
      }
    }
  }

  given = testimony(outline)
  by_date = outline.sources().sorted_by(source => source.date.earliest())
  owners(told).map(owner => {
    about = told.filter(telling => telling.tenure.owner.key == owner.key)
    Trail {
      owner,
      sources: count_sources(about),
      witnesses: tally_witnesses(given, owner),
      origins: by_date.filter_map(source => origin(outline, source, owner, about)),
    }
  })
}

fn origin(outline: Outline, source: Source, owner: Owner, about: [Telling]) -> Origin? {
  first = about.filter(telling => telling.source == source.id and telling.is_first())
  if first.is_empty() { return none }
  Origin {
    source,
    is_earliest: not outline.entries.any(
      entry => entry.source.names(owner) and source.date.is_after(entry.source.date)
    ),
    first,
    repeats: about.filter(telling => telling.origins.has(source.id)),
  }
}
