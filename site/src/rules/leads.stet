// The sources that are most worth checking, since the most depends on them.
import ./lookalikes { lookalike }
import ./outline { Outline }
import ./source { Source, SourceId, Tenure }
import ./tellings { Telling, count_sources }
import ./witnesses { Testimony, testimony }

// A source in which some claim first appears, and what's at stake in checking it.
pub data Lead {
  source: Source,
  // The years that it covers and no other witness does. Doubting it loses just these, and clearing
  // it of doubt brings them back.
  sole_years: Int,
  // The years in which another witness contradicts it.
  disputed_years: Int,
  // How many sources repeat a claim that began in it.
  repeaters: Int,
  // A source in another line of descent that it may have copied.
  lookalike: Source?,
}

pub fn Lead.years_at_stake(self) -> Int { @sole_years + @disputed_years }

// The most years at stake come first.
pub fn leads(outline: Outline, told: [Telling]) -> List<Lead> {
  given = testimony(outline)
  List
    .filled_by(outline.entries.size, at => lead(outline, at, told, given))
    .filter_map(found => found)
    .sorted_by(lead => (-lead.years_at_stake(), -lead.repeaters))
}

fn lead(outline: Outline, at: Size, told: [Telling], given: [Testimony]) -> Lead? {
  source = outline.entries[at].source
  own = told
    .filter(telling => telling.source == source.id and telling.is_first())
    .map(telling => telling.tenure)
  if own.is_empty() { return none }

  others = given.filter(one => one.witness != source.id).map(one => one.tenure)
  repeats = told.filter(telling => not telling.is_first() and telling.first_source() == source.id)
  Lead {
    source,
    sole_years: count_years(own, (_, year) => not others.any(other => other.years.has(year))),
    disputed_years: count_years(
      own,
      (tenure, year) => others.any(other => other.years.has(year) and other.contradicts(tenure)),
    ),
    repeaters: count_sources(repeats),
    lookalike: lookalike(outline, at),
  }
}

// A year counts once, even if two of the tenures have it.
fn count_years(tenures: [Tenure], counts: fn(Tenure, Int) -> Bool) -> Int {
  var years = Set<Int>()
  for tenure in tenures {
    for year in tenure.years.from..=tenure.years.to {
      if counts(tenure, year) { _ = years.add(year) }
    }
  }

  years.size
}
