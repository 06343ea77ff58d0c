// The sources that are most worth checking, since the most depends on them.
import ./changes { outside_branch }
import ./outline { Outline }
import ./source { Source, SourceId, Tenure }
import ./tellings { Telling, count_sources }
import ./witnesses { Testimony, testimony }

// A source in which some claim first appears, and what's at stake in checking it.
pub data Lead {
  source: Source,
  // The years that it covers and no other witness does. Doubting it loses just these, and clearing
  // it of doubt brings them back.
  sole_years: Int,
  // The years in which another witness contradicts it.
  disputed_years: Int,
  // How many sources repeat a claim that began in it.
  repeaters: Int,
  // A source that it may have copied, though it hasn't been nested there.
  lookalike: Source?,
}

pub fn Lead.years_at_stake(self) -> Int { @sole_years + @disputed_years }

// The most years at stake come first.
pub fn leads(outline: Outline, told: [Telling]) -> List<Lead> {
  given = testimony(outline)
  outline.sources()
    .filter_map(source => lead(outline, source, told, given))
    .sorted_by(lead => (-lead.years_at_stake(), -lead.repeaters))
}

fn lead(outline: Outline, source: Source, told: [Telling], given: [Testimony]) -> Lead? {
  own = told
    .filter(telling => telling.source == source.id and telling.is_first())
    .map(telling => telling.tenure)
  if own.is_empty() { return none }

  others = given.filter(one => one.witness != source.id).map(one => one.tenure)
  repeats = told.filter(telling => not telling.is_first() and telling.first_source() == source.id)
  Lead {
    source,
    sole_years: count_years(own, (_, year) => not others.any(other => other.years.has(year))),
    disputed_years: count_years(
      own,
      (tenure, year) => others.any(other => other.years.has(year) and other.contradicts(tenure)),
    ),
    repeaters: count_sources(repeats),
    lookalike: lookalike(outline, source),
  }
}

// A year counts once, even if two of the tenures have it.
fn count_years(tenures: [Tenure], counts: fn(Tenure, Int) -> Bool) -> Int {
  var years = Set<Int>()
  for tenure in tenures {
    for year in tenure.years.from..=tenure.years.to {
      if counts(tenure, year) { _ = years.add(year) }
    }
  }

  years.size
}

// An original that gives an owner exactly the years that an earlier source gave may be a copy.
fn lookalike(outline: Outline, source: Source) -> Source? {
  if source.relied_on is not none { return none }
  outside_branch(outline, source.id)
    .filter(other => source.date.is_after(other.date) and share_a_claim(source, other))
    .min_by(other => other.date.earliest())
}

fn share_a_claim(one: Source, other: Source) -> Bool {
  one.tenures.any(a => other.tenures.any(b => a.owner.key == b.owner.key and a.years == b.years))
}
