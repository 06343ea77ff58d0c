// The sources that are most worth checking, since the most depends on them.
import ./lookalikes { lookalike }
import ./outline { Entry, Outline }
import ./source { Source, SourceId, Tenure }
import ./tellings { Telling, are_all_told, count_sources }
import ./witnesses { Testimony, testimony }

// A source in which some claim first appears, and what's at stake in checking it.
pub data Lead {
  source: Source,
  // The years that it covers and no other witness does. Doubting it loses just these, and clearing
  // it of doubt brings them back.
  sole_years: Set<Int>,
  // The years in which another witness disputes it.
  disputed_years: Set<Int>,
  // How many sources repeat a claim that began in it.
  repeaters: Int,
  // A source that it may have copied, though they share no original.
  lookalike: Source?,
}

pub fn Lead.years_at_stake(self) -> Int { @sole_years.size + @disputed_years.size }

// The most years at stake come first.
pub fn leads(outline: Outline, told: [Telling]) -> List<Lead> {
  claim if are_all_told(outline, told) { has_all_sole_years(result, testimony(outline)) }

  given = testimony(outline)

  // All testimony is told where its claim first appears.
  prove if are_all_told(outline, told) {
    every one in given {
      any telling in told {
        telling.source == one.witness and telling.tenure == one.tenure and telling.is_first()
      }
    }
  }

  var found = List<Lead>()
  in_order = outline.in_order()
  for at, entry in in_order {
    invariant every done in in_order[..at] {
      every telling in told {
        if telling.source == done.source.id and telling.is_first() {
          any lead in found { counts_sole_years(lead, telling, given) }
        }
      }
    }

    if lead(outline, entry, told, given) is some(one) { found.push(one) }
  }

  found.sorted_by(lead => (-lead.years_at_stake(), -lead.repeaters))
}

// A year that has testimony from just one source is counted for that source.
pub spec fn has_all_sole_years(all: [Lead], given: [Testimony]) -> Bool {
  every one in given {
    every year in one.tenure.years.from..=one.tenure.years.to {
      if is_sole_source(given, one.witness, year) {
        any lead in all { lead.source.id == one.witness and lead.sole_years.has(year) }
      }
    }
  }
}

spec fn is_sole_source(given: [Testimony], witness: SourceId, year: Int) -> Bool {
  every one in given { one.witness == witness or not one.tenure.years.has(year) }
}

spec fn counts_sole_years(lead: Lead, telling: Telling, given: [Testimony]) -> Bool {
  lead.source.id == telling.source
    and every year in telling.tenure.years.from..=telling.tenure.years.to {
      lead.sole_years.has(year) == is_sole_source(given, telling.source, year)
    }
}

fn lead(outline: Outline, entry: Entry, told: [Telling], given: [Testimony]) -> Lead? {
  proved require outline.entries.has(entry)
  claim every telling in told {
    if telling.source == entry.source.id and telling.is_first() {
      result is some(found) and counts_sole_years(found, telling, given)
    }
  }

  source = entry.source
  own = told
    .filter(telling => telling.source == source.id and telling.is_first())
    .map(telling => telling.tenure)
  if own.is_empty() { return none }

  others = given.filter(one => one.witness != source.id).map(one => one.tenure)
  repeats = told.filter(telling => telling.origins.has(source.id))
  Lead {
    source,
    sole_years: years_where(own, (_, year) => not others.any(other => other.years.has(year))),
    disputed_years: years_where(
      own,
      (tenure, year) => others.any(other => other.years.has(year) and other.contradicts(tenure)),
    ),
    repeaters: count_sources(repeats),
    lookalike: lookalike(outline, entry),
  }
}

// A year counts once, even if two of the tenures have it.
fn years_where(tenures: [Tenure], counts: fn(Tenure, Int) -> Bool) -> Set<Int> {
  claim every year: Int {
    result.has(year) == any tenure in tenures { tenure.years.has(year) and counts(tenure, year) }
  }

  var years = Set<Int>()
  for tenure in tenures {
    for year in tenure.years.from..=tenure.years.to {
      if counts(tenure, year) { _ = years.add(year) }
    }
  }

  years
}
