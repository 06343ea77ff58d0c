// What stands behind each year of the object's history.
import ./changes
import ./dates { Span, Year, overlap_in }
import ./doubt { is_in_doubt }
import ./outline { Outline, is_same_source }
import ./owners { owners }
import ./routes { Sought, is_nearest, is_reached }
import ./source { NameKey, Owner, Source, SourceId }
import ./tellings { Telling, are_all_told, tellings, tells }
import ./witnesses {
  Testimony, adds_no_support, counts_the_same, is_kept, keeps_descent, testimony, was_all_there,
  was_as_independent,
}

part proofs/swapping
part proofs/totals

// The best that can be said of a year is that two witnesses agree on it.
pub table Standing | label: Str                | is_supported: Bool {
  corroborated     | "Two or more witnesses"   | true
  single           | "One witness"             | true
  disputed         | "Witnesses disagree"      | true
  retold           | "Only in retellings"      | false
  doubted          | "Only in doubted sources" | false
  unclaimed        | "No source"               | false
}

// The rule for a year's standing. It goes by the testimony that's `given` and the claims that are
// `told`, which are everyone's for the strip and one owner's for a lane. `rivals` is the testimony
// that might dispute it, which is always everyone's.
spec fn deserved(year: Int, given: [Testimony], rivals: [Testimony], told: [Telling]) -> Standing {
  if has_dispute(given, rivals, year) { return :disputed }
  if has_agreement(given, year) { return :corroborated }
  if has_witness(given, year) { return :single }
  if every telling in told { not telling.tenure.years.has(year) } { return :unclaimed }
  if every telling in told { telling.is_doubted or not telling.tenure.years.has(year) } {
    :doubted
  } else {
    :retold
  }
}

spec fn has_dispute(given: [Testimony], rivals: [Testimony], year: Int) -> Bool {
  any a in given {
    any b in rivals { are_at_odds(a, b, year) }
  }
}

// Two different sources give the object two owners in this year, and not just by a sale in it.
spec fn are_at_odds(a: Testimony, b: Testimony, year: Int) -> Bool {
  a.witness != b.witness
    and a.tenure.owner.key != b.tenure.owner.key
    and overlap_in(a.tenure.years, b.tenure.years, year)
}

// Two witnesses that share no original agree on an owner.
spec fn has_agreement(given: [Testimony], year: Int) -> Bool {
  any a in given {
    any b in given {
      a.tenure.years.has(year) and b.covers(a.tenure.owner, year) and a.is_independent_of(b)
    }
  }
}

spec fn has_witness(given: [Testimony], year: Int) -> Bool {
  any one in given { one.tenure.years.has(year) }
}

pub data Run { years: Span, standing: Standing }

pub fn Run.in_words(self) -> Text { "{@years}: {@standing.label}" }

pub data Lane { owner: Owner, runs: List<Run> }

// `years` goes from the first year that anyone claims to the date of the latest source.
pub data Timeline { years: Span, overall: List<Run>, lanes: List<Lane> }

// Returns none if no source makes a claim.
pub fn Timeline.of(outline: Outline) -> Timeline? {
  // The strip has every claimed year, in order and once, with the standing that it deserves.
  claim (result is none) == every entry in outline.entries { entry.source.tenures.is_empty() }
  claim if result is some(timeline) {
    spans(timeline.years, outline)
      and fills(timeline.overall, timeline.years.from, timeline.years.to)
      and is_judged(timeline.overall, testimony(outline), testimony(outline), tellings(outline))
  }

  // Each owner has one lane, and it shows what stands behind that owner alone.
  claim if result is some(timeline) {
    timeline.lanes.map(lane => lane.owner) == owners(tellings(outline))
      and every lane in timeline.lanes {
        shows_its_owner(lane, timeline.years, testimony(outline), tellings(outline))
      }
  }

  // Nobody is sent looking for a second document that doesn't exist.
  claim if result is some(timeline) and outline.entries.size == 1 {
    every run in timeline.overall { run.standing != :disputed }
  }

  (given, told) = (testimony(outline), tellings(outline))

  // A lone source is the only witness.
  prove if outline.entries.size == 1 {
    every one in given { one.witness == outline.entries[0].source.id }
  }

  prove every entry in outline.entries {
    if not entry.source.tenures.is_empty() {
      any telling in told { telling.tenure == entry.source.tenures[0] }
    }
  }

  years = Span {
    from: try told.map(telling => telling.tenure.years.from).min(),
    to: try outline.entries.map(entry => entry.source.date.year).max(),
  }

  prove spans(years, outline)
  overall = runs(years, given, given, told)
  proof takes_two_to_dispute(overall, given, told)
  Timeline { years, overall, lanes: owners(told).map(owner => lane(years, owner, given, told)) }
}

// Each year of each run has the standing that it deserves.
spec fn is_judged(runs: [Run], given: [Testimony], rivals: [Testimony], told: [Telling]) -> Bool {
  every run in runs {
    every year in run.years.from..=run.years.to {
      run.standing == deserved(year, given, rivals, told)
    }
  }
}

// The lane is judged by what's said of its owner, and is blank just where nothing is.
spec fn shows_its_owner(lane: Lane, years: Span, given: [Testimony], told: [Telling]) -> Bool {
  own_given = given.filter(one => one.tenure.owner.key == lane.owner.key)
  own_told = told.filter(telling => telling.tenure.owner.key == lane.owner.key)
  is_judged(lane.runs, own_given, given, own_told) and every year in years.from..=years.to {
    (any run in lane.runs { run.years.has(year) })
      == (deserved(year, own_given, given, own_told) != :unclaimed)
  }
}

// The years go from the first that anyone claims to the latest source, so no claim is outside them.
spec fn spans(years: Span, outline: Outline) -> Bool {
  (every entry in outline.entries {
    entry.source.date.year <= years.to and every tenure in entry.source.tenures {
      years.from <= tenure.years.from and tenure.years.to <= years.to
    }
  })
    and (any entry in outline.entries { entry.source.date.year == years.to })
    and any entry in outline.entries {
      any tenure in entry.source.tenures { tenure.years.from == years.from }
    }
}

// Each run begins in the year after the one before it, where the standing changes.
spec fn fills(runs: [Run], from: Int, to: Int) -> Bool {
  if runs.is_empty() { return to == from - 1 }
  runs[0].years.from == from and runs[runs.size - 1].years.to == to and every at in 1..runs.size {
    runs[at].years.from == runs[at - 1].years.to + 1 and runs[at].standing != runs[at - 1].standing
  }
}

proof fn takes_two_to_dispute(runs: [Run], given: [Testimony], told: [Telling]) {
  require is_judged(runs, given, given, told)
  claim if every a in given {
    every b in given { a.witness == b.witness }
  } {
    every run in runs { run.standing != :disputed }
  }

  // Every run has a first year, which settles it.
  prove every run in runs {
    (run.standing == :disputed) == has_dispute(given, given, run.years.from)
  }
}

fn lane(years: Span, owner: Owner, given: [Testimony], told: [Telling]) -> Lane {
  claim result.owner == owner and shows_its_owner(result, years, given, told)

  own_given = given.filter(one => one.tenure.owner.key == owner.key)
  own_told = told.filter(telling => telling.tenure.owner.key == owner.key)
  Lane {
    owner,
    runs: runs(years, own_given, given, own_told).filter(run => run.standing != :unclaimed),
  }
}

fn standing(year: Int, given: [Testimony], rivals: [Testimony], told: [Telling]) -> Standing {
  claim result == deserved(year, given, rivals, told)

  present = given.filter(one => one.tenure.years.has(year))
  if present.any(one => is_disputed(one, year, rivals)) { return :disputed }
  if present.any(a => present.any(b => b.is_for(a.tenure.owner) and a.is_independent_of(b))) {
    return :corroborated
  }

  if not present.is_empty() { return :single }
  if told.any(telling => telling.tenure.years.has(year) and not telling.is_doubted) {
    return :retold
  }

  if told.any(telling => telling.tenure.years.has(year)) { :doubted } else { :unclaimed }
}

// A source can contradict itself, but it takes another to dispute it.
fn is_disputed(one: Testimony, year: Int, rivals: [Testimony]) -> Bool {
  rivals.any(rival => {
    rival.witness != one.witness
      and rival.tenure.years.has(year)
      and rival.tenure.contradicts(one.tenure)
  })
}

// Joins neighboring years that have the same standing.
fn runs(years: Span, given: [Testimony], rivals: [Testimony], told: [Telling]) -> List<Run> {
  claim fills(result, years.from, years.to) and is_judged(result, given, rivals, told)
  claim every year in years.from..=years.to {
    any run in result { run.years.has(year) }
  }

  var found = List<Run>()
  for year in years.from..=years.to {
    // A run only ever grows by the year that follows it.
    invariant if found.last() is some(last) { last.years.to == year - 1 }

    // The runs so far have each earlier year once.
    invariant fills(found, years.from, year - 1)

    now = standing(year, given, rivals, told)
    if edit found.last() is some(last) and last.standing == now {
      last.years.to = Year(year)
    } else {
      found.push(Run { years: Span { from: Year(year), to: Year(year) }, standing: now })
    }
  }

  found
}

fn Timeline.years_where(self, test: fn(Standing) -> Bool) -> Int {
  @overall.filter(run => test(run.standing)).sum(run => run.years.length())
}

pub fn Timeline.years_of(self, wanted: Standing) -> Int {
  @years_where(standing => standing == wanted)
}

pub fn Timeline.claimed_years(self) -> Int { @years_where(standing => standing != :unclaimed) }
pub fn Timeline.supported_years(self) -> Int { @years_where(standing => standing.is_supported) }

pub fn Timeline.gaps(self) -> List<Run> { @overall.filter(run => not run.standing.is_supported) }
