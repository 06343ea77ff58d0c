// The four totals of the summary, which are what a researcher quotes.
part of timeline

// They're counted here over every year that there can be, with no runs and no timeline.
pub proof fn totals_are_right(outline: Outline, timeline: Timeline) {
  require Timeline.of(outline) == timeline

  spec given = testimony(outline)
  claim timeline.claimed_years() == all_years().count(year => is_claimed(outline, year))
  claim timeline.supported_years() == all_years().count(year => has_witness(given, year))
  claim timeline.years_of(:disputed) == all_years().count(year => has_dispute(given, given, year))
  claim timeline.years_of(:corroborated)
    == all_years().count(year => has_agreement(given, year) and not has_dispute(given, given, year))

  spec told = tellings(outline)
  prove every year: Year {
    counts_right(outline, year, deserved(year, given, given, told))
  } by {
    deserved_counts_right(outline, told, year)
  }

  prove every run in timeline.overall {
    every year in run.years.from..=run.years.to { counts_right(outline, year, run.standing) }
  }

  prove every year in all_years() {
    if has_witness(given, year) { is_claimed(outline, year) }
  }

  counts_all(timeline, standing => standing != :unclaimed, year => is_claimed(outline, year))
  counts_all(timeline, standing => standing.is_supported, year => has_witness(given, year))
  counts_all(timeline, standing => standing == :disputed, year => has_dispute(given, given, year))
  counts_all(
    timeline,
    standing => standing == :corroborated,
    year => has_agreement(given, year) and not has_dispute(given, given, year),
  )
}

// The summary says "of which", so no figure can be more than the one that it's part of.
pub proof fn totals_are_parts(timeline: Timeline) {
  claim timeline.years_of(:corroborated) + timeline.years_of(:disputed)
    <= timeline.supported_years()
    <= timeline.claimed_years()
}

spec fn all_years() -> [Int] { range_list(1000, 10_000) }

spec fn is_claimed(outline: Outline, year: Int) -> Bool {
  any entry in outline.entries {
    any tenure in entry.source.tenures { tenure.years.has(year) }
  }
}

// A year of this standing goes into just the totals that it belongs in.
spec fn counts_right(outline: Outline, year: Year, standing: Standing) -> Bool {
  given = testimony(outline)
  (standing != :unclaimed) == is_claimed(outline, year)
    and standing.is_supported == has_witness(given, year)
    and (standing == :disputed) == has_dispute(given, given, year)
    and (standing == :corroborated)
      == (has_agreement(given, year) and not has_dispute(given, given, year))
}

proof fn deserved_counts_right(outline: Outline, told: [Telling], year: Year) {
  require is_claimed(outline, year) == any telling in told { telling.tenure.years.has(year) }

  spec given = testimony(outline)
  claim counts_right(outline, year, deserved(year, given, given, told))

  prove if has_witness(given, year) { is_claimed(outline, year) }
}

// Years outside the timeline count for nothing.
proof fn counts_all(timeline: Timeline, test: fn(Standing) -> Bool, counts: fn(Int) -> Bool) {
  require fills(timeline.overall, timeline.years.from, timeline.years.to)
  require every run in timeline.overall {
    every year in run.years.from..=run.years.to { test(run.standing) == counts(year) }
  }

  require every year in all_years() {
    if counts(year) { timeline.years.has(year) }
  }

  claim timeline.years_where(test) == all_years().count(counts)

  counts_runs(timeline.overall, timeline.years.from, timeline.years.to, test, counts)
  range_list_join(1000, timeline.years.from, 10_000)
  range_list_join(timeline.years.from, timeline.years.to + 1, 10_000)
  count_range(range_list(1000, timeline.years.from), counts)
  count_range(range_list(timeline.years.to + 1, 10_000), counts)
}

// Adding up the lengths of runs is the same as counting their years.
proof fn counts_runs(
  runs: [Run],
  from: Year,
  to: Year,
  test: fn(Standing) -> Bool,
  counts: fn(Int) -> Bool,
) {
  require not runs.is_empty() and fills(runs, from, to)
  require every run in runs {
    every year in run.years.from..=run.years.to { test(run.standing) == counts(year) }
  }

  claim from <= to
  claim runs.filter(run => test(run.standing)).sum(run => run.years.length())
    == range_list(from, to + 1).count(counts)

  if runs.last() is some(last) {
    if runs.size > 1 {
      counts_runs(runs[..runs.size - 1], from, runs[runs.size - 2].years.to, test, counts)
    }

    range_list_join(from, last.years.from, to + 1)
    prove range_list(last.years.from, to + 1).count(counts)
      == if test(last.standing) { last.years.length() } else { 0 }
  }
}
