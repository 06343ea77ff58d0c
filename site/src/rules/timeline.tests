import ./samples { document, held }
import ./source { Source }

fn timeline(sources: [Source]) -> Timeline {
  Timeline.of(Outline.of(sources)) else panic("no claims")
}

fn described(runs: [Run]) -> List<Text> { runs.map(run => "{run.years} {run.standing.name}") }

test "every standing shows where it should" {
  found = timeline([
    document(1, "1974", [held("Baron", 1950, 1968), held("Dealer", 1968, 1974)]),
    document(2, "1990", [held("Baron", 1940, 1968)], under: 1),
    document(3, "1966", [held("Restorer", 1963, 1966)]),
    document(4, "1955", [held("Baron", 1955, 1955)]),
    document(5, "1985", [held("Ashby", 1980, 1985)], is_doubted: true),
  ])
  expect described(found.overall) == [
    "1940–1949 retold",
    "1950–1954 single",
    "1955 corroborated",
    "1956–1962 single",
    "1963–1966 disputed",
    "1967–1974 single",
    "1975–1979 unclaimed",
    "1980–1985 doubted",
    "1986–1990 unclaimed",
  ]
  expect found.lanes.map(lane => lane.owner.name) == ["Baron", "Restorer", "Dealer", "Ashby"]
  expect described(found.lanes[1].runs) == ["1963–1966 disputed"]
  expect (found.claimed_years(), found.supported_years(), found.years_of(:disputed)) == (41, 25, 4)
}

test "a seller and a buyer who meet in one year neither disagree nor corroborate" {
  found = timeline([
    document(1, "1968", [held("Baron", 1950, 1968)]),
    document(2, "1974", [held("Dealer", 1968, 1974)]),
  ])
  expect described(found.overall) == ["1950–1974 single"]
}

test "there's no timeline until something is claimed" {
  expect Timeline.of(Outline()) is none
  expect Timeline.of(Outline.of([document(1, "1974")])) is none
}
