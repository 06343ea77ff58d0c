import ./samples { document, held }
import ./tellings { tellings }

test "two copies of one original that each bring in an owner are one witness" {
  outline = Outline.of([
    document(1, "1974"),
    document(2, "1988", [held("Ashby", 1979, 1988)], under: 1),
    document(3, "1989", [held("Ashby", 1979, 1980), held("Ashby", 1985, 1988)], under: 1),
  ])
  [trail] = trails(outline, tellings(outline)) else panic("expected one owner")
  expect (trail.sources, trail.witnesses) == (2, 1)
  expect trail.origins.map(found => found.source.id) == [2, 3]
}
