import ./outline { Outline }
import ./samples { document, held }
import ./tellings { tellings }

test "owners are in the order of their first tellings" {
  all = tellings(Outline.of([
    document(1, "1988", [held("Ashby", 1979, 1988), held("Baron", 1950, 1968)]),
    document(2, "1990", [held("ASHBY", 1900, 1988)], under: 1),
  ]))
  expect owners(all).map(owner => owner.name) == ["Baron", "Ashby"]
}
