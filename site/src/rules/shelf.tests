import ./drawn { Link, Sketch, drawn }
import ./example

test "a dossier reads back as it was written" {
  expect json.try_decode<Dossier>(json.encode(example.dossier(1))) == example.dossier(1)
}

test "a file in which a source descends from a later one isn't read" {
  text = json.encode(example.dossier(1))
  expect json.try_decode<Dossier>(text.replace(`"1975"`, `"1974"`)) is not none
  expect json.try_decode<Dossier>(text.replace(`"1975"`, `"1974-01"`)) is none
}

test "any outline reads back from a file, with its hedges, doubts and links" (
  sketches: List<Sketch>,
  links: List<Link>,
) {
  dossier = Dossier { id: 1, title: "Vase", outline: drawn(sketches, links: links) }
  expect json.try_decode<Dossier>(json.encode(dossier)) == dossier
}

test "what was saved before a source could rely on several reads as it did" (
  sketches: List<Sketch>,
) {
  dossier = Dossier { id: 1, title: "Vase", outline: drawn(sketches) }
  earlier = json.encode(dossier).replace(`"also_relied_on":[],`, "")
  expect not earlier.contains("also_relied_on") and json.try_decode<Dossier>(earlier) == dossier
}
