import ./drawn { Link, Sketch, drawn }
import ./samples { document }

test "a question that's up to date is never asked again" (
  sketches: List<Sketch>,
  links: List<Link>,
) {
  outline = drawn(sketches, links: links)
  for source in outline.sources() {
    expect without_them(outline, RemovalQuestion.about(outline, source))
      == changes.without_branch(outline, source.id)
  }
}

// What's left if the question is asked about 1 and its copy 3, and `copies` then take 3's place.
fn left_after(copies: List<Source>) -> List<SourceId> {
  originals: List<Source> = [document(1, "1974"), document(2, "1975")]
  before = Outline.of(originals + [document(3, "1990", under: 1)])
  without_them(Outline.of(originals + copies), RemovalQuestion.about(before, originals[0]))
    .sources()
    .map(source => source.id)
}

test "a removal asks afresh about another copy, though there are just as many" {
  expect left_after([document(4, "1990", under: 1)]) fails Outdated { .. }
}

test "a removal asks afresh about a counted copy that's now nested elsewhere, to name it" {
  expect left_after([document(3, "1990", under: 2, also: [1])]) fails Outdated {
    now: RemovalQuestion { named: [Source { id: 3, .. }], .. },
  }
}

test "a removal doesn't ask afresh about a copy that has been edited, or that's no longer one" {
  expect left_after([document(3, "1991", under: 1, title: "Sale")]) == [2]
  expect left_after([document(3, "1990", under: 2)]) == [2, 3]
}

fn with_sources(id: Int, ids: [Int]) -> Dossier {
  Dossier { id, title: "Vase", outline: Outline.of(ids.map(source => document(source, "1974"))) }
}

test "a dossier is deleted unless it has a source that wasn't counted, however many it has" {
  var shelf = Shelf { dossiers: [with_sources(1, [1, 3]), with_sources(2, [4])] }
  expect delete_from(edit shelf, DeletionQuestion.about(with_sources(1, [1, 2]))) fails Outdated {
    ..,
  }

  delete_from(edit shelf, DeletionQuestion.about(with_sources(1, [1, 2, 3])))
  expect shelf.dossiers == [with_sources(2, [4])]
}
