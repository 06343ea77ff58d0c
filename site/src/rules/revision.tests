import ./samples { document, held }

const letter = document(1, "1974", [held("Baron", 1950, 1968)], is_doubted: true)

type Part = title | kind | date | relied_on | tenures | note

// Each `way` changes the part to something else.
fn changed(source: Source, part: Part, way: Int) -> Source {
  match part {
    :title => Source { ..source, title: "Letter {way}" }
    :kind => Source { ..source, kind: if way == 0 { :letter } else { :invoice } }
    :date => Source { ..source, date: document(1, "{1975 + way}").date }
    :relied_on => Source { ..source, relied_on: 2 + way }
    :tenures => Source { ..source, tenures: [held("Owner {way}", 1950, 1968)] }
    :note => Source { ..source, note: "Note {way}" }
  }
}

fn saving(after: Source, now: Source, seen: Source?) -> Source? {
  outline = Outline.of([now, document(2, "1960"), document(3, "1961")])
  with_revision(outline, Revision { before: letter, after }, seen).find(1)
}

test "two changes are both kept, unless they're to one part, when the second needs a warning" {
  (mine, theirs) = (Part.all[each(0..Part.all.size)], Part.all[each(0..Part.all.size)])
  (after, now) = (changed(letter, mine, 0), changed(letter, theirs, 1))
  if mine == theirs or (mine is :date | :tenures and theirs is :date | :tenures) {
    expect saving(after, now, letter) fails Overtaken { .. }
    expect saving(after, now, now) == after
  } else {
    expect saving(after, now, letter) == changed(now, mine, 0)
  }

  // The same change in both tabs needs none.
  expect saving(after, after, letter) == after
}

test "what a source also relied on is one part with what it's nested under" {
  before = document(1, "1974", under: 2)
  linked = Source { ..before, also_relied_on: [3] }
  cases: List<(Source, Source, Source?)> = [
    (linked, changed(before, :title, 0), some(changed(linked, :title, 0))),
    (changed(before, :title, 0), linked, some(changed(linked, :title, 0))),
    (linked, Source { ..before, relied_on: none }, none),
    (Source { ..before, relied_on: 3 }, linked, none),
  ]
  for (after, now, saved) in cases {
    outline = Outline.of([now, document(2, "1960"), document(3, "1961")])
    revision = Revision { before, after }
    if saved is none {
      expect with_revision(outline, revision, before) fails Overtaken { .. }
      expect with_revision(outline, revision, now).find(1) == after
    } else {
      expect with_revision(outline, revision, before).find(1) == saved
    }
  }
}
