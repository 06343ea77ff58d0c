import ./changes
import ./drawn { Link, Sketch, drawn }
import ./example
import ./samples { document, held, owner }
import ./tellings { tellings }

const today = DocumentDate { year: 2027, month: 3, day: 1 }

fn filled(from: Str, to: Str, name: Str = "Baron") -> Form {
  Form {
    id: 1,
    title: " Letter ",
    date: "1974",
    rows: [Row { id: 4 }, Row { id: 5, owner: name, from, to }],
  }
}

test "a source that's opened and saved again is unchanged" {
  for source in example.dossier(1).outline.sources() {
    expect Form.of(source).read(today) == source
  }

  twice = document(1, "1980", [held("Dealer", 1950, 1952), held("Dealer", 1970, 1972)])
  expect Form.of(twice).read(today) == twice
}

test "a blank row is dropped, and a claim with no last year is for one year" {
  expect filled("1960", "").read(today).tenures == [held("Baron", 1960, 1960)]
}

test "each mistake points at its field" {
  expect Form { ..filled("1950", "1960"), title: " " }.read(today) fails Problem {
    field: :title,
    ..,
  }

  expect Form { ..filled("1950", "1960"), date: "the 70s" }.read(today) fails Problem {
    field: :date,
    ..,
  }

  expect Form { ..filled("1950", "1960"), date: "2027-03-02" }.read(today) fails Problem {
    field: :date,
    ..,
  }

  expect Form { ..filled("1950", "1960"), unpicked: "Let" }.read(today) fails Problem {
    field: :also_relied_on,
    ..,
  }

  expect filled("1950", "1960", name: "").read(today) fails Problem { field: :owner(5), .. }
  expect filled("", "1960").read(today) fails Problem { field: :from(5), .. }
  expect filled("50", "1960").read(today) fails Problem { field: :from(5), .. }
  expect filled("1975", "").read(today) fails Problem { field: :from(5), .. }
  expect filled("1960", "1950").read(today) fails Problem { field: :to(5), .. }
  expect filled("1960", "1975").read(today) fails Problem { field: :to(5), .. }
}

test "copying claims leaves alone those that have been typed" {
  var form = filled("1940", "1960", name: "baron")
  form.copy_claims([document(2, "1974", [held("Baron", 1950, 1968), held("Dealer", 1968, 1974)])])
  expect form.read(today).tenures == [held("baron", 1940, 1960), held("Dealer", 1968, 1974)]
}

test "claims are copied from every source, and those in the same words once" {
  (baron, hedged) = (held("Baron", 1950, 1968), held("Baron", 1950, 1968, wording: :rumored))
  var form = Form { id: 1, title: "Catalog", date: "1990" }
  form.copy_claims([
    document(2, "1974", [baron]),
    document(3, "1975", [held("BARON", 1950, 1968), held("Marsh", 1970, 1975)]),
    document(4, "1976", [hedged]),
  ])
  expect form.read(today).tenures == [baron, held("Marsh", 1970, 1975), hedged]
}

test "a claim is traced past the source that the form relies on" {
  (form, outline) = (Form { id: 99, relied_on: 4 }, example.dossier(1).outline)
  expect form.first_told(outline, owner("Reiss Gallery")).map(first => first.id) == [1]
  expect form.first_told(outline, owner("Ashby Collection")).map(first => first.id) == [4]
  expect form.first_told(outline, owner("Caruso workshop")) == []
}

test "the form keeps any source's claims, and traces them as the outline does" (
  sketches: List<Sketch>,
  links: List<Link>,
) {
  outline = drawn(sketches, links: links)
  for source in outline.sources() {
    form = Form.of(source)
    expect form.read(today) == Source { ..source, is_doubted: false }
    for telling in tellings(outline).filter(telling => telling.source == source.id) {
      expect form.first_told(outline, telling.tenure.owner).map(first => first.id)
        == telling.origins
    }
  }
}

type Id = Int where 1 <= it <= 4

// What a person can do in "Relied on" and "Also relied on".
type Touch = pick(Id?) | add(Id) | take_out(Id)

fn linked(parent: Id?, others: [Id]) -> Source {
  also = if parent is none { [] } else { others.map(id => Int(id)) }
  document(9, "2000", under: parent.map(id => Int(id)), also: also)
}

fn saved_after(source: Source, touches: [Touch]) -> Source {
  var form = Form.of(source)
  for touch in touches {
    shown = form.read(today)
    match touch {
      :pick(id) => form.relied_on = id.map(parent => Int(parent))
      :add(id) => if not shown.relies_on(id) { form.set_also_relied_on(shown.others() + [Int(id)]) }
      :take_out(id) => form.set_also_relied_on(shown.others().filter(other => other != id))
    }
  }

  form.read(today)
}

test "wherever “Relied on” ends up, the links are those of a drag there" (
  parent: Id?,
  others: List<Id>,
  passed: List<Id?>,
  last: Id,
) {
  source = linked(parent, others)
  outline = Outline.of(List.filled_by(4, at => document(at + 1, "1970")) + [source])
  saved = saved_after(source, passed.map(id => Touch.pick(id)) + [Touch.pick(last)])
  expect saved.links() == changes.with_move(outline, 9, Int(last)).find(9)?.links()
}

test "entries passed in “Relied on” make no difference, whatever is added or taken out between" (
  parent: Id?,
  others: List<Id>,
  touches: List<Touch>,
) {
  var direct = List<Touch>()
  for touch in touches {
    if touch is :pick(_) and direct.last() is some(:pick(_)) { _ = direct.pop() }
    direct.push(touch)
  }

  expect saved_after(linked(parent, others), touches) == saved_after(linked(parent, others), direct)
}

test "a link goes only if it's taken out by hand, and then stays out" (
  parent: Id?,
  others: List<Id>,
  touches: List<Touch>,
  passed: List<Id?>,
  out: Id,
) {
  source = linked(parent, others)
  var kept = source.others()
  for at, touch in touches {
    shown = saved_after(source, touches[..at])
    if touch is :add(id) and not shown.relies_on(id) { kept.push(id) }
    if touch is :take_out(id) and shown.others().has(id) { kept.retain(other => other != id) }
  }

  saved = saved_after(source, touches)
  expect kept.all(id => saved.relies_on(id))

  later = touches + [Touch.take_out(out)] + passed.map(id => Touch.pick(id))
  if saved.others().has(out) {
    expect not saved_after(source, later).also_relied_on.has(out)
  }
}
