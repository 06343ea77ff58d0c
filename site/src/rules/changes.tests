import ./drawn { Link, Name, Sketch, Spell, Way, ancestors, drawn, who }
import ./samples { document, held, owner }

fn chain() -> Outline {
  Outline.of([
    document(1, "1970", [held("Baron", 1950, 1968)]),
    document(2, "1980", [held("The Baron", 1950, 1968)], under: 1),
    document(3, "1990", [held("Ashby", 1979, 1988)], under: 2),
    document(4, "1985"),
  ])
}

fn shape(outline: Outline) -> List<(Int, Int)> {
  outline.in_order().map(entry => (entry.source.id, entry.above.size))
}

test "a source moves with its copies" {
  expect shape(with_move(chain(), 2, none)) == [(1, 0), (2, 0), (3, 1), (4, 0)]
  expect shape(with_move(chain(), 3, 4)) == [(1, 0), (2, 1), (4, 0), (3, 1)]
}

test "a move under a later source, or into its own copies, is refused" {
  expect with_move(chain(), 2, 4) fails :from_the_future(Source { id: 2, .. }, Source { id: 4, .. })
  expect with_move(chain(), 1, 3) fails :inside_itself
  expect with_move(chain(), 1, 1) fails :inside_itself
  expect with_move(chain(), 9, 1) fails :missing
  expect with_move(chain(), 1, 9) fails :missing
}

test "a source can't be redated past its copies, or to before its original" {
  expect with_source(chain(), document(2, "1991", under: 1)) fails :from_the_future(
    Source { id: 3, .. },
    _,
  )
  expect with_source(chain(), document(2, "1969", under: 1)) fails :from_the_future(
    Source { id: 2, .. },
    _,
  )
  expect shape(with_source(chain(), document(2, "1990", under: 1))) == shape(chain())
}

test "removing a source takes its copies too" {
  expect shape(without_branch(chain(), 2)) == [(1, 0), (4, 0)]
}

test "two names for one owner can be merged" {
  merged = with_owner_renamed(chain(), owner("the baron"), owner("BARON"))
  expect merged.sources().flat_map(source => source.tenures.map(tenure => tenure.owner.name))
    == ["BARON", "BARON", "Ashby"]
}

// 3 is under 1, and also relied on 2. 4 is under 3.
fn two_lines() -> Outline {
  Outline.of([
    document(1, "1974"),
    document(2, "1985"),
    document(3, "1990", under: 1, also: [2]),
    document(4, "2000", under: 3),
    document(5, "1980"),
  ])
}

test "a move keeps what a source also relied on, and under one of those the two change places" {
  expect with_move(two_lines(), 3, 5).find(3)?.links() == [5, 2]
  expect with_move(two_lines(), 3, 2).find(3)?.links() == [2, 1]
  expect with_move(two_lines(), 3, 1) == two_lines()
  expect with_move(two_lines(), 3, none) fails :not_an_original(Source { id: 3, .. })
}

test "a link is added once, and never to an original, a later source or a copy of its own" {
  expect with_link(two_lines(), 4, 1).find(4)?.also_relied_on == [1]
  expect with_link(two_lines(), 3, each(1, 2)) == two_lines()
  expect with_link(two_lines(), 2, 1) fails :not_an_original(_)
  expect with_link(two_lines(), 3, each(3, 4)) fails :inside_itself
  expect with_link(two_lines(), 3, 9) fails :missing
  expect with_source(two_lines(), document(2, "1991")) fails :from_the_future(
    Source { id: 3, .. },
    Source { id: 2, .. },
  )
}

test "removing a source takes all that descend from it, wherever they're nested" {
  expect shape(without_branch(two_lines(), 2)) == [(1, 0), (5, 0)]
}

// The proofs say what a change leaves if it's accepted. A plain list of sources says when it is.
type Id = Int where 0 <= it <= 6
type When = Int where 0 <= it <= 6

type Edit =
  | put(Id, When, List<Spell>, under: Id?, also: Id?)
  | link(Id, to: Id)
  | nest(Id, under: Id?)
  | doubt(Id, Bool)
  | remove(Id)
  | merge(Name, into: Name, Way)

const dates: List<Text> = ["1996", "1997", "1997-03", "1997-06", "1997-06-09", "1998", "2002"]

fn entered(id: Id, when: When, spells: [Spell], under: Id?, also: Id?) -> Source {
  document(
    id,
    dates[when],
    spells.map(spell => spell.tenure()),
    under: under.map(up => Int(up)),
    also: if also is some(other) and also != under { [other] } else { [] },
  )
}

fn edited(outline: Outline, change: Edit) -> Outline {
  match change {
    :put(id, when, spells, under, also) =>
      with_source(outline, entered(id, when, spells, under, also))
    :link(id, other) => with_link(outline, id, other)
    :nest(id, under) => with_move(outline, id, under.map(up => Int(up)))
    :doubt(id, is_doubted) => with_doubt(outline, id, is_doubted)
    :remove(id) => without_branch(outline, id)
    :merge(name, into, way) =>
      with_owner_renamed(outline, owner(name.spellings[0]), owner(into.spellings[way]))
  }
}

// The sources that an edit asks for, or none if it's about one that isn't there.
fn asked_for(take sources: List<Source>, change: Edit) -> List<Source>? {
  var after = sources
  match change {
    :put(id, when, spells, under, also) => {
      after.retain(source => source.id != id)
      after.push(entered(id, when, spells, under, also))
    }
    :link(id, other) => {
      edit source = after[try after.find_where(one => one.id == id)]
      if source.relied_on != Int(other) and not source.also_relied_on.has(other) {
        source.also_relied_on.push(other)
      }
    }
    :nest(id, under) => {
      edit source = after[try after.find_where(one => one.id == id)]
      if under is some(parent) and source.also_relied_on.find(parent) is some(at) {
        source.also_relied_on[at] = source.relied_on else panic("an original has no links")
      }

      source.relied_on = under.map(up => Int(up))
    }
    :doubt(id, is_doubted) =>
      after[try after.find_where(source => source.id == id)].is_doubted = is_doubted
    :remove(id) => after.retain(source => {
      source.id != id and ancestors(sources, source).all(up => up.id != id)
    })
    :merge(name, into, way) => for edit source in after {
      for edit tenure in source.tenures {
        if [name, into].has(who(tenure.owner)) { tenure.owner = owner(into.spellings[way]) }
      }
    }
  }

  after
}

// Whether every way up from the source comes to an original, and past nothing later.
fn has_a_place(sources: [Source], source: Source) -> Bool {
  if source.relied_on is none { return source.also_relied_on.is_empty() }
  var reached: List<Source> = [source]
  for _ in sources {
    var ids = Set<SourceId>()
    for one in reached {
      ids.extend(one.also_relied_on)
      if one.relied_on is some(id) { ids.add(id) }
    }

    reached = sources.filter(other => ids.has(other.id))
    if reached.size < ids.size { return false }
    if reached.any(up => up.date.earliest() > source.date.latest()) { return false }
  }

  reached.is_empty()
}

// The sources under `parent`, each followed by its copies, with the earliest first.
fn reading_order(sources: [Source], parent: SourceId?) -> List<Source> {
  sources
    .filter(source => source.relied_on == parent)
    .sorted_by(source => source.date.earliest())
    .flat_map(source => [source] + reading_order(sources, source.id))
}

test "an edit is refused only if it breaks a rule, and otherwise does just what it asks" (
  sketches: List<Sketch>,
  links: List<Link>,
  edits: List<Edit>,
) {
  var outline = drawn(sketches, links: links)
  for change in edits {
    wanted = asked_for(outline.sources(), change)
    if wanted is some(sources) and sources.all(source => has_a_place(sources, source)) {
      outline = edited(outline, change)
      expect outline.sources().sorted_by(source => source.id)
        == sources.sorted_by(source => source.id)
      expect outline.sources() == reading_order(outline.sources(), none)
    } else {
      expect edited(outline, change) fails _
    }
  }
}
