// The sources, each below all those that it relied on.
import extra/viewers/nesting
import ./independence { Originals }
import ./source { Owner, Source, SourceId, Tenure }

pub data Entry {
  source: Source,
  // Where it's shown, from the top of the outline down.
  row: Size,
  // The positions of the sources that it relied on.
  parents: List<Size>,
  // The positions of all that it descends from, by any route.
  above: List<Size>,
  originals: Originals,
}

// A source comes after all that it relied on in `entries`, though one of those may be shown lower
// down. So whatever is listed for a person goes by `in_order`.
//
// Other files can't write `entries`, so these claims hold for every outline that there can be.
pub type Outline { pub readonly entries: List<Entry> = [] }
  // No source descends from itself or from a later one, at any distance.
  claim every at, entry in @entries {
    every up in entry.above {
      up < at and not @entries[up].source.date.is_after(entry.source.date)
    }
  }
  // A source's parents are just those that it relied on.
  claim every at, entry in @entries {
    (every parent in entry.parents {
      parent < at and entry.source.relies_on(@entries[parent].source.id)
    })
      and every id: SourceId {
        if entry.source.relies_on(id) {
          any parent in entry.parents { @entries[parent].source.id == id }
        }
      }
  }
  // What's above a source is its parents, and all that's above those.
  claim every entry in @entries { is_all_above(@entries, entry.parents, entry.above) }
  // An original relied on nothing, and is its own. Any other source's originals are those above it.
  claim every entry in @entries {
    if entry.source.relied_on is none {
      entry.source.also_relied_on.is_empty() and entry.originals == [entry.source.id]
    } else {
      are_originals_among(@entries, entry.above, entry.originals)
    }
  }
  // No two sources have the same id.
  claim every at, entry in @entries {
    every earlier in 0..at { @entries[earlier].source.id != entry.source.id }
  }

pub spec fn is_all_above(entries: [Entry], parents: [Size], above: [Size]) -> Bool {
  (every parent in parents {
    parent < entries.size
      and above.has(parent)
      and every up in entries[parent].above { above.has(up) }
  })
    and every up in above {
      any parent in parents { parent == up or entries[parent].above.has(up) }
    }
}

pub spec fn are_originals_among(entries: [Entry], above: [Size], ids: [SourceId]) -> Bool {
  (every up in above {
    up < entries.size
      and (entries[up].source.relied_on is not none or ids.has(entries[up].source.id))
  })
    and every id in ids {
      any up in above {
        entries[up].source.relied_on is none and entries[up].source.id == id
      }
    }
}

// Why a source can't go where it was put.
pub type Refusal =
  | from_the_future(copier: Source, original: Source)
  | inside_itself
  | not_an_original(Source)
  | missing
  | duplicate

// Whatever is above a source's ancestor is above the source too.
pub proof fn has_all_above(outline: Outline, at: Size) {
  decreases at
  require at < outline.entries.size
  claim every up in outline.entries[at].above {
    every higher in outline.entries[up].above { outline.entries[at].above.has(higher) }
  }

  prove every parent in outline.entries[at].parents {
    every up in outline.entries[parent].above {
      every higher in outline.entries[up].above { outline.entries[parent].above.has(higher) }
    }
  } by {
    has_all_above(outline, parent)
  }
}

pub fn Outline.new() -> Outline { Outline {} }

pub fn Outline.position_of(self, id: SourceId) -> Size? {
  claim (result is none) == every entry in @entries { entry.source.id != id }
  claim if result is some(at) { @entries[at].source.id == id }

  @entries.find_where(entry => entry.source.id == id)
}

pub fn Outline.find(self, id: SourceId) -> Source? { @entries[try @position_of(id)].source }

// Whether the outline has this very source, with its date, its claims, its doubt and its links.
pub spec fn Outline.holds(self, source: Source) -> Bool {
  any entry in @entries { entry.source == source }
}

// The entries as they're read, from the top down.
pub fn Outline.in_order(self) -> List<Entry> {
  claim every entry: Entry { result.has(entry) == @entries.has(entry) }

  @entries.sorted_by(entry => entry.row)
}

// The same, by their positions.
pub fn Outline.positions_in_order(self) -> List<Size> {
  claim every at in result { at < @entries.size }
  claim every at in 0..@entries.size { result.has(at) }

  var positions = List<Size>()
  for at, _ in @entries { positions.push(at) }
  positions.sorted_by(at => @entries[at].row)
}

pub fn Outline.sources(self) -> List<Source> {
  claim every source: Source { result.has(source) == @holds(source) }

  @in_order().map(entry => entry.source)
}

// What a source relied on: first the one that it's nested under, then the rest from the top down.
pub fn Outline.relied_on_by(self, id: SourceId) -> List<SourceId> {
  claim if @find(id) is some(source) {
    every other: SourceId { result.has(other) == source.relies_on(other) }
  }

  entry = @entries[@position_of(id) else return []]
  entry.parents
    .sorted_by(at => (entry.source.relied_on != @entries[at].source.id, @entries[at].row))
    .map(at => @entries[at].source.id)
}

// The positions of these sources, and of all that they descend from.
pub fn Outline.with_all_above(self, parents: [Size]) -> List<Size> {
  require parents.all(parent => parent < @entries.size)
  claim is_all_above(@entries, parents, result)

  Set.of(parents.flat_map(parent => @entries[parent].above + [parent])).keys()
}

// All that the sources at these positions say of the owner.
pub fn Outline.spells_in(self, among: [Size], owner: Owner) -> List<Tenure> {
  proved require every at in among { at < @entries.size }
  claim every spell: Tenure {
    result.has(spell)
      == (spell.owner.key == owner.key
        and any at in among { @entries[at].source.tenures.has(spell) })
  }

  among.flat_map(at => @entries[at].source.tenures_of(owner))
}

fn Outline.originals_among(self, parents: [Size], above: [Size]) -> List<SourceId> {
  proved require is_all_above(@entries, parents, above)
  claim parents.is_empty() or not result.is_empty()
  claim are_originals_among(@entries, above, result)

  prove if not parents.is_empty() {
    any up in above { @entries[up].source.relied_on is none }
  }

  above.filter(up => @entries[up].source.relied_on is none).map(up => @entries[up].source.id)
}

// The source relied on the one at `up`, or on one that descends from it.
spec fn Outline.would_be_above(self, source: Source, up: Size) -> Bool {
  any at, entry in @entries {
    source.relies_on(entry.source.id) and (at == up or entry.above.has(up))
  }
}

pub fn Outline.add(edit self, source: Source, row: Size) {
  spec before = old self
  spec has_its_parents = every id: SourceId {
    if source.relies_on(id) { before.position_of(id) is not none }
  }

  spec is_in_order = every up, entry in before.entries {
    if before.would_be_above(source, up) { not entry.source.date.is_after(source.date) }
  }

  // Nothing is refused without cause.
  claim succeeds
    == (has_its_parents
      and is_in_order
      and before.position_of(source.id) is none
      and (source.relied_on is not none or source.also_relied_on.is_empty()))
  claim if succeeds {
    @entries.last() is some(added)
      and (added.source, added.row) == (source, row)
      and @entries == before.entries + [added]
  }

  claim if fails { identical(self, before) }

  if @position_of(source.id) is not none { fail Refusal.duplicate }
  if source.relied_on is none and not source.also_relied_on.is_empty() {
    fail Refusal.not_an_original(source)
  }

  var parents = List<Size>()
  for id in source.links() { parents.push(@position_of(id) else fail Refusal.missing) }
  above = @with_all_above(parents)
  prove every at, entry in @entries { parents.has(at) == source.relies_on(entry.source.id) }
  prove every up, _ in @entries { above.has(up) == before.would_be_above(source, up) }

  // The parents alone won't do, since "1974" fits below June 1974 and above March 1974.
  if above.last_where(up => @entries[up].source.date.is_after(source.date)) is some(later) {
    fail Refusal.from_the_future(source, @entries[later].source)
  }

  originals =
    Originals(if source.relied_on is none { [source.id] } else { @originals_among(parents, above) })
  @entries.push(Entry { source, row, parents, above, originals })
}

pub fn Outline.set_doubt(edit self, at: Size, is_doubted: Bool) {
  require at < @entries.size
  claim differs_only_by_doubt(old self, self, at) and @entries[at].source.is_doubted == is_doubted

  @entries[at].source.is_doubted = is_doubted
}

pub spec fn differs_only_by_doubt(before: Outline, after: Outline, at: Size) -> Bool {
  after.entries.size == before.entries.size and every i, entry in before.entries {
    is_doubted = if i == at { after.entries[i].source.is_doubted } else { entry.source.is_doubted }
    after.entries[i] == Entry { ..entry, source: Source { ..entry.source, is_doubted } }
  }
}

// A change builds the outline again, so a source may have another position afterward.
pub spec fn is_same_source(before: Outline, after: Outline, was_at: Size, now_at: Size) -> Bool {
  was_at < before.entries.size
    and now_at < after.entries.size
    and before.entries[was_at].source.id == after.entries[now_at].source.id
}

// The sources from the top down, with the earliest first among those nested under one source.
fn as_read(sources: [Source]) -> List<Source> {
  claim every source: Source { result.has(source) == sources.has(source) }

  by_date = sources.sorted_by(source => source.date.earliest())
  parents = by_date.map(source => by_date.find_where(other => source.relied_on == other.id))
  order = nesting.nest(parents.map(parent => parent.map(at => Size(at)))).order

  // Every position is in the order once, so every source is there.
  prove every at in 0..by_date.size { order.has(at) }
  order.map(at => by_date[at])
}

// Builds an outline from sources in any order.
pub fn Outline.of(sources: [Source]) -> Outline {
  claim if succeeds {
    every source: Source { result.holds(source) == sources.has(source) }
  }

  rows = as_read(sources)
  var outline = Outline(), added = Set<SourceId>()
  var waiting = List.filled_by(rows.size, row => Size(row))
  while not waiting.is_empty() {
    invariant every row, source in rows { waiting.has(row) or outline.holds(source) }

    // If none can be added, they rely on each other or on a source that isn't here.
    next = waiting.find_where(row => rows[row].links().all(id => added.has(id)))
      else fail Refusal.missing
    ready = waiting.remove(next)
    outline.add(rows[ready], ready)
    added.add(rows[ready].id)
  }

  outline
}

// An outline is saved as its sources, so a file that breaks the rules can't be loaded.
pub Outline is StandIn {
  fn stand_in(self) -> List<Source> { @sources() }

  fn from_stand_in(take sources: List<Source>) -> Outline? {
    Outline.of(sources) catch _ { return none }
  }
}
