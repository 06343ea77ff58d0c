// The sources, each nested under the one that it relied on.
import extra/viewers/nesting
import ./source { Source, SourceId }

// `above` has the positions of all that the source descends from, beginning with the original.
pub data Entry { source: Source, above: List<Size> }

// Other files can't write `entries`, so these claims hold for every outline that there can be.
pub type Outline { pub readonly entries: List<Entry> = [] }
  // No source descends from itself or from a later one, at any distance.
  claim every at, entry in @entries {
    every up in entry.above {
      up < at and not @entries[up].source.date.is_after(entry.source.date)
    }
  }
  // What's above a source is the one that it relied on, and all that's above that.
  claim every entry in @entries {
    match entry.above.last() {
      none => entry.source.relied_on is none
      some(parent) => entry.source.relied_on == @entries[parent].source.id
        and entry.above == @entries[parent].above + [parent]
    }
  }
  // Every line of descent begins at an original.
  claim every entry in @entries {
    if entry.above.first() is some(top) { @entries[top].source.relied_on is none }
  }
  // No two sources have the same id.
  claim every at, entry in @entries {
    every earlier in 0..at { @entries[earlier].source.id != entry.source.id }
  }

// Why a source can't go where it was put.
pub type Refusal =
  | from_the_future(copier: Source, original: Source)
  | inside_itself
  | missing
  | duplicate

pub fn Outline.new() -> Outline { Outline {} }

pub fn Outline.position_of(self, id: SourceId) -> Size? {
  claim (result is none) == every entry in @entries { entry.source.id != id }
  claim if result is some(at) { @entries[at].source.id == id }

  @entries.find_where(entry => entry.source.id == id)
}

pub fn Outline.find(self, id: SourceId) -> Source? { @entries[try @position_of(id)].source }

// Whether the outline has this very source, with its date, its claims, its doubt and its parent.
pub spec fn Outline.holds(self, source: Source) -> Bool {
  any entry in @entries { entry.source == source }
}

pub fn Outline.sources(self) -> List<Source> { @entries.map(entry => entry.source) }

// The positions that would be above `source`, or none if what it relied on isn't here.
pub fn Outline.line_above(self, source: Source) -> List<Size>? {
  claim (result is none) == (source.relied_on is some(id) and @position_of(id) is none)

  parent_id = source.relied_on else return []
  parent = try @position_of(parent_id)
  @entries[parent].above + [parent]
}

pub fn Outline.add(edit self, source: Source) {
  spec line = (old self).line_above(source)
  spec is_in_order = line is some(above)
    and every up in above { not (old @entries)[up].source.date.is_after(source.date) }

  // Nothing is refused without cause.
  claim succeeds == (is_in_order and (old self).position_of(source.id) is none)
  claim if succeeds and line is some(above) { @entries == old @entries + [Entry { source, above }] }
  claim if fails { identical(self, old self) }

  if @position_of(source.id) is not none { fail Refusal.duplicate }
  above = @line_above(source) else fail Refusal.missing

  // The parent alone won't do, since "1974" fits below June 1974 and above March 1974.
  if above.last_where(up => @entries[up].source.date.is_after(source.date)) is some(later) {
    fail Refusal.from_the_future(source, @entries[later].source)
  }

  @entries.push(Entry { source, above })
}

pub fn Outline.set_doubt(edit self, at: Size, is_doubted: Bool) {
  require at < @entries.size
  claim differs_only_by_doubt(old self, self, at) and @entries[at].source.is_doubted == is_doubted

  @entries[at].source.is_doubted = is_doubted
}

pub spec fn differs_only_by_doubt(before: Outline, after: Outline, at: Size) -> Bool {
  after.entries.size == before.entries.size and every i, entry in before.entries {
    is_doubted = if i == at { after.entries[i].source.is_doubted } else { entry.source.is_doubted }
    after.entries[i] == Entry { ..entry, source: Source { ..entry.source, is_doubted } }
  }
}

// Builds an outline from sources in any order. It has them as they're read, from the top down, and
// with the earliest first among the copies of one source.
pub fn Outline.of(sources: [Source]) -> Outline {
  claim if succeeds {
    every source: Source { result.holds(source) == sources.has(source) }
  }

  by_date = sources.sorted_by(source => source.date.earliest())
  parents = by_date.map(source => by_date.find_where(other => source.relied_on == other.id))
  var outline = Outline()

  // Every position is in the order once, so every source is added.
  spec var added: [Size] = []
  for at in nesting.nest(parents.map(parent => parent.map(at => Size(at)))).order {
    invariant every earlier in added { earlier < by_date.size and outline.holds(by_date[earlier]) }

    outline.add(by_date[at])
    spec added += [at]
  }

  prove every at in 0..by_date.size { added.has(at) }
  outline
}

// An outline is saved as its sources, so a file that breaks the rules can't be loaded.
pub Outline is StandIn {
  fn stand_in(self) -> List<Source> { @sources() }

  fn from_stand_in(take sources: List<Source>) -> Outline? {
    Outline.of(sources) catch _ { return none }
  }
}
