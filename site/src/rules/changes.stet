// The changes that a researcher can make to an outline. Each builds a new one, so a change that's
// refused leaves nothing half done.
import ./outline { Entry, Outline, Refusal, differs_only_by_doubt }
import ./source { Owner, Source, SourceId, Tenure, others_after_move }

// Whether the entry is the source that has this id, or descends from it.
fn is_in_branch(outline: Outline, entry: Entry, id: SourceId) -> Bool {
  entry.source.id == id or entry.above.any(up => outline.entries[up].source.id == id)
}

// A source, and all that descends from it.
pub fn branch(outline: Outline, id: SourceId) -> List<Source> {
  claim every source: Source {
    result.has(source) == any entry in outline.entries {
      entry.source == source and is_in_branch(outline, entry, id)
    }
  }

  outline.in_order().filter(entry => is_in_branch(outline, entry, id)).map(entry => entry.source)
}

// Those that descend from a source but are nested under one that doesn't, so the outline doesn't
// show that they'd go with it.
pub fn nested_elsewhere(outline: Outline, id: SourceId) -> List<Source> {
  all = branch(outline, id)
  all.filter(source => source.id != id and not all.any(other => source.relied_on == other.id))
}

// Every source that's neither this one nor descended from it.
pub fn outside_branch(outline: Outline, id: SourceId) -> List<Source> {
  outline.in_order()
    .filter(entry => not is_in_branch(outline, entry, id))
    .map(entry => entry.source)
}

// `after` has this source, and every other one just as it was, and no more.
pub spec fn differs_only_by(before: Outline, after: Outline, changed: Source) -> Bool {
  every source: Source {
    after.holds(source)
      == if source.id == changed.id { source == changed } else { before.holds(source) }
  }
}

// Adds a source, or replaces the one that has its id.
pub fn with_source(outline: Outline, source: Source) -> Outline {
  claim if succeeds { differs_only_by(outline, result, source) }

  if source.relies_on(source.id)
      or branch(outline, source.id).any(own => source.relies_on(own.id)) {
    fail Refusal.inside_itself
  }

  var sources = outline.sources()
  if sources.find_where(other => other.id == source.id) is some(at) {
    sources[at] = source
  } else {
    sources.push(source)
  }

  Outline.of(sources)
}

// Nests a source and its copies under `parent`, or with none makes it an original.
pub fn with_move(outline: Outline, id: SourceId, parent: SourceId?) -> Outline {
  claim if succeeds {
    outline.find(id) is some(source) and any now in result.entries {
      is_moved(source, now.source, parent) and differs_only_by(outline, result, now.source)
    }
  }

  source = outline.find(id) else fail Refusal.missing
  also_relied_on = others_after_move(source.others(), source.relied_on, parent)
  with_source(outline, Source { ..source, relied_on: parent, also_relied_on })
}

// Under one that it relied on, it relies on just what it did. Elsewhere it leaves its old parent.
pub spec fn is_moved(before: Source, after: Source, parent: SourceId?) -> Bool {
  after == Source { ..before, relied_on: parent, also_relied_on: after.also_relied_on }
    and every id: SourceId {
      after.relies_on(id)
        == if parent is some(to) and before.relies_on(to) {
          before.relies_on(id)
        } else {
          parent == id or (before.relies_on(id) and before.relied_on != id)
        }
    }
}

// Says that a copy also relied on `other`.
pub fn with_link(outline: Outline, id: SourceId, other: SourceId) -> Outline {
  claim if succeeds {
    outline.find(id) is some(source) and any now in result.entries {
      is_linked(source, now.source, other) and differs_only_by(outline, result, now.source)
    }
  }

  var source = outline.find(id) else fail Refusal.missing
  if not source.relies_on(other) { source.also_relied_on.push(other) }
  with_source(outline, source)
}

spec fn is_linked(before: Source, after: Source, other: SourceId) -> Bool {
  after == Source { ..before, also_relied_on: after.also_relied_on }
    and every id: SourceId { after.relies_on(id) == (before.relies_on(id) or id == other) }
}

pub fn with_doubt(outline: Outline, id: SourceId, is_doubted: Bool) -> Outline {
  claim if outline.position_of(id) is some(at) {
    succeeds
      and differs_only_by_doubt(outline, result, at)
      and result.entries[at].source.is_doubted == is_doubted
  }

  var changed = outline
  changed.set_doubt(outline.position_of(id) else fail Refusal.missing, is_doubted)
  changed
}

pub fn with_no_doubt(outline: Outline) -> Outline {
  claim is_cleared(outline, result)

  var cleared = outline
  for at, _ in outline.entries { cleared.set_doubt(at, false) }
  cleared
}

// No source is doubted, and nothing else has changed.
pub spec fn is_cleared(before: Outline, after: Outline) -> Bool {
  after.entries.size == before.entries.size and every at, entry in before.entries {
    after.entries[at] == Entry { ..entry, source: Source { ..entry.source, is_doubted: false } }
  }
}

// A source's copies go with it. If they stayed, each would pass for a witness to what it copied.
pub fn without_branch(outline: Outline, id: SourceId) -> Outline {
  claim if succeeds {
    every source: Source {
      result.holds(source) == any entry in outline.entries {
        entry.source == source
          and source.id != id
          and every up in entry.above { outline.entries[up].source.id != id }
      }
    }
  }

  Outline.of(outside_branch(outline, id))
}

// Renames an owner in every source. If another owner has the new name, the two become one.
pub fn with_owner_renamed(outline: Outline, from: Owner, to: Owner) -> Outline {
  claim if succeeds {
    (every entry in outline.entries {
      any now in result.entries { is_renamed(entry.source, now.source, from, to) }
    })
      and every now in result.entries {
        any entry in outline.entries { is_renamed(entry.source, now.source, from, to) }
      }
  }

  sources = outline.sources().map(source => renamed(source, from, to))
  prove every entry in outline.entries {
    any source in sources { is_renamed(entry.source, source, from, to) }
  }

  Outline.of(sources)
}

fn renamed(source: Source, from: Owner, to: Owner) -> Source {
  claim is_renamed(source, result, from, to)

  Source {
    ..source,
    tenures: source.tenures.map(tenure => {
      if tenure.owner.key == from.key or tenure.owner.key == to.key {
        Tenure { ..tenure, owner: to }
      } else {
        tenure
      }
    }),
  }
}

// The claims about either owner have the new name, and nothing else in the source has changed.
spec fn is_renamed(before: Source, after: Source, from: Owner, to: Owner) -> Bool {
  (after.id, after.title, after.kind, after.date)
      == (before.id, before.title, before.kind, before.date)
    and (after.relied_on, after.also_relied_on, after.note, after.is_doubted)
      == (before.relied_on, before.also_relied_on, before.note, before.is_doubted)
    and after.tenures.size == before.tenures.size
    and every at, tenure in before.tenures {
      after.tenures[at] == Tenure {
        ..tenure,
        owner: if [from.key, to.key].has(tenure.owner.key) { to } else { tenure.owner },
      }
    }
}

pub fn explain(refusal: Refusal) -> Text {
  match refusal {
    :from_the_future(copier, original) => "“{copier.title}” ({copier.date.in_words()}) can't descend from “{original.title}” ({original.date.in_words()}), which is later."
    :inside_itself => "A source can't descend from itself or from one of its own copies."
    :not_an_original(source) => "“{source.title}” can't be an original while it also relies on another source. Empty its “Also relied on” first, or nest it under one of those."
    :missing => "That source is no longer in the outline."
    :duplicate => "That source is already in the outline."
  }
}
