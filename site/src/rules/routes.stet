// Follows each route up from a source. There can be far too many to list, so nothing here does.
import ./outline { Outline }
import ./source { NameKey, Source }

part proofs/reaching

// A claim about this owner, and with a year, one that gives them that year.
pub data Sought { owner: NameKey, year: Int? = none }

pub fn Sought.is_in(self, source: Source) -> Bool {
  source.tenures.any(tenure => {
    tenure.owner.key == @owner
      and (@year is none or (@year is some(year) and tenure.years.has(year)))
  })
}

// Some route up from `at` comes to `up`, and no source on the way has what's sought.
pub spec fn is_reached(outline: Outline, at: Size, up: Size, sought: Sought) -> Bool {
  decreases at
  claim if result {
    at < outline.entries.size and outline.entries[at].above.has(up)
  }

  at < outline.entries.size and any parent in outline.entries[at].parents {
    parent == up
      or (not sought.is_in(outline.entries[parent].source)
        and is_reached(outline, parent, up, sought))
  }
}

pub spec fn is_nearest(outline: Outline, at: Size, up: Size, sought: Sought) -> Bool {
  is_reached(outline, at, up, sought) and sought.is_in(outline.entries[up].source)
}

// The position of the nearest source that has what's sought, on each route that has one.
pub fn nearest(outline: Outline, at: Size, sought: Sought) -> List<Size> {
  require at < outline.entries.size
  claim every up: Size { result.has(up) == is_nearest(outline, at, up, sought) }
  claim result.is_empty()
    == every up in outline.entries[at].above { not sought.is_in(outline.entries[up].source) }

  var found = List<Size>(), seen = Set<Size>(), waiting = outline.entries[at].parents
  while waiting.pop() is some(up) {
    invariant every next in waiting { is_reached(outline, at, next, sought) }
    invariant every done in seen {
      is_reached(outline, at, done, sought)
        and (sought.is_in(outline.entries[done].source)
          or every next in outline.entries[done].parents { seen.has(next) or waiting.has(next) })
    }

    invariant every next in outline.entries[at].parents { seen.has(next) or waiting.has(next) }
    invariant every done in seen {
      found.has(done) == sought.is_in(outline.entries[done].source)
    }

    invariant every done in found { seen.has(done) }

    if not seen.add(up) { continue }
    if sought.is_in(outline.entries[up].source) {
      found.push(up)
    } else {
      proof goes_on(outline, at, up, sought)
      waiting.extend(outline.entries[up].parents)
    }
  }

  prove every up: Size {
    if is_reached(outline, at, up, sought) { seen.has(up) }
  } by {
    has_all_reached(outline, at, up, seen, sought)
  }

  prove every up in outline.entries[at].above {
    if sought.is_in(outline.entries[up].source) { not found.is_empty() }
  } by {
    has_a_nearest(outline, at, up, sought)
  }

  found
}
