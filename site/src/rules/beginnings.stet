// Finds the sources in which a claim first appears.
import ./outline { Outline, has_all_above }
import ./source { Owner, Source }
import ./witnesses { is_named_above, is_repeating }

// Those of the sources at these positions in which a claim about the owner first appears.
pub fn first_told(outline: Outline, among: [Size], owner: Owner) -> List<Source> {
  require among.all(at => at < outline.entries.size)
  claim every source: Source {
    result.has(source) == any at in among {
      outline.entries[at].source == source
        and source.names(owner)
        and not is_named_above(outline, outline.entries[at], owner)
    }
  }

  among
    .filter(at => {
      outline.entries[at].source.names(owner)
        and not is_repeating(outline, outline.entries[at], owner)
    })
    .sorted_by(at => outline.entries[at].row)
    .map(at => outline.entries[at].source)
}

// A claim first appears in the source that makes it, or in one above.
pub proof fn began_somewhere(outline: Outline, at: Size, owner: Owner) {
  decreases at
  require at < outline.entries.size and outline.entries[at].source.names(owner)
  claim any first, entry in outline.entries {
    (first == at or outline.entries[at].above.has(first))
      and entry.source.names(owner)
      and not is_named_above(outline, entry, owner)
  }

  if outline.entries[at].above.first_where(up => outline.entries[up].source.names(owner))
      is some(up) {
    began_somewhere(outline, up, owner)
    has_all_above(outline, at)
  }
}
