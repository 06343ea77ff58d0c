// Removing a source with its copies, when another tab may have added to them since the page asked.
import ./changes
import ./outline { Outline }
import ./source { Source, SourceId }

// What the person was told would go: the copies that were counted, and those that were also named.
// If there were no copies, they only chose the source.
pub data Question { source: Source, copies: List<SourceId>, named: List<Source> }

pub fn Question.about(outline: Outline, source: Source) -> Question {
  Question {
    source,
    copies: changes.branch(outline, source.id).map(one => one.id).filter(id => id != source.id),
    named: changes.nested_elsewhere(outline, source.id),
  }
}

pub fn without_asked(outline: Outline, asked: Question) -> Outline {
  // Whatever goes was chosen or counted, and was named if it's nested under a source that stays.
  claim if succeeds {
    every entry in outline.entries {
      source = entry.source
      result.holds(source)
        or source.id == asked.source.id
        or (asked.copies.has(source.id)
          and if any kept in result.entries { source.relied_on == kept.source.id } {
            any named in asked.named { named.id == source.id }
          })
    }
  }

  changes.without_branch(outline, asked.source.id)
}
