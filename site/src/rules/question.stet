// Removing a source with its copies, when another tab may have added to them since the page asked.
import ./changes
import ./outline { Outline, Refusal }
import ./source { Source, SourceId }

// What the person was told would go: the copies that were counted, and those that were also named.
// If there were no copies, they only chose the source.
pub data Question { source: Source, copies: List<SourceId>, named: List<Source> }

// The removal would take a source that its question left out. `now` is the question to ask instead.
pub data Outgrown { now: Question }

pub fn Question.about(outline: Outline, source: Source) -> Question {
  Question {
    source,
    copies: changes.branch(outline, source.id).map(one => one.id).filter(id => id != source.id),
    named: changes.nested_elsewhere(outline, source.id),
  }
}

fn Question.covers(self, now: Question) -> Bool {
  now.copies.all(id => @copies.has(id))
    and now.named.all(source => @named.any(named => named.id == source.id))
}

pub fn without_asked(outline: Outline, asked: Question) -> Outline {
  claim if succeeds {
    outline.find(asked.source.id) is not none
      and result == changes.without_branch(outline, asked.source.id)
  }

  // Whatever goes was chosen or counted, and was named if it's nested under a source that stays.
  claim if succeeds {
    every entry in outline.entries {
      source = entry.source
      result.holds(source)
        or source.id == asked.source.id
        or (asked.copies.has(source.id)
          and if any kept in result.entries { source.relied_on == kept.source.id } {
            any named in asked.named { named.id == source.id }
          })
    }
  }

  now = Question.about(outline, outline.find(asked.source.id) else fail Refusal.missing)
  if not asked.covers(now) { fail Outgrown { now } }
  after = changes.without_branch(outline, asked.source.id)
  spec gone = changes.branch(outline, asked.source.id)
  prove every entry in outline.entries { after.holds(entry.source) or gone.has(entry.source) }
  prove every source in gone { source.id == asked.source.id or asked.copies.has(source.id) }
  prove every kept in after.entries {
    every source in gone { source.id != kept.source.id }
  }

  after
}
