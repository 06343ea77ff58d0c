// The questions that the page asks before a source goes with its copies, or an object is deleted.
// Another tab may add a source while one is open. So each is worked out again when it's answered,
// and nothing goes unless the one that was asked covers that.
import ./changes
import ./outline { Outline, Refusal }
import ./shelf { Dossier, Shelf }
import ./source { Source, SourceId }

// More would go than the question said. `now` is the one to ask afresh.
pub data Outdated<Question> { now: Question }

// What the person was told would go: the copies that were counted, and those that were also named.
// If there were no copies, they only chose the source.
pub data RemovalQuestion { source: Source, copies: List<SourceId>, named: List<Source> }

pub fn RemovalQuestion.about(outline: Outline, source: Source) -> RemovalQuestion {
  RemovalQuestion {
    source,
    copies: changes.branch(outline, source.id).map(one => one.id).filter(id => id != source.id),
    named: changes.nested_elsewhere(outline, source.id),
  }
}

fn RemovalQuestion.covers(self, now: RemovalQuestion) -> Bool {
  now.copies.all(id => @copies.has(id))
    and now.named.all(source => @named.any(named => named.id == source.id))
}

// What "Remove them" does. "Remove only this one" is in removal.stet, and never has to ask afresh.
pub fn without_them(outline: Outline, asked: RemovalQuestion) -> Outline {
  claim if succeeds {
    outline.find(asked.source.id) is not none
      and result == changes.without_branch(outline, asked.source.id)
  }

  // Whatever goes was chosen or counted, and was named if it's nested under a source that stays.
  claim if succeeds {
    every entry in outline.entries {
      source = entry.source
      result.holds(source)
        or source.id == asked.source.id
        or (asked.copies.has(source.id)
          and if any kept in result.entries { source.relied_on == kept.source.id } {
            any named in asked.named { named.id == source.id }
          })
    }
  }

  now = RemovalQuestion.about(outline, outline.find(asked.source.id) else fail Refusal.missing)
  if not asked.covers(now) { fail Outdated { now } }
  after = changes.without_branch(outline, asked.source.id)
  spec gone = changes.branch(outline, asked.source.id)
  prove every entry in outline.entries { after.holds(entry.source) or gone.has(entry.source) }
  prove every source in gone { source.id == asked.source.id or asked.copies.has(source.id) }
  prove every kept in after.entries {
    every source in gone { source.id != kept.source.id }
  }

  after
}

// What the person was told would go: an object, and the sources that were counted in it.
pub data DeletionQuestion { dossier_id: Int, title: Text, sources: List<SourceId> }

pub fn DeletionQuestion.about(dossier: Dossier) -> DeletionQuestion {
  claim result.dossier_id == dossier.id and result.sources.size == dossier.outline.entries.size
  claim every entry in dossier.outline.entries { result.sources.has(entry.source.id) }

  DeletionQuestion {
    dossier_id: dossier.id,
    title: dossier.title,
    sources: dossier.outline.entries.map(entry => entry.source.id),
  }
}

fn DeletionQuestion.covers(self, now: DeletionQuestion) -> Bool {
  now.sources.all(id => @sources.has(id))
}

// What "Delete" does.
pub fn delete_from(edit shelf: Shelf, asked: DeletionQuestion) {
  // No source goes that wasn't counted.
  claim every dossier in old shelf.dossiers {
    shelf.dossiers.has(dossier)
      or (dossier.id == asked.dossier_id
        and every entry in dossier.outline.entries { asked.sources.has(entry.source.id) })
  }

  claim if fails { identical(shelf, old shelf) } else { shelf.find(asked.dossier_id) is none }

  for dossier in shelf.dossiers {
    if dossier.id != asked.dossier_id { continue }
    now = DeletionQuestion.about(dossier)
    if not asked.covers(now) { fail Outdated { now } }
  }

  shelf.dossiers.retain(dossier => dossier.id != asked.dossier_id)
}
