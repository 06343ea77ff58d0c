// Saving a form, when another tab may have changed its source since it was opened.
import ./changes
import ./dates { DocumentDate }
import ./outline { Outline }
import ./source { Source, SourceId, Tenure }

// The source that a form began with, and what the person made of it.
pub data Revision { before: Source, after: Source }

// Saving would undo what another tab did. `now` is none if that removed the source.
pub data Overtaken { now: Source? }

// What a field should hold: what was typed if that's a change, and otherwise what's saved now.
pub fn revised<T: Equal + Copy>(before: T, after: T, now: T) -> T {
  if after == before { now } else { after }
}

fn is_clash<T: Equal>(before: T, after: T, now: T) -> Bool {
  after != before and now != before and after != now
}

// The date and the claims go together, since a source can't speak for years after its date.
fn dated_claims(source: Source) -> (DocumentDate, List<Tenure>) { (source.date, source.tenures) }

// So does all that it relied on, since an original can't also rely on another.
fn descent(source: Source) -> (SourceId?, List<SourceId>) {
  (source.relied_on, source.also_relied_on)
}

fn Revision.clashes_with(self, now: Source) -> Bool {
  is_clash(@before.title, @after.title, now.title)
    or is_clash(@before.kind, @after.kind, now.kind)
    or is_clash(descent(@before), descent(@after), descent(now))
    or is_clash(@before.note, @after.note, now.note)
    or is_clash(dated_claims(@before), dated_claims(@after), dated_claims(now))
}

fn Revision.onto(self, now: Source) -> Source {
  claim result.id == now.id and result.is_doubted == now.is_doubted
  claim has_changes(result, @before, @after)
  claim if not @clashes_with(now) { has_changes(result, @before, now) }
  claim if now == @before {
    result == Source { ..@after, id: now.id, is_doubted: now.is_doubted }
  }

  (date, tenures) = revised(dated_claims(@before), dated_claims(@after), dated_claims(now))
  (relied_on, also_relied_on) = revised(descent(@before), descent(@after), descent(now))
  Source {
    ..now,
    title: revised(@before.title, @after.title, now.title),
    kind: revised(@before.kind, @after.kind, now.kind),
    relied_on,
    also_relied_on,
    note: revised(@before.note, @after.note, now.note),
    date,
    tenures,
  }
}

// Whatever `after` changed in `before` is in `saved`.
spec fn has_changes(saved: Source, before: Source, after: Source) -> Bool {
  (after.title == before.title or saved.title == after.title)
    and (after.kind == before.kind or saved.kind == after.kind)
    and (after.date == before.date or saved.date == after.date)
    and (after.relied_on == before.relied_on or saved.relied_on == after.relied_on)
    and (after.also_relied_on == before.also_relied_on
      or saved.also_relied_on == after.also_relied_on)
    and (after.tenures == before.tenures or saved.tenures == after.tenures)
    and (after.note == before.note or saved.note == after.note)
}

// `seen` is the source as the person last knew it: as the form began, or as they were warned of it.
pub fn with_revision(outline: Outline, revision: Revision, seen: Source?) -> Outline {
  spec before = revision.before
  spec after = revision.after

  // What was typed is saved, the doubt stays, and no change that the person hasn't seen is lost.
  claim if succeeds and outline.find(before.id) is some(current) {
    any entry in result.entries {
      entry.source.id == before.id
        and entry.source.is_doubted == current.is_doubted
        and has_changes(entry.source, before, after)
        and (seen == current or has_changes(entry.source, before, current))
    }
  }

  // Nor does a source come back before the person knows that it was removed.
  claim if succeeds and outline.find(before.id) is none { seen is none }

  now = outline.find(revision.before.id)
  undoes_other_tab = if now is some(source) { revision.clashes_with(source) } else { true }
  if undoes_other_tab and now != seen { fail Overtaken { now } }
  changes.with_source(outline, revision.onto(now else revision.before))
}
