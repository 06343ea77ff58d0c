// The page's state: the saved dossiers, which one is open, and all that follows from it.
import locale
import storage
import text_search
import extra/undo { History }
import widgets/toasts
import ./rules/changes
import ./rules/checking { worth_checking }
import ./rules/contradictions { contradictions }
import ./rules/dates { DocumentDate }
import ./rules/example
import ./rules/leads { leads }
import ./rules/outline { Outline, Refusal }
import ./rules/question { DeletionQuestion, RemovalQuestion, delete_from, without_them }
import ./rules/removal { FalseSupport }
import ./rules/revision { Revision, revised, with_revision }
import ./rules/scale { Scale }
import ./rules/shelf { Dossier, Shelf }
import ./rules/source { NameKey, Owner, Source, SourceId }
import ./rules/tellings { tellings }
import ./rules/timeline { Timeline }
import ./rules/trails { trails }
import ./rules/witnesses { testimony }

const example_id = 1
pub const shelf_key = "shelf"

pub data ObjectDeleted {}
pub const deleted_message = "This object was deleted in another tab."

// An Undo from before another tab's change would erase that change.
live store = storage.slot(
  shelf_key,
  Shelf { dossiers: [example.dossier(example_id)] },
  on.outside_change: @history.clear(),
)

var history = History<Shelf>.new(max_steps: 100)

// Each tab has its own dossier open, and a new tab begins with the one that was opened last.
live last_opened = storage.slot("last-opened", example_id)
var open_id = @last_opened.value

// The open source's dossier and id, since another dossier may have a source with that id.
var selection: (Int, SourceId)? = none

pub live dossiers = @store.value.dossiers
pub live dossier = @store.value.open(@open_id)
pub live shown_id = @dossier?.id else @open_id
pub live outline = @dossier?.outline else Outline()
pub live told = tellings(@outline)
pub live timeline = Timeline.of(@outline)
pub live scale = @timeline.map(found => Scale.around(found.years))
pub live ranked_leads = leads(@outline, @told)
pub live priorities = worth_checking(@ranked_leads, testimony(@outline))
pub live listed_contradictions = contradictions(@told)
pub live claim_trails = trails(@outline, @told)

pub live selected = if @selection is some((dossier_id, id)) and dossier_id == @shown_id {
  @outline.find(id)
} else {
  none
}

pub live selected_also_relied_on = if @selected is some(source) { source.others() } else { [] }

pub live is_unreadable = @store.is_unreadable
pub live has_failed_to_save = @store.has_failed
pub live can_undo = @history.can_undo()
pub live can_redo = @history.can_redo()

// The owners' names that a person who has typed this much may be after.
pub fn owner_names_like(typed: Str) -> List<Text> {
  wanted = NameKey.of(typed)
  @claim_trails
    .map(trail => trail.owner)
    .filter(owner => owner.name != typed and text_search.contains(owner.key.text, wanted.text))
    .map(owner => owner.name)
}

pub fn select(id: SourceId?) { @selection = id.map(source_id => (@shown_id, source_id)) }

pub fn open(id: Int) {
  if @shown_id != id { select(none) }
  @open_id = id
  @last_opened.set(id)
}

// Makes one step for Undo. It starts from the newest saved shelf, and not from the one that shows,
// since a tab that was frozen or couldn't save hasn't heard of another's changes.
fn change_shelf<E>(make_change: pure fn(edit Shelf) fails E) fails E {
  before = @store.change(shelf => {
    was = copy shelf
    make_change(edit shelf)
    was
  })

  if before != @store.value { @history.record(before) }
}

pub fn add_dossier(added: Dossier) {
  change_shelf(shelf => shelf.put(added))
  open(added.id)
}

// Fails with Outdated if the question has to be asked afresh.
pub fn delete_dossier(asked: DeletionQuestion) {
  change_shelf(shelf => delete_from(edit shelf, asked))
}

// Two dossiers can have the same ids for their sources, so a change names the one that it's for.
fn change_dossier<E>(id: Int, changed: pure fn(Dossier) -> Dossier fails E) {
  change_shelf(shelf => shelf.put(changed(shelf.find(id) else fail ObjectDeleted {})))
  open(id)
}

// `before` is the dossier as the form began, so a field that's unchanged keeps what's saved now.
pub fn rename_dossier(before: Dossier, title: Text, description: Text) {
  change_dossier(before.id, now => Dossier {
    ..now,
    title: revised(before.title, title, now.title),
    description: revised(before.description, description, now.description),
  })
}

fn change_outline<E>(dossier_id: Int, changed: pure fn(Outline) -> Outline fails E) {
  change_dossier(dossier_id, dossier => Dossier { ..dossier, outline: changed(dossier.outline) })
}

// Tells the person why a change is refused. Any other failure is left to the caller.
fn change_or_explain<E>(
  dossier_id: Int,
  changed: pure fn(Outline) -> Outline fails Refusal | FalseSupport | E,
) {
  change_outline(dossier_id, changed) catch failure {
    message: Text = match failure {
      Refusal(refusal) => changes.explain(refusal)
      FalseSupport(support) => removal.explain(support)
      ObjectDeleted(_) => deleted_message
      else => fail failure
    }

    toasts.show(message, kind: :warning, duration: 8s)
  }
}

pub fn undo() {
  var shelf = copy @store.value
  if @history.undo(edit shelf) { restore(shelf) }
}

pub fn redo() {
  var shelf = copy @store.value
  if @history.redo(edit shelf) { restore(shelf) }
}

// Opens the dossier that changes, or names the one that goes, so that nothing is undone out of
// sight.
fn restore(shelf: Shelf) {
  shown = copy @store.value

  // The step doesn't apply to a shelf that another tab has changed.
  is_restored = @store.change(newest => {
    is_current = newest == shown
    if is_current { newest = copy shelf }
    is_current
  })

  if not is_restored { return }
  if shelf.dossiers.first_where(dossier => not shown.dossiers.has(dossier)) is some(changed) {
    open(changed.id)
  }

  if shown.dossiers.first_where(dossier => shelf.find(dossier.id) is none) is some(gone) {
    toasts.show("“{gone.title}” has been removed.")
  }
}

pub fn today() -> DocumentDate {
  day = locale.local_date(Clock.now()) else panic("the clock is out of range")
  DocumentDate.read("{day}") else panic("the clock is out of range")
}

// Ids are random, so that two tabs don't give out the same one.
pub fn new_id() -> Int { Random.below(1 << 50) }

pub fn add_source(dossier_id: Int, source: Source) {
  change_outline(dossier_id, outline => changes.with_source(outline, source))
  select(source.id)
}

pub fn revise_source(dossier_id: Int, revision: Revision, seen: Source?) {
  change_outline(dossier_id, outline => with_revision(outline, revision, seen))
  select(revision.before.id)
}

pub fn set_doubt(id: SourceId, is_doubted: Bool) {
  change_or_explain(@shown_id, outline => changes.with_doubt(outline, id, is_doubted))
}

pub fn nest(id: SourceId, parent: SourceId?) {
  change_or_explain(@shown_id, outline => changes.with_move(outline, id, parent))
}

pub fn link(id: SourceId, other: SourceId) {
  change_or_explain(@shown_id, outline => changes.with_link(outline, id, other))
}

// Fails with Outdated if the question has to be asked afresh.
pub fn remove_them(dossier_id: Int, asked: RemovalQuestion) {
  change_or_explain(dossier_id, outline => without_them(outline, asked))
}

pub fn remove_only_this_one(dossier_id: Int, id: SourceId) {
  change_or_explain(dossier_id, outline => removal.without_only_this_one(outline, id))
}

pub fn rename_owner(from: Owner, to: Owner) {
  change_or_explain(@shown_id, outline => changes.with_owner_renamed(outline, from, to))
}
