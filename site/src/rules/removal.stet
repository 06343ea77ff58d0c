// Removing one source, and keeping its copies.
import ./outline { Outline, Refusal }
import ./source { Owner, Source, SourceId }
import ./witnesses { Testimony, count_witnesses, tally_witnesses, testimony }

// What the copies would pass for without the source that they relied on.
pub type FalseSupport =
  | new_witness(removed: Source, copier: Source, owner: Owner)
  | more_witnesses(removed: Source, owner: Owner)

// Repeating a claim never adds an independent witness. Without their source its copies might pass
// for one, and then the removal is refused.
pub fn without_source(outline: Outline, id: SourceId) -> Outline {
  removed = outline.find(id) else fail Refusal.missing
  after = Outline.of(sources_left(outline, removed))
  (was, now) = (testimony(outline), testimony(after))
  changed = now.filter(given => not was.has(given))
  if changed.first_where(given => is_new(given, was)) is some(given) {
    copier = after.find(given.witness) else panic("a witness is in its outline")
    fail FalseSupport.new_witness(removed, copier, given.tenure.owner)
  }

  // Counting takes a search, so it's only done for owners whose witnesses have other originals now.
  owners = Set.of(changed.map(given => given.tenure.owner)).keys()
  if owners.first_where(owner => gains_a_witness(owner, was, now)) is some(owner) {
    fail FalseSupport.more_witnesses(removed, owner)
  }

  after
}

fn sources_left(outline: Outline, removed: Source) -> List<Source> {
  outline.sources()
    .filter(source => source.id != removed.id)
    .map(source => relinked(outline, source, removed))
}

// What `removed` relied on takes its place among a copy's links, and the copy is nested under the
// first of those. After its parent, a source's links are in the outline's order.
fn relinked(outline: Outline, source: Source, removed: Source) -> Source {
  if not source.relies_on(removed.id) { return source }

  links = outline.relied_on_by(source.id)
    .flat_map(id => if id == removed.id { removed.links() } else { [id] })
  parent = links.first()
  Source {
    ..source,
    relied_on: parent,
    also_relied_on: Set.of(links.filter(id => parent != id)).keys(),
  }
}

fn is_new(given: Testimony, was: [Testimony]) -> Bool {
  not was.any(earlier => earlier.witness == given.witness and earlier.tenure == given.tenure)
}

// Whether the owner's tally has risen, or their count in some year.
fn gains_a_witness(owner: Owner, was: [Testimony], now: [Testimony]) -> Bool {
  tally_witnesses(now, owner) > tally_witnesses(was, owner)
    or turning_years(owner, was + now)
      .any(year => count_witnesses(now, owner, year) > count_witnesses(was, owner, year))
}

// The years in which the owner's count can differ from the year before's.
fn turning_years(owner: Owner, all: [Testimony]) -> List<Int> {
  spans = all.filter(given => given.is_for(owner)).map(given => given.tenure.years)
  Set.of(spans.flat_map(years => [Int(years.from), years.to + 1])).keys()
}

pub fn explain(support: FalseSupport) -> Text {
  match support {
    :new_witness(removed, copier, owner) => "“{removed.title}” can't be removed alone: “{copier.title}” only repeats its claim about {owner.name}, and would pass for a witness. First take that claim out of its copies, or change what they relied on."
    :more_witnesses(removed, owner) => "“{removed.title}” can't be removed alone: its copies share it as an original, and would pass for independent witnesses to {owner.name}. First change what they relied on."
  }
}
