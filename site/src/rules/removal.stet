// Removing one source, and keeping its copies.
import ./outline { Outline, Refusal }
import ./source { Source, SourceId }

pub fn without_source(outline: Outline, id: SourceId) -> Outline {
  removed = outline.find(id) else fail Refusal.missing
  others = outline.sources().filter(source => source.id != id)
  Outline.of(others.map(source => relinked(outline, source, removed)))
}

// What `removed` relied on takes its place among a copy's links, and the copy is nested under the
// first of those. After its parent, a source's links are in the outline's order.
fn relinked(outline: Outline, source: Source, removed: Source) -> Source {
  if not source.relies_on(removed.id) { return source }

  links = outline.relied_on_by(source.id)
    .flat_map(id => if id == removed.id { removed.links() } else { [id] })
  parent = links.first()
  Source {
    ..source,
    relied_on: parent,
    also_relied_on: Set.of(links.filter(id => parent != id)).keys(),
  }
}
