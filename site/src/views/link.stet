import ../desk
import ../rules/source { SourceId }

// A source's title, which opens that source.
pub view SourceLink(id: SourceId) {
  source = desk.outline.find(id) else return

  <button class="link source-link" class.doubted={source.is_doubted} on.click={desk.select(id)}>
    {source.title}
  </button>
}

// A title may have a comma in it, so they're all joined by "and".
pub view SourceLinks(ids: [SourceId]) {
  for at, id in ids key id {
    if at > 0 { " and " }
    <SourceLink id={id}/>
  }
}
