import ../desk
import ../rules/source { SourceId }

// A source's title, which opens that source.
pub view SourceLink(id: SourceId) {
  source = desk.outline.find(id) else return

  <button class="link source-link" class.doubted={source.is_doubted} on.click={desk.select(id)}>
    {source.title}
  </button>
}
