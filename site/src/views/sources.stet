// The outline of sources. Each row draws its claims on the timeline's axis, so a claim can be seen
// to stretch as it's copied down the page.
import icons { Icon }
import ../desk
import ../rules/scale { Scale, room_for_name }
import ../rules/source { Source }
import ../rules/tellings { Telling }
import ./chart { Bar, Track }
import ./editor
import ./source_tree { SourceTree, source_id }

const marked_label = "The selected source also relied on this"

// Rows this deep and deeper all have the same indent in sources.css.
const last_indent = 5

pub view Sources() {
  <header class="sources-header">
    <h2>"Who copied whom"</h2>
    <p>
      "Drag a source onto the one it relied on. Press "
      <Icon name={icons.circle_question_mark}/>
      " to doubt it."
    </p>
    <button class="primary small" on.click={editor.add_source()}>
      <Icon name={icons.plus}/>"Add a source"
    </button>
  </header>
  <SourceTree class="sources">
    view text(row) {
      if desk.outline.find(source_id(row.id)) is some(source) {
        <SourceRow source={source} is_deep={row.depth >= last_indent}/>
      }
    }
  </SourceTree>
  <ul class="legend" aria-label="Key to the sources">
    <li><span class="swatch telling first"></span>"Claim starts here"</li>
    <li><span class="swatch telling"></span>"Repeated"</li>
    <li><span class="swatch is-retold"></span>"Years added in the retelling"</li>
    <li><span class="swatch is-doubted"></span>"Passes through a doubted source"</li>
    if not desk.selected_also_relied_on.is_empty() {
      <li><span class="swatch mark"></span>{marked_label}</li>
    }
  </ul>
}

pub view NoSources() {
  <div class="blank">
    <h2>"Begin with the oldest document that you have"</h2>
    <p>
      "Enter its date and who it says owned the object. Then add each later source beneath the one that it relied on."
    </p>
    <button class="primary" on.click={editor.add_source()}>
      <Icon name={icons.plus}/>"Add a source"
    </button>
  </div>
}

view SourceRow(source: Source, is_deep: Bool) {
  live others = source.others().size
  live is_marked = desk.selected_also_relied_on.has(source.id)

  <div
    class="source"
    class.original={source.relied_on is none}
    class.doubted={source.is_doubted}
    class.marked={@is_marked}
    class.deep={is_deep}
  >
    <span class="about">
      <span class="year">"{source.date.year} "</span>
      <span class="words">
        <span class="title" title={source.title}>{source.title}</span>
        if is_deep and source.relied_on is some(id) and desk.outline.find(id) is some(parent) {
          <small class="under">" under {parent.title}"</small>
        }
        if @others > 0 {
          <small class="also">" also relied on {@others.with_noun("other", "others")}"</small>
        }
        if @is_marked { <span class="sr-only">" {marked_label}"</span> }
      </span>
      <button
        class="doubt ghost icon small"
        tabindex="-1"
        aria-label="Doubt {source.title}"
        aria-pressed={source.is_doubted}
        data-tip={if source.is_doubted { "Stop doubting this source" } else { "Doubt this source" }}
        on.click={
          event.stop_propagation()
          desk.set_doubt(source.id, not source.is_doubted)
        }
      >
        <Icon name={icons.circle_question_mark}/>
      </button>
    </span>
    if desk.scale is some(scale) {
      <Track scale={scale}>
        told = desk.told.filter(telling => telling.source == source.id)
        bars = told.map(telling => telling.tenure.years)
        for at, telling in told key at {
          <ClaimBar telling={telling} scale={scale} name_width={room_for_name(bars, at)}/>
        }
      </Track>
    }
  </div>
}

view ClaimBar(telling: Telling, scale: Scale, name_width: F64) {
  tenure = telling.tenure
  role = if telling.is_first() { "starts here" } else { "repeated" }
  doubt = if telling.is_doubted { ", in doubt" } else { "" }

  if not telling.is_doubted {
    for years in telling.stretch key years.from {
      <span
        class="bar stretch is-retold"
        style.left="{scale.offset(years.from)}%"
        style.width="{scale.width(years)}%"
      ></span>
    }
  }
  <Bar
    years={tenure.years}
    scale={scale}
    label="{tenure.owner.name}, {tenure.phrase()}: {role}{doubt}"
    class="bar telling"
    class.first={telling.is_first()}
    class.is-doubted={telling.is_doubted}
  >
    <span class="bar-name" style.max-width="{name_width}%" data-owner={tenure.owner.name}></span>
  </Bar>
}
