// The tree of sources, in which one is dragged onto another or moved by the keys.
//
// tree_view's Movable also drops between rows and past the last one. Here that could only make an
// original by a slip of the hand, since the rows are in order of date.
import browser
import extra/sortable/dragging
import extra/tree_view { Row }
import extra/tree_view/movable
import extra/viewers/trees
import ../desk
import ../rules/changes
import ../rules/source { SourceId }

// How long a source is held over a closed branch before that opens.
const time_to_open = 700ms

pub fn source_id(row_id: Str) -> SourceId {
  row_id.to_int() else panic("a row's id is its source's")
}

// The row that shows at a point of the window, unless something covers it.
fn row_at(point: dragging.Point) -> SourceId? {
  element = try document.element_from_point(point.x, point.y)
  source_id(try element.closest("[data-source]")?.get_attribute("data-source"))
}

fn can_nest(id: SourceId, parent: SourceId) -> Bool {
  _ = changes.with_move(desk.outline, id, parent) catch _ { return false }
  true
}

pub view SourceTree(text: view(Row), ...tree_view.Rows) {
  var frame: HTMLElement? = none
  var held: SourceId? = none
  var target: SourceId? = none
  var news = ""

  live content = trees.from_records(
    desk.outline.sources(),
    source => trees.Item { id: "{source.id}", label: source.title, starts_open: true },
    source => source.relied_on.map(id => "{id}"),
  )
  live selected = desk.selected.map(source => "{source.id}")
  live tree = tree_view.tree(
    @content,
    selected: @selected,
    selects_branches: true,
    on.select: desk.select(source_id(value)),
  )
  live drag = dragging.drag<SourceId>(
    on.lift: lift(value),
    on.follow: aim(),
    on.drop: drop(),
    on.cancel: put_down(),
  )

  live taker = if @held is some(id) and @target is some(parent) and can_nest(id, parent) {
    @target
  } else {
    none
  }

  fn position_of(id: SourceId?) -> Size? { trees.find(@tree.shown, "{try id}") }

  // The rows that are nested under the one that's held come along with it, so they're no target.
  fn aim() {
    found = row_at(@drag.pointer)
    is_target = position_of(@held) is some(from)
      and position_of(found) is some(to)
      and not @tree.shown.path_to(to).has(from)
    @target = if is_target { found } else { none }
  }

  fn put_down() { (@held, @target) = (none, none) }

  fn lift(id: SourceId) {
    @held = id
    if @frame is some(element) { @drag.capture_in(element) }
    aim()
  }

  fn drop() {
    if @held is some(id) and @target is some(parent) { move(id, parent) }
    put_down()
  }

  action move(id: SourceId, parent: SourceId?) {
    restart if running

    desk.nest(id, parent)
    await next_draw()
    moved = desk.outline.find(id) else return
    if moved.relied_on != parent { return }
    if position_of(id) is some(at) { @tree.go_to(at) }
    @news = if parent is some(up) and desk.outline.find(up) is some(source) {
      "Moved {moved.title} under {source.title}."
    } else {
      "Moved {moved.title}, which is now an original."
    }
  }

  fn press(key: KeyEvent) {
    if not (key.alt and key.shift) or key.ctrl or key.meta { return }
    step: movable.Step = match key.key {
      "ArrowLeft" => :outward
      "ArrowRight" => :inward
      else => return
    }

    key.prevent_default()
    current = @tree.row(@tree.shown.current)
    if movable.move_by(@content, current.id, step, into_leaves: true) is some(wanted) {
      move(source_id(wanted.id), wanted.parent.map(id => source_id(id)))
    }
  }

  // Rows can scroll under a pointer that's still.
  task scroll_near_edges {
    run while @held is not none

    var last_frame = await Window.next_frame()
    loop {
      now = await Window.next_frame()
      if @frame is some(element) { @drag.scroll_near_edges(element, now - last_frame) }
      last_frame = now
      aim()
    }
  }

  task give_up_on_escape {
    run while @held is not none

    await Window.wait_for_key("Escape")
    @drag.stop()
    put_down()
  }

  task open_target {
    run while @target is not none
    restart on @target

    await sleep(time_to_open)
    if position_of(@target) is some(at) and @tree.row(at).is_open == false { @tree.toggle(at) }
  }

  <tree_view.Rows
    tree={@tree}
    label="Sources"
    aria-describedby="nesting-keys"
    class="source-tree"
    on.mount={@frame = element}
    on.keydown={press(event)}
    on.touchmove={if @drag.is_lifted { event.prevent_default() }}
    on.contextmenu={if @drag.is_pressed { event.prevent_default() }}
    ...
  >
    view row(it) {
      id = source_id(it.id)
      <tree_view.TreeRow
        tree={@tree}
        row={it}
        data-source={it.id}
        class.held={@held == id}
        class.takes-drop={@taker == id}
        on.pointerdown={@drag.begin(id, event.handle)}
      >
        text(it)
      </tree_view.TreeRow>
    }
  </tree_view.Rows>
  if @held is some(id) and desk.outline.find(id) is some(source) {
    <div
      class="in-hand"
      aria-hidden="true"
      style.--x="{@drag.pointer.x}px"
      style.top="{@drag.pointer.y}px"
    >
      {source.title}
    </div>
  }
  <p id="nesting-keys" hidden>"Alt, Shift and Left or Right changes a source's nesting."</p>
  <p class="sr-only" role="status">{@news}</p>
}
