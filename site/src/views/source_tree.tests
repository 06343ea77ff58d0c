import test_tabs { BoundingBox, BrowserTab, becomes_true, css, open_tab, wait }
import ../helpers/reading { figures, letter, levels, row, titles_at }
import ../helpers/storing { open_with, saved }
import ../rules/samples { chain, document, held }

with test_tabs

type Hand = mouse | finger

fn whole_row(title: Str) -> Text { css("[role=treeitem]:has(.title[title=\"{title}\"])") }

const key = "[aria-label='Key to the sources']"

// Lifts a source by its title, and holds it over a point that's measured from the target's corner.
fn hold(tab: BrowserTab, hand: Hand, title: Str, target: Str, x: F64, y: F64) {
  match hand {
    :mouse => {
      tab.point_at(row(title), 5.0, 8.0)
      tab.pointer_down()
      tab.point_at(row(title), 20.0, 8.0)
      tab.point_at(target, x, y)
    }
    :finger => {
      tab.finger_down(row(title), 5.0, 8.0)
      wait(600ms)
      tab.finger_move(target, x, y)
    }
  }
}

fn let_go(tab: BrowserTab, hand: Hand) {
  if hand == :mouse { tab.pointer_up() } else { tab.finger_up() }
}

fn drop(tab: BrowserTab, hand: Hand, title: Str, target: Str, x: F64, y: F64) {
  hold(tab, hand, title, target, x, y)
  let_go(tab, hand)
}

fn open_chain(width: Int) -> BrowserTab {
  tab = open_with(chain())
  tab.resize(width, 1400)
  tab
}

test "a source that's dragged onto the one it copied is no longer a second witness" {
  tab = open_tab("/")
  tab.resize(1360, 1000)
  tab.drag(row("Online collectors' database"), row("Harcourt & Vane sale"))
  expect titles_at(tab, 4) == ["Gods and Water exhibition", "Online collectors' database"]
  expect figures(tab) == [99, 64, 15, 4]
}

test "a source that's dragged onto a later one stays where it was, and the page says why" {
  tab = open_tab("/")
  tab.resize(1360, 1000)
  tab.drag(row(letter), row("Lindqvist accession register"))
  expect tab.has_text(
    css(".toast"),
    "“{letter}” (12 Mar 1974) can't descend from “Lindqvist accession register” (2010), which is later.",
  )
  expect titles_at(tab, 1).has(letter)
}

test "a source stays in sight when it's nested under one that had no copies" {
  tab = open_tab("/")
  tab.resize(1360, 1000)
  tab.drag(row("Online collectors' database"), row("Lindqvist accession register"))
  expect titles_at(tab, 2) == ["Reiss Gallery stock list", "Online collectors' database"]
}

test "a drop on a row's title, its bar or its edge nests the source there, and any other does nothing" {
  set_time_limit(120s)
  (width, hand) = each((390, Hand.mouse), (640, Hand.mouse), (1360, Hand.mouse), (390, Hand.finger))
  tab = open_chain(width)
  height = tab.bounding_box(whole_row("Letter")).height
  for (target, y) in [
    (row("Letter"), 6.0),
    (css(".source .telling.first"), 5.0),
    (whole_row("Letter"), 2.0),
    (whole_row("Letter"), height - 2.0),
  ] {
    drop(tab, hand, "Sale", target, 20.0, y)
    expect levels(tab) == ["Letter", "Catalog, Sale", ""] and figures(tab) == [19, 19, 0, 0]
    tab.click("Undo")
    expect levels(tab) == ["Letter", "Catalog", "Sale"] and tab.is_disabled("Undo")
  }

  for target in [css(key), whole_row("Sale")] {
    drop(tab, hand, "Sale", target, 150.0, 12.0)
    expect levels(tab) == ["Letter", "Catalog", "Sale"] and tab.is_disabled("Undo")
  }
}

test "a drop on the source that it's already under changes nothing, and gives no warning" {
  tab = open_chain(1360)
  tab.drag(row("Sale"), row("Catalog"))
  expect levels(tab) == ["Letter", "Catalog", "Sale"]
  expect tab.count(css(".toast")) == 0 and tab.is_disabled("Undo")
}

test "the keys can make an original, and a screen reader is told of each move" {
  tab = open_chain(1360)
  news = css(".sr-only[role=status]", showing: "Moved")
  tab.click(row("Sale"))
  tab.press("alt+shift+left")
  expect tab.texts(news) == ["Moved Sale under Letter."]
  tab.press("alt+shift+left")
  expect tab.texts(news) == ["Moved Sale, which is now an original."]
  expect levels(tab) == ["Letter, Sale", "Catalog", ""] and figures(tab) == [19, 19, 19, 0]
}

test "a drop near a row's edge in the example nests the source there, or is refused" {
  (sale, register) = ("Marlowe's spring sale", "Lindqvist accession register")
  tab = open_tab("/")
  tab.resize(1360, 1000)
  middle = tab.bounding_box(whole_row(register)).height / 2.0
  for y in [middle, middle - 9.0, middle + 9.0] {
    drop(tab, :mouse, sale, whole_row(register), 150.0, y)
    expect titles_at(tab, 2) == ["Reiss Gallery stock list", sale] and titles_at(tab, 1).size == 4
    expect figures(tab) == [99, 88, 29, 4]
    tab.click("Undo")
  }

  hold(tab, :mouse, register, whole_row(sale), 150.0, 1.0)
  expect tab.count(css(".takes-drop")) == 0
  tab.pointer_up()
  expect tab.has_text(css(".toast"), "can't descend from “{sale}”")
  expect figures(tab) == [99, 64, 23, 4] and tab.is_disabled("Undo")
}

const arrow_of_branch = "[role=treeitem]:has([title='Source 7']) .tree-arrow"

// Rows of every kind: an original alone, an open branch, a closed one, a last copy, and one that
// has grown because it's deep. Draft is later than them all, so any can take it.
fn open_every_kind_of_row(width: Int) -> BrowserTab {
  baron = held("Baron", 1950, 1968)
  deep_line = List.filled_by(
    6,
    at => document(at, "{1971 + at}", [baron], under: if at > 0 { at - 1 } else { none }),
  )
  tab = open_with(
    deep_line + [
      document(6, "1980"),
      document(7, "1981", [baron]),
      document(8, "1982", under: 7),
      document(9, "1990"),
      document(10, "1991", under: 9),
      document(11, "2020", [baron], under: 10, title: "Draft"),
    ]
  )
  tab.resize(width, 1600)
  tab.click(css(arrow_of_branch))
  tab
}

fn parent_of_draft(tab: BrowserTab) -> Text? {
  outline = saved(tab)[0].outline
  outline.find(try outline.find(11)?.relied_on)?.title
}

fn is_within(x: F64, y: F64, box: BoundingBox) -> Bool {
  box.x <= x < box.x + box.width and box.y <= y < box.y + box.height
}

test "wherever it's let go, a source goes under the row that's there and marked, or else stays" {
  set_time_limit(120s)
  (width, hand) = each((360, Hand.finger), (640, Hand.mouse), (641, Hand.mouse), (1360, Hand.mouse))
  tab = open_every_kind_of_row(width)
  (tree, titles) = (tab.bounding_box(css("[role=tree]")), tab.texts(css(".source .title")))
  boxes = tab.bounding_boxes(css("[role=treeitem]"))
  expect titles.size == 11 and not titles.has("Source 8")

  // Each row is tried at a corner, its middle and the far corner, and so is all around the outline.
  var points =
    [(-4.0, 20.0), (tree.width + 4.0, 20.0), (99.0, -4.0), (99.0, tree.height + 4.0)].list()
  for box in boxes {
    top = box.y - tree.y
    points.push((1.5, top + 1.5))
    points.push((box.width / 2.0, top + box.height / 2.0))
    points.push((box.width - 1.5, top + box.height - 1.5))
  }

  for (x, y) in points {
    there = boxes.find_where(box => is_within(tree.x + x, tree.y + y, box)).map(at => titles[at])
    taker = if there == "Draft" { none } else { there }
    hold(tab, hand, "Draft", css("[role=tree]"), x, y)
    marked = tab.texts(css(".takes-drop .title"))
    let_go(tab, hand)
    expect parent_of_draft(tab) == (taker else "Source 10")
    expect marked == if taker is some(title) { [title] } else { [] }

    if tab.is_enabled("Undo") { tab.click("Undo") }
    if tab.is_visible(row("Source 8")) { tab.click(css(arrow_of_branch)) }
  }
}

test "a closed branch opens when a source is held over it, and shows one that's dropped on it" {
  tab = open_every_kind_of_row(1360)
  hold(tab, :mouse, "Draft", row("Source 7"), 20.0, 8.0)
  expect not tab.is_visible(row("Source 8"))
  if each(false, true) {
    wait(2s)
    expect tab.is_visible(row("Source 8"))
  }

  tab.pointer_up()
  expect titles_at(tab, 2) == ["Source 1", "Source 8", "Draft", "Source 10"]
  expect tab.has_text(css("body"), "Moved Draft") and not tab.is_visible(css(".source-card"))
  tab.press("enter")
  expect tab.texts(css(".source-card h2")) == ["Draft"]
}

test "a drag that's given up changes nothing" {
  tab = open_tab("/")
  tab.resize(1360, 1000)
  tab.hover(row("Online collectors' database"))
  tab.pointer_down()
  for x in [30.0, 40.0] { tab.point_at(row("Harcourt & Vane sale"), x, 9.0) }
  tab.press("escape")
  tab.pointer_up()
  expect titles_at(tab, 1).has("Online collectors' database") and tab.is_disabled("Undo")
}

test "nothing comes of a drop on a source's own copy, or of a drag that's interrupted" {
  tab = open_chain(390)
  drop(tab, :mouse, "Letter", row("Sale"), 20.0, 8.0)
  hold(tab, :finger, "Sale", row("Letter"), 20.0, 8.0)
  tab.cancel_touch()
  hold(tab, :mouse, "Sale", row("Letter"), 20.0, 8.0)
  tab.press("escape")
  tab.pointer_up()
  expect tab.is_disabled("Undo") and tab.count(css(".toast, .takes-drop, .source-card")) == 0
}

test "a long outline scrolls while a source is held at the window's edge" {
  set_time_limit(120s)
  hand = each(Hand.mouse, Hand.finger)
  originals = List.filled_by(60, id => document(id, "1990"))
  tab = open_with(
    originals + [document(60, "1980"), document(61, "1990", under: 60, title: "Draft")]
  )
  tab.resize(390, 700)
  hold(tab, hand, "Draft", row("Draft"), 20.0, 695.0 - tab.bounding_box(row("Draft")).y)
  expect becomes_true(30s, () => {
    tab.is_visible(row("Source 59")) and tab.bounding_box(row("Source 59")).y < 600.0
  })

  if hand == :mouse {
    tab.point_at(row("Source 59"), 20.0, 8.0)
  } else {
    tab.finger_move(row("Source 59"), 20.0, 8.0)
  }

  let_go(tab, hand)
  expect tab.texts(css(".source .title")).last() == "Draft" and titles_at(tab, 2) == ["Draft"]
}
