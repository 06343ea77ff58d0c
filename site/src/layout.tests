// Long titles and names have to stay where they belong.
import test_tabs { BoundingBox, BrowserTab, css, role, wait }
import ./helpers/acting { open_file, pick_from_menu }
import ./helpers/storing { open_with, open_with_objects, vase }
import ./rules/dates { Year }
import ./rules/samples { document, held }
import ./rules/shelf { Dossier }
import ./rules/source { Source }

with test_tabs

const sale = "Sale of Greek, Etruscan and Roman Antiquities, London, 11 July 1988, lot 112"

fn is_inside(box: BoundingBox, frame: BoundingBox) -> Bool {
  frame.x <= box.x
    and box.x + box.width <= frame.x + frame.width
    and frame.y <= box.y
    and box.y + box.height <= frame.y + frame.height
}

fn expect_apart(boxes: [BoundingBox]) {
  for at, box in boxes {
    expect boxes[..at].filter(other => other.overlaps(box)) == []
  }
}

test "a trail shows a long title, its years and its badges, with none over another" {
  tab = open_with([
    document(1, "1974", [held("Baron", 1950, 1968, wording: :rumored, circa: true)]),
    Source { ..document(2, "1988", [held("Baron", 1930, 1968)], under: 1), title: sale },
  ])
  tab.resize(each(1360, 800, 360), 900)

  parts = css(".trail li:nth-child(2) :is(.year, .source-link, .phrase, .badge)")
  expect tab.texts(parts)
    == ["1988", sale, "1930–1968", "drops “said to be”", "drops “circa”", "adds 1930–1949"]
  (boxes, panel) = (tab.bounding_boxes(parts), tab.bounding_box(css(".trails")))
  expect_apart(boxes)
  expect boxes.all(box => is_inside(box, panel))
  expect not tab.overflows_horizontally(parts) and not tab.overflows_horizontally(css("html"))
}

// Text that wraps at its spaces, and text that has nowhere to wrap, such as a file's name.
const fillers: List<Text> = [" {sale}".repeat(3), "_of_Antiquities".repeat(20)]

// Every text that a person enters is long, and each list of findings has something in it.
fn open_filled_with(filler: Str) -> BrowserTab {
  (baron, gallery) = ("Baron{filler}", "Gallery{filler}")
  sources = [
    document(1, "1974", [held(baron, 1950, 1968, wording: :rumored), held(gallery, 1968, 1974)]),
    document(
      2,
      "1988",
      [held(baron, 1930, 1968), held("Ashby{filler}", 1960, 1988)],
      under: 1,
      also: [4],
    ),
    document(3, "1990", [held(gallery, 1968, 1974)]),
    document(4, "1980", [held(baron, 1960, 1968)]),
  ]
  filled = sources.map(source => Source { ..source, title: source.title + filler, note: filler })
  title = "Vase{filler}"
  open_with_objects([Dossier { ..vase(filled, title: title), description: title }])
}

// Whatever text is drawn is in one of these. The chart's rows cut theirs short inside them.
const blocks = "html, section, article, header, form, h1, h2, h3, p, li, small, button, dialog, .where, .about, [role=option], [role=tooltip], .toast, .toast > *"

fn expect_nothing_spills(tab: BrowserTab, width: Int) {
  expect not tab.overflows_horizontally(css(blocks))

  // What floats over the page can leave the window without making it scroll.
  for box in tab.bounding_boxes(css(blocks)) {
    expect box.x >= 0.0 and box.x + box.width <= F64(width)
  }
}

test "no long text spills out of its place, at any width" {
  tab = open_filled_with(fillers[each(0..fillers.size)])
  tab.click(css("[aria-level='2'] .title"))

  // These are on each side of the widths at which the layout changes.
  for width in [360, 390, 520, 560, 640, 641, 800, 830, 1024, 1025, 1120, 1121, 1200, 1360, 1920] {
    tab.resize(width, 900)
    expect_nothing_spills(tab, width)
    expect_apart(tab.bounding_boxes(css(".trail :is(h3, .icon, .tally, .where > *, .what > *)")))
  }
}

test "the long titles of copies that are ranked together don't spill out of their place" {
  (filler, marsh) = (fillers.join(""), held("Marsh", 1975, 1990))
  tab = open_with([
    document(1, "1974"),
    document(2, "1990", [marsh], under: 1, title: "Sale A{filler}"),
    document(3, "1995", [marsh], under: 1, title: "Sale B{filler}"),
  ])
  width = each(360, 1360)
  tab.resize(width, 900)
  expect tab.count(css(".leads .source-link")) == 2
  expect_nothing_spills(tab, width)
}

// All that shows a title or a name over the page.
type Overlay = form | suggestions | links | removal | renaming | menu | question | tooltip | toast

fn show(tab: BrowserTab, overlay: Overlay, filler: Str) {
  match overlay {
    :form => {
      tab.click(css("[aria-level='2'] .title"))
      tab.click("Add a copy")
      tab.click("Remove claim 2")
      tab.type("Title", "Copy{filler}")
      tab.type("Date", "1970")
      tab.click("Save")
      expect tab.count(css(".lineage, .problem"), showing: filler) == 2
    }
    :suggestions => {
      tab.click("Add a source")
      tab.type("Owner 1", "Baron")
      expect tab.has_text(css(".floating-panel"), filler)
    }
    :links => {
      tab.click(css("[aria-level='2'] .title"))
      tab.click("Edit")
      tab.type("Also relied on", "Source")
      expect tab.has_text(css(".others"), filler) and tab.has_text(css(".floating-panel"), filler)
    }
    :removal => {
      tab.click(css(".source .title", showing: "Source 4"))
      tab.click("Remove")
      expect tab.has_text(css("dialog"), "nested elsewhere")
    }
    :renaming => tab.click("Rename or merge Baron{filler}")
    :menu => tab.click("Objects")
    :question => pick_from_menu(tab, "Delete this object…")
    :tooltip => {
      // If the page had to scroll to the bar, that could close the tooltip.
      tab.resize(360, 4000)
      tab.hover(css(".telling", showing: "Ashby"))
      wait(1s)
      expect tab.has_text(role(:tooltip), filler)
    }
    :toast => {
      open_file(tab, "".bytes, name: "Vase{filler}.json")
      expect tab.has_text(css(".toast"), filler)
    }
  }
}

test "no long text spills out of a dialog, a menu or a message" {
  set_time_limit(120s)
  filler = fillers.join("")
  tab = open_filled_with(filler)
  tab.resize(360, 900)
  show(tab, Overlay.all[each(0..Overlay.all.size)], filler)
  expect_nothing_spills(tab, 360)
  tab.resize(1360, 900)
  expect_nothing_spills(tab, 1360)
}

test "the names over a source's bars are apart, however its claims overlap" {
  // Each source has a pair of claims, which meet in every way that two runs of years can.
  years = [1950, 1960, 1970, 1980]
  spans = years.flat_map(from => years.filter(to => to >= from).map(to => (from, to)))
  tab = open_with(spans.map(((from, to)) => document(from * 10_000 + to, "1980", [
    held("Baron {sale}", 1960, 1970),
    held("Gallery {sale}", Year(from), Year(to)),
  ])))
  tab.resize(each(1360, 360), 2400)
  names = tab.bounding_boxes(css(".bar-name")).filter(name => name.height > 0.0)
  expect_apart(names)
  expect names.size >= spans.size
}

test "a title can be read at any depth, and is clear of its bars" {
  var sources: List<Source> = [document(0, "1971", [held("Baron", 1950, 1968)])]
  for id in 1..40 {
    sources.push(document(id, "{1971 + id}", under: id - 1, title: "Auction catalog {id}"))
  }

  tab = open_with(sources)
  for width in [360, 390, 640, 641, 800, 1024, 1025, 1200, 1360, 1920] {
    tab.resize(width, 4000)
    expect tab.count(css(".source .title")) == 40
    expect not tab.overflows_horizontally(css("html, .source .title"))
    (last, track) = (css("[aria-level='40'] .about"), css("[aria-level='40'] .track"))
    expect width <= 640 or not tab.bounding_box(last).overlaps(tab.bounding_box(track))

    // The first levels are still told apart.
    starts = tab.bounding_boxes(css(".source .year")).map(box => box.x)
    for level in 1..=5 { expect starts[level] >= starts[level - 1] + 15.0 }
  }
}

test "the line that says a source also relied on others is clear of the names over its bars" {
  tab = open_with([
    document(1, "1974"),
    document(2, "1975"),
    document(3, "1988", [held("Baron {sale}", 1950, 1988)], under: 1, also: [2]),
  ])
  tab.resize(each(1360, 360), 900)
  boxes = tab.bounding_boxes(css("[aria-level='2'] :is(.title, .also, .bar-name)"))
  expect boxes.size == 3
  expect_apart(boxes)
}

// 75 characters, of which only the last tells one source from another.
fn numbered(id: Int) -> Text { "{sale[..73]}S{id}" }

fn expect_buttons_in_sight(tab: BrowserTab, width: Int, height: Int) {
  window = BoundingBox { x: 0.0, y: 0.0, width: F64(width), height: F64(height) }
  (buttons, frame) = (tab.bounding_boxes(css("dialog button")), tab.bounding_box(css("dialog")))
  expect buttons.size == 3
    and buttons.all(box => is_inside(box, frame))
    and is_inside(frame, window)
  expect_apart(buttons)
  expect_nothing_spills(tab, width)
}

test "a deep row shows its own long title and its parent's, before and after that's removed" {
  tab = open_with(
    List.filled_by(
      8,
      at => document(
        at + 1,
        "{1971 + at}",
        [held("Baron", 1950, 1968)],
        under: if at == 0 { none } else { min(at, 6) },
        title: numbered(at + 1),
      ),
    )
  )
  width = each(1360, 390)
  tab.resize(width, 1600)
  expect tab.texts(css("[aria-level='7'] .words"))
    == [7, 8].map(id => "{numbered(id)} under {numbered(6)}")

  parts = css(".deep :is(.title, .under)")
  expect not tab.overflows_horizontally(parts)
  expect_apart(tab.bounding_boxes(css(".deep :is(.title, .under, .doubt, .bar-name)")))
  expect_apart(tab.bounding_boxes(css(".deep :is(.title, .under, .doubt, .telling)")))
  rows = tab.bounding_boxes(css("[role=treeitem]:has(.deep)"))
  for at, box in tab.bounding_boxes(parts) { expect is_inside(box, rows[at / 2]) }
  expect_nothing_spills(tab, width)

  tab.click(css(".source .title", text: numbered(6)))
  tab.resize(width, 700)
  tab.click("Remove")
  expect_buttons_in_sight(tab, width, 700)
  tab.click("Remove only this one")
  tab.resize(width, 1600)
  expect tab.texts(css("[aria-level='6'] .words"))
    == [7, 8].map(id => "{numbered(id)} under {numbered(5)}")
  expect not tab.overflows_horizontally(parts)
  expect_nothing_spills(tab, width)
}

test "rows that have grown can still be reached by the keys, and dragged" {
  tab = open_with(
    List.filled_by(
      60,
      id => document(
        id,
        "{1950 + id}",
        under: if id == 0 { none } else { id - 1 },
        title: numbered(id),
      ),
    )
  )
  tab.resize(1360, 800)
  tab.click(css("[aria-level='1'] .title"))
  tab.press("end")
  wait(1s)
  last = css("[aria-level='60'] .title")
  expect is_inside(tab.bounding_box(last), BoundingBox {
    x: 0.0,
    y: 0.0,
    width: 1360.0,
    height: 800.0,
  })

  tab.drag(last, css("[aria-level='57'] .title"))
  expect tab.texts(css(".source .words")).last() == "{numbered(59)} under {numbered(56)}"
}

test "the removal question's buttons stay in sight, however many titles it quotes" {
  copies = List.filled_by(20, at => document(at + 2, "1990", under: 1, also: [0], title: sale))
  tab = open_with(copies + [document(0, "1970"), document(1, "1971")])
  tab.click(css(".source .title", text: "Source 0"))
  tab.click("Remove")
  tab.resize(360, 600)
  expect_buttons_in_sight(tab, 360, 600)
}
