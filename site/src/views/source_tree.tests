import test_tabs { BrowserTab, css, open_tab, wait }
import ../reading { figures, open_with, row, titles_at }
import ../rules/samples { document, held }

with test_tabs

type Hand = mouse | finger

fn whole_row(title: Str) -> Text { css("[role=treeitem]:has(.title[title=\"{title}\"])") }

const key = "[aria-label='Key to the sources']"

// Lifts a source by its title, and holds it over a point that's measured from the target's corner.
fn hold(tab: BrowserTab, hand: Hand, title: Str, target: Str, x: F64, y: F64) {
  match hand {
    :mouse => {
      tab.point_at(row(title), 5.0, 8.0)
      tab.pointer_down()
      tab.point_at(row(title), 20.0, 8.0)
      tab.point_at(target, x, y)
    }
    :finger => {
      tab.finger_down(row(title), 5.0, 8.0)
      wait(600ms)
      tab.finger_move(target, x, y)
    }
  }
}

fn let_go(tab: BrowserTab, hand: Hand) {
  if hand == :mouse { tab.pointer_up() } else { tab.finger_up() }
}

fn drop(tab: BrowserTab, hand: Hand, title: Str, target: Str, x: F64, y: F64) {
  hold(tab, hand, title, target, x, y)
  let_go(tab, hand)
}

fn open_chain(width: Int) -> BrowserTab {
  baron = held("Baron", 1950, 1968)
  tab = open_with([
    document(1, "1974", [baron], title: "Letter"),
    document(2, "1990", [baron], under: 1, title: "Catalog"),
    document(3, "2000", [baron], under: 2, title: "Sale"),
  ])
  tab.resize(width, 1400)
  tab
}

fn levels(tab: BrowserTab) -> List<Text> {
  [1, 2, 3].map(level => titles_at(tab, level).join(", "))
}

test "a drop on a row's title, its bar or its edge nests the source there, and any other does nothing" {
  set_time_limit(120s)
  (width, hand) = each((390, Hand.mouse), (640, Hand.mouse), (1360, Hand.mouse), (390, Hand.finger))
  tab = open_chain(width)
  height = tab.bounding_box(whole_row("Letter")).height
  for (target, y) in [
    (row("Letter"), 6.0),
    (css(".source .telling.first"), 5.0),
    (whole_row("Letter"), 2.0),
    (whole_row("Letter"), height - 2.0),
  ] {
    drop(tab, hand, "Sale", target, 20.0, y)
    expect levels(tab) == ["Letter", "Catalog, Sale", ""] and figures(tab) == [19, 19, 0, 0]
    tab.click("Undo")
    expect levels(tab) == ["Letter", "Catalog", "Sale"] and tab.is_disabled("Undo")
  }

  for target in [css(key), whole_row("Sale")] {
    drop(tab, hand, "Sale", target, 150.0, 12.0)
    expect levels(tab) == ["Letter", "Catalog", "Sale"] and tab.is_disabled("Undo")
  }
}

test "the keys can still make an original" {
  tab = open_chain(1360)
  tab.click(row("Sale"))
  for _ in 0..2 { tab.press("alt+shift+left") }
  expect levels(tab) == ["Letter, Sale", "Catalog", ""]
}

test "a drop near a row's edge in the example nests the source there, or is refused" {
  (sale, register) = ("Marlowe's spring sale", "Lindqvist accession register")
  tab = open_tab("/")
  tab.resize(1360, 1000)
  middle = tab.bounding_box(whole_row(register)).height / 2.0
  for y in [middle, middle - 9.0, middle + 9.0] {
    drop(tab, :mouse, sale, whole_row(register), 150.0, y)
    expect titles_at(tab, 2) == ["Reiss Gallery stock list", sale] and titles_at(tab, 1).size == 4
    expect figures(tab) == [99, 88, 29, 4]
    tab.click("Undo")
  }

  drop(tab, :mouse, register, whole_row(sale), 150.0, 1.0)
  expect tab.has_text(css(".toast"), "can't descend from “{sale}”")
  expect figures(tab) == [99, 64, 23, 4] and tab.is_disabled("Undo")
}
