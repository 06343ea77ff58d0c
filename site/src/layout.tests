// Long titles and names have to stay where they belong.
import json
import test_tabs { BoundingBox, BrowserTab, css, open_blank_tab }
import ./rules/outline { Outline }
import ./rules/samples { document, held }
import ./rules/shelf { Dossier, Shelf }
import ./rules/source { Source }

with test_tabs

const sale = "Sale of Greek, Etruscan and Roman Antiquities, London, 11 July 1988, lot 112"

fn open_with(sources: [Source], title: Str = "Vase") -> BrowserTab {
  dossier = Dossier { id: 1, title, description: title, outline: Outline.of(sources) }
  tab = open_blank_tab()
  tab.store(:local, "shelf", json.encode(Shelf { dossiers: [dossier] }))
  tab.visit("/")
  tab
}

fn is_inside(box: BoundingBox, frame: BoundingBox) -> Bool {
  frame.x <= box.x
    and box.x + box.width <= frame.x + frame.width
    and frame.y <= box.y
    and box.y + box.height <= frame.y + frame.height
}

fn expect_apart(boxes: [BoundingBox]) {
  for at, box in boxes {
    expect boxes[..at].filter(other => other.overlaps(box)) == []
  }
}

test "a trail shows a long title, its years and its badges, with none over another" {
  tab = open_with([
    document(1, "1974", [held("Baron", 1950, 1968, wording: :rumored, circa: true)]),
    Source { ..document(2, "1988", [held("Baron", 1930, 1968)], under: 1), title: sale },
  ])
  tab.resize(each(1360, 800, 360), 900)

  parts = css(".trail li:nth-child(2) :is(.year, .source-link, .phrase, .badge)")
  expect tab.texts(parts)
    == ["1988", sale, "1930–1968", "drops “said to be”", "drops “circa”", "adds 1930–1949"]
  (boxes, panel) = (tab.bounding_boxes(parts), tab.bounding_box(css(".trails")))
  expect_apart(boxes)
  expect boxes.all(box => is_inside(box, panel))
  expect not tab.overflows_horizontally(parts) and not tab.overflows_horizontally(css("html"))
}
