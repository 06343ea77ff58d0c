// Puts work in the browser's storage, and reads back what the page has saved there.
import json
import test_tabs { BrowserTab, open_blank_tab }
import ../rules/outline { Outline }
import ../rules/shelf { Dossier, Shelf }
import ../rules/source { Source }

pub fn vase(sources: [Source], title: Str = "Vase") -> Dossier {
  Dossier { id: 1, title, outline: Outline.of(sources) }
}

// Opens the page in a browser that has this text where its work is saved.
pub fn open_with_text(text: Str) -> BrowserTab {
  tab = open_blank_tab()
  tab.store(:local, "shelf", text)
  tab.visit("/")
  tab
}

pub fn open_with_objects(dossiers: List<Dossier>) -> BrowserTab {
  open_with_text(json.encode(Shelf { dossiers }))
}

// Opens the page on one object, which has these sources.
pub fn open_with(sources: [Source]) -> BrowserTab { open_with_objects([vase(sources)]) }

// Saves as another tab would. A tab that's frozen, or whose own save has failed, doesn't hear of
// it.
pub fn save_elsewhere(tab: BrowserTab, dossiers: List<Dossier>, is_heard: Bool = true) {
  tab.store(:local, "shelf", json.encode(Shelf { dossiers }), is_heard: is_heard)
}

pub fn saved(tab: BrowserTab) -> List<Dossier> {
  json.decode<Shelf>(tab.stored(:local, "shelf") else panic("nothing is saved")).dossiers
}

pub fn saved_sources(tab: BrowserTab) -> List<Source> {
  saved(tab).flat_map(dossier => dossier.outline.sources())
}
