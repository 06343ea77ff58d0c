// Ways for a test to read the page, and to point at its parts. None of them changes anything.
import test_tabs { BrowserTab, css }

// The titles of the example, and of the original that most of its sources go back to.
pub const hydria = "Attic red-figure hydria"
pub const letter = "Letter from the dealer Anton Reiss"

pub fn row(title: Str) -> Text { css(".source .title", text: title) }

// The years that are claimed, supported, corroborated and disputed.
pub fn figures(tab: BrowserTab) -> List<Int> {
  tab.texts(css(".figures dd"))
    .map(text => text.cut(' ').0.replace(",", "").to_int() else panic("not a number"))
}

pub fn strip(tab: BrowserTab) -> List<Text> { tab.texts(css(".whole .run")) }

// The titles of the sources at one depth, where the originals are at 1.
pub fn titles_at(tab: BrowserTab, level: Int) -> List<Text> {
  tab.texts(css("[role=treeitem][aria-level='{level}'] .title"))
}

// The titles at each of the first three depths.
pub fn levels(tab: BrowserTab) -> List<Text> {
  [1, 2, 3].map(level => titles_at(tab, level).join(", "))
}

pub fn object_title(tab: BrowserTab) -> Text { tab.texts(css("h1")).join(", ") }
