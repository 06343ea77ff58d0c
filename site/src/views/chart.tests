import test_tabs { BrowserTab, css, open_tab, role, wait }
import ../helpers/storing { open_with }
import ../rules/dates { Year }
import ../rules/samples { document, held }

with test_tabs

// The tooltips that Tab brings up between the page's first buttons and the sources.
fn tips_by_keyboard(tab: BrowserTab) -> List<Text> {
  var tips = List<Text>()
  tab.focus("Download this object")
  for _ in 0..20 {
    tab.press("tab")
    if tab.is_focused("Add a source") { return tips }
    wait(1s)
    tips.extend(tab.texts(role(:tooltip)))
  }

  panic("Tab never came to the sources")
}

test "an owner's years and their standings can be read with the keyboard" {
  expect tips_by_keyboard(open_tab("/"))
    .has("1974–1980: Only in retellings 1981–1988: Two or more witnesses")
}

test "whatever a tooltip tells the mouse, the keyboard can find out too" {
  tab = open_tab("/")
  rows = 1 + tab.count(css(".lane"))
  tips = tips_by_keyboard(tab)
  expect tips.size == rows and tips.join(" ") == tab.texts(css(".run")).join(" ")

  // Any other is on something that Tab reaches, or in a source's row, whose card says the same.
  expect tab.count(css("[data-tip]:not(.run, button, [tabindex='0'], :has(input), .source *)")) == 0
}

test "the UNESCO line and its entry in the key show only if the years run across 1970" {
  (from, last_in_key, lines) = each((1969, "UNESCO, 1970", 1), (1971, "No source", 0))
  tab = open_with([document(1, "1990", [held("Cole", Year(from), 1990)], title: "Invoice")])
  expect tab.count(css(".whole .unesco")) == lines
  expect tab.texts(css("[aria-label='Key'] li")).last() == last_in_key
  expect tab.texts(css(".gaps p")) == ["None between the first claim and the latest source."]
}
