// How far Undo and Redo go, and that neither passes unseen. tabs.tests has them beside another tab.
import test_tabs { css, open_tab, wait }
import ./helpers/acting { add_original, delete_object, pick_from_menu, start_object }
import ./helpers/reading { figures, hydria, letter, row }

with test_tabs

test "the last 100 changes can be undone, and no more" {
  set_time_limit(120s)
  tab = open_tab("/")
  start_object(tab, "Vase")
  add_original(tab, "Letter", "1974", "Baron", "1950", "1968")
  for _ in 0..101 { tab.click("Doubt Letter") }
  for _ in 0..100 { tab.click("Undo") }
  expect tab.is_disabled("Undo") and figures(tab) == [19, 0, 0, 0]
  tab.click(row("Letter"))
  tab.press("ctrl+shift+z")
  expect figures(tab) == [19, 19, 0, 0]
}

test "Undo opens the object that it changes" {
  tab = open_tab("/")
  start_object(tab, "Marble head")
  pick_from_menu(tab, hydria)
  tab.click("Doubt {letter}")
  pick_from_menu(tab, "Marble head")
  tab.click("Undo")
  expect figures(tab) == [99, 64, 23, 4]
}

test "Redo says so when it deletes an object that isn't showing" {
  tab = open_tab("/")
  start_object(tab, "Marble head")
  delete_object(tab)
  tab.click("Undo")
  pick_from_menu(tab, hydria)
  tab.click("Redo")
  expect tab.has_text(css("body"), "“Marble head” has been removed.")
}

type Step = addition | change | deletion

test "no Undo or Redo passes unseen, whichever object is showing" {
  set_time_limit(120s)
  tab = open_tab("/")
  start_object(tab, "Marble head")
  match Step.all[each(0..Step.all.size)] {
    :addition => {}
    :change => add_original(tab, "Photograph", "1961", "Mrs. Gray", "1961", "")
    :deletion => delete_object(tab)
  }

  for press in ["Undo", "Redo"] {
    pick_from_menu(tab, hydria)
    expect not tab.has_text(css("body"), "Marble head")
    tab.click(press)
    expect tab.has_text(css("body"), "Marble head")
    wait(1m)
  }
}
