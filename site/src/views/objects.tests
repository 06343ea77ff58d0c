import test_tabs { css, open_tab }
import ../helpers/acting { add_original, delete_object, pick_from_menu, start_object }
import ../helpers/reading { figures, hydria, letter, object_title, row, strip }

with test_tabs

test "a new object starts empty, and is still open after a reload" {
  tab = open_tab("/")
  start_object(tab, "Marble head")
  expect tab.is_visible("Begin with the oldest document that you have")
  expect tab.texts(css(".headline")) == ["No ownership has been claimed yet."]
  add_original(tab, "Photograph", "1961", "Mrs. Gray", "1961", "")
  tab.reload()
  expect object_title(tab) == "Marble head" and strip(tab) == ["1961: One witness"]
  expect tab.texts(css(".headline"))
    == ["Sources claim 1 year of ownership. 1 has independent support."]
  pick_from_menu(tab, hydria)
  expect figures(tab) == [99, 64, 23, 4]
}

test "a source that names no owner is listed, with no timeline" {
  tab = open_tab("/")
  start_object(tab, "Marble head")
  add_original(tab, "Photograph", "1961", "", "", "")
  expect tab.texts(css(".source-card li")) == ["It names no owner."]
  expect tab.count(css(".source")) == 1 and strip(tab) == []
}

test "an object needs a name, and keeps its sources when it's renamed" {
  tab = open_tab("/")
  pick_from_menu(tab, "Rename this object…")
  tab.type("Object", " ")
  expect tab.is_disabled("Save")
  tab.type("Object", "Water jar")
  tab.type("Lot or description", "Lot 7")
  tab.click("Save")
  expect object_title(tab) == "Water jar Lot 7" and figures(tab) == [99, 64, 23, 4]
}

test "deleting the last object leaves an empty desk, and can be undone" {
  tab = open_tab("/")
  tab.click("Doubt {letter}")
  delete_object(tab)
  expect tab.is_visible("There's no object on the desk")
  tab.click("Undo")
  expect figures(tab) == [99, 43, 23, 0]
  pick_from_menu(tab, "Add the example")
  expect figures(tab) == [99, 64, 23, 4]
}

test "two tabs can have different objects open" {
  (one, other) = (open_tab("/"), open_tab("/"))
  start_object(other, "Marble head")
  one.click("Doubt {letter}")
  expect figures(one) == [99, 43, 23, 0] and object_title(other) == "Marble head"
}

test "a source isn't saved into another object if its own is deleted meanwhile" {
  one = open_tab("/")
  start_object(one, "Marble head")
  one.click("Add a source")
  one.type("Title", "Photograph")
  one.type("Date", "1961")
  other = open_tab("/")
  delete_object(other)
  one.click("Save")
  expect one.texts(css(".problem")) == ["This object was deleted in another tab."]
  expect other.count(css(".source")) == 10
}

test "a source's card closes when another object is opened" {
  tab = open_tab("/")
  tab.click(css(".leads button", text: letter))
  expect tab.is_visible(css(".source-card"))
  pick_from_menu(tab, "Add the example")
  expect not tab.is_visible(css(".source-card"))
}

test "a source's card stays open when it's doubted, after another object was deleted" {
  tab = open_tab("/")
  start_object(tab, "Marble head")
  delete_object(tab)
  tab.click(row(letter))
  tab.click("Doubt it")
  expect tab.is_visible("Stop doubting")
}

type Departure = deleted | deleted_elsewhere | undone | redone

test "however an object goes, its card goes too, and the next one's card stays open" {
  set_time_limit(120s)
  tab = open_tab("/")
  pick_from_menu(tab, "Add the example")
  departure = Departure.all[each(0..Departure.all.size)]
  if departure == :redone {
    delete_object(tab)
    tab.click("Undo")
  }

  tab.click(row(letter))
  match departure {
    :deleted => delete_object(tab)
    :deleted_elsewhere => delete_object(open_tab("/"))
    :undone => tab.click("Undo")
    :redone => tab.click("Redo")
  }

  expect not tab.is_visible(css(".source-card"))
  tab.click(row(letter))
  tab.click("Doubt it")
  expect tab.is_visible("Stop doubting")
}
