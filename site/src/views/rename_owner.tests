import test_tabs { css, open_tab }
import ../helpers/acting { open_form_of }
import ../helpers/reading { figures }

with test_tabs

test "a copy that spells an owner differently stops being a witness once the names are merged" {
  tab = open_tab("/")
  open_form_of(tab, "Our draft for lot 42")
  tab.type("Owner 1", "The Aldenhoven collection")
  tab.click("Save")
  expect figures(tab)[1] == 93

  tab.click("Rename or merge The Aldenhoven collection")
  tab.type("Name", "Baron von Aldenhoven")
  tab.click("Merge")
  expect figures(tab) == [99, 64, 23, 4] and tab.count(css(".lane")) == 6
}

test "an owner is renamed in every source, but not to nothing" {
  tab = open_tab("/")
  tab.click("Rename or merge Reiss Gallery")
  tab.type("Name", " ")
  expect tab.is_disabled("Rename")
  tab.type("Name", "Galerie Reiss")
  tab.click("Rename")
  expect tab.count(css(".telling"), showing: "Galerie Reiss") == 6
    and figures(tab) == [99, 64, 23, 4]
}
