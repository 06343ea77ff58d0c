// What happens to a change when another tab has made one meanwhile.
import test_tabs { css, open_tab }
import ./reading { letter, pick_from_menu, row }

with test_tabs

test "a removal isn't made in another object if its own is deleted while the page asks" {
  one = open_tab("/")
  pick_from_menu(one, "Add the example")
  one.click(row(letter))
  one.click("Remove")
  other = open_tab("/")
  pick_from_menu(other, "Delete this object…")
  other.click("Delete")
  one.click("Remove them")
  expect one.count(css(".source")) == 10
  expect one.has_text(css(".toast"), "This object was deleted in another tab.")
}
