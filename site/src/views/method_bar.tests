import test_tabs { css }
import ../visits { open_town, set_minimum, text_of }

with test_tabs

test "dragging a level to the front regroups the trips" {
  tab = open_town()
  tab.drag(css(".level-name", text: "Period"), css(".levels h2"))
  expect text_of(tab, ".level-name") == "Period | Service type | Route | Day"
  expect text_of(tab, "#annual") == (606 * 250 + 30 * 52).with_commas()
}

test "a minimum that isn't a count is turned down" {
  tab = open_town()
  for entry in ["0", "-2", "many", ""] {
    tab.type("Counts a group needs", entry)
    tab.press("enter")
    expect text_of(tab, "#annual") == "183,912"
  }
}

test "a minimum that nothing reaches leaves only the counts, and says so" {
  tab = open_town()
  expect text_of(tab, "#too-thin") == ""
  set_minimum(tab, 8)
  expect text_of(tab, "#annual") == (218 * 250 + 20 * 52).with_commas()
  expect text_of(tab, "#too-thin")
    == "The figure leaves out 15 uncounted trips. A group needs 8 counts, and the whole system has 7."
}
