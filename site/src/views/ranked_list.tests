import test_tabs { css }
import ../fixtures { slot, town, trips_in }
import ../visits { open_town, open_with, set_minimum, tables_of, text_of }

with test_tabs

test "the list ranks the borrowers both ways, and adds up a plan" {
  tab = open_with(tables_of(town() + trips_in(slot("Ferry", "F", :weekday, "Midday"), [34, 34], 3)))
  set_minimum(tab, 3)
  tab.click("Where to count")
  expect text_of(tab, "#needs td:nth-child(2)") == "150 | 136 | 120 | 102 | 36"

  // The last group is two counts short, but has only one trip left to count.
  expect text_of(tab, "#needs td:nth-child(3)") == "2 | 2 | 2 | 1 | 1"
  tab.type("Groups to count, from the top", "2")
  expect text_of(tab, "#plan")
    == "4 extra counts in 2 groups would replace 53% of the borrowing: 286 of 544 boardings."

  tab.click("Most per count")
  expect text_of(tab, "#needs td:nth-child(4)") == "102 | 75 | 68 | 60 | 36"
  expect text_of(tab, ".taken ~ small") == "Borrows from Whole system | Borrows from Local"
  expect text_of(tab, "#plan strong") == "3 extra counts | 46%"
  expect tab.attribute(css("aside polygon"), "points") == "0.0,100.0 12.5,81.3 37.5,53.7 37.5,100"
}

test "a group in the list leads to its place in the outline" {
  tab = open_town()
  tab.click("Where to count")
  tab.click("Local › 2 › Weekday › Evening")
  expect text_of(tab, "#inspector h2") == "Local › 2 › Weekday › Evening"
  expect text_of(tab, "[aria-selected=true] .total") == "150"
}

test "an empty list says why" {
  tab = open_town()
  tab.click("Where to count")
  set_minimum(tab, 1)
  expect text_of(tab, ".empty").starts_with("No group borrows")
  set_minimum(tab, 8)
  expect text_of(tab, ".empty").starts_with("No group can borrow yet")
}
