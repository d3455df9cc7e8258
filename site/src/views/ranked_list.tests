import test_tabs { css, open_tab }
import ../fixtures { slot, town, trips_in }
import ../reading { Tables }
import ../visits {
  choose_extent, open_one_borrower, open_town, open_with, set_minimum, tables_of, text_of,
}

with test_tabs

test "the list ranks the borrowers both ways, and adds up a plan" {
  tab = open_with(tables_of(town() + trips_in(slot("Ferry", "F", :weekday, "Midday"), [34, 34], 3)))
  set_minimum(tab, 3)
  tab.click("Where to count")
  expect text_of(tab, "#needs td:nth-child(2)") == "150 | 136 | 120 | 102 | 36"

  // The last group is two counts short, but has only one trip left to count.
  expect text_of(tab, "#needs td:nth-child(4)") == "2 | 2 | 2 | 1 | 1"
  tab.type("Groups to count, from the top", "2")
  expect text_of(tab, "#plan")
    == "4 extra counts in 2 groups would replace 55% of the borrowing: 71,500 of 128,872 boardings a year."

  tab.click("Most per count")
  expect text_of(tab, "#needs td:nth-child(5)") == "25,500 | 18,750 | 17,000 | 15,000 | 1,872"
  expect text_of(tab, ".taken ~ small") == "Borrows from Whole system | Borrows from Local"
  expect text_of(tab, "#plan strong") == "3 extra counts | 49%"
  expect tab.attribute(css("aside polygon"), "points") == "0.0,100.0 12.5,80.2 37.5,51.1 37.5,100"
}

const monday_and_saturday = Tables {
  operated: """
    date,trip,route
    2026-10-05,a1,A
    2026-10-05,a2,A
    2026-10-05,b1,B
    2026-10-05,d1,D
    2026-10-10,c1,C
    2026-10-10,c2,C
    2026-10-10,c3,C
    2026-10-10,d1,D
    """,
  counted: "date,trip,boardings\n2026-10-05,a1,10\n2026-10-05,a2,10",
}

test "a weekday outweighs a Saturday, unless nothing is scaled" {
  tab = open_with(monday_and_saturday)
  tab.store(:local, "choices", `{"levels":["route"],"minimum":2}`)
  tab.click("Where to count")
  expect text_of(tab, "#annual") == "12,080"
  expect text_of(tab, "#needs thead th")
    == "Group | Boardings borrowed | Borrowed a year | Extra counts needed | Replaced per count"

  borrowing = ".need button, #needs td:nth-child(2), #needs td:nth-child(3)"
  expect text_of(tab, borrowing) == "D | 20 | 3,020 | B | 10 | 2,500 | C | 30 | 1,560"
  tab.click("Most per count")
  expect text_of(tab, ".need button, #needs td:nth-child(5)") == "B | 2,500 | D | 1,510 | C | 780"
  expect text_of(tab, "#plan")
    == "5 extra counts in 3 groups would replace 100% of the borrowing: 7,080 of 7,080 boardings a year."

  choose_extent(tab, "A whole year")
  tab.click("Where to count")
  tab.click("Most in all")
  expect text_of(tab, "#annual") == "80"
  expect text_of(tab, borrowing) == "C | 30 | 30 | D | 20 | 20 | B | 10 | 10"
  expect text_of(tab, "#plan").ends_with("60 of 60 boardings a year.")
}

test "a group in the list leads to its place in the outline" {
  tab = open_town()
  tab.click("Where to count")
  tab.click("Local › 2 › Weekday › Evening")
  expect text_of(tab, "#inspector h2") == "Local › 2 › Weekday › Evening"
  expect text_of(tab, "[aria-selected=true] .total") == "150"
}

test "an empty list says why" {
  tab = open_town()
  tab.click("Where to count")
  set_minimum(tab, 1)
  expect text_of(tab, ".empty").starts_with("No group borrows")
  set_minimum(tab, 8)
  expect text_of(tab, ".empty").starts_with("No group can borrow yet")
}

test "all the columns fit beside the plan in a narrow window" {
  tab = open_tab("/")
  tab.resize(980, 800)
  tab.click("Where to count")
  list = tab.bounding_box(css("#needs table"))
  expect list.x + list.width <= tab.bounding_box(css("aside")).x
}

test "what's replaced per count is rounded, and a half goes up" {
  tab = open_one_borrower()
  tab.click("Where to count")
  expect text_of(tab, "#annual") == "42"
  expect text_of(tab, ".need button, #needs td:not(:first-child)") == "8 | 21 | 21 | 2 | 11"
}
