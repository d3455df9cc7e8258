import test_tabs { css }
import ../fixtures { slot, trips_in }
import ../reading { Tables }
import ../visits { nest_by, open_town, open_with, set_minimum, tables_of, text_of }

with test_tabs

test "the outline shows each group's trips and boardings, and names each lender" {
  tab = open_town()
  tab.click("Expand all")
  expect text_of(tab, ".rows .words")
    == "Whole system | Express | 10 | Weekday | AM peak | Local | 1 | Weekday | AM peak | Evening"
      + " | Saturday | Evening | 2 | Weekday | Evening"
  expect text_of(tab, ".rows .total")
    == "780 | 194 | 194 | 194 | 194 | 586 | 436 | 380 | 250 | 130 | 56 | 56 | 150 | 150 | 150"
  expect text_of(tab, ".rows .line:not(.branch) .trips")
    == "1 of 5 | 3 of 5 | 1 of 4 | 1 of 2 | 1 of 6"
  expect tab.texts(css(".rows .line:not(.branch) .basis")) == [
    "Borrows from Whole system",
    "Own average",
    "Borrows from Local › 1 › Weekday",
    "Borrows from Local › 1",
    "Borrows from Local",
  ]

  tab.click("Collapse")
  expect text_of(tab, ".rows .basis")
    == "Borrowing in 4 of 5 groups | Borrowing in 1 of 1 group | Borrowing in 3 of 4 groups"
}

test "the selected group's lender is marked, and the selection outlasts a regrouping" {
  tab = open_town()
  tab.click("Expand all")
  tab.click(css(".basis", text: "Borrows from Local › 1"))
  expect text_of(tab, ".name:has(.lender) .words") == "1"
  tab.click("Remove Period")
  expect text_of(tab, "[aria-selected=true] .words") == "Saturday"
}

test "a group with no estimate says why" {
  tab = open_with(
    tables_of(
      trips_in(slot("Local", "1", :weekday, "Early"), [], 0, canceled: 2)
        + trips_in(slot("Local", "1", :weekday, "Midday"), [6], 0)
        + trips_in(slot("Local", "1", :weekday, "Night"), [], 1)
    )
  )
  tab.click("Expand all")
  expect text_of(tab, ".rows .line:not(.branch) .basis")
    == "All canceled | All counted | Not estimated"
}

test "a named period outranks a start time, and periods go in the order of the day" {
  tab = open_with(Tables {
    operated: """
      date,trip,route,period,start time
      2026-10-05,a,7,Owl,07:00
      2026-10-05,b,7,Afternoon,07:00
      2026-10-05,c,7,,12:00
      2026-10-05,d,7,Morning,
      """,
    counted: "date,trip,boardings\n2026-10-05,a,10",
  })

  set_minimum(tab, 1)
  nest_by(tab, [:period])
  expect text_of(tab, ".rows .words") == "Whole system | Morning | Midday | Afternoon | Owl"
  expect text_of(tab, "#annual") == "10,000"
}
