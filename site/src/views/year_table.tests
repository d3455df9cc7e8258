import test_tabs
import time
import ../reading { Tables }
import ../visits { open_town, open_with, text_of }

with test_tabs

test "the calendar changes the annual figure, and warns if it isn't a year" {
  tab = open_town()
  tab.click("Year")
  expect text_of(tab, "#year td:nth-child(2)") == "724 | 56 | 0"
  expect text_of(tab, "#year td:nth-child(3)") == "1 | 1 | 0"
  expect text_of(tab, "#year b, #odd-year") == "181,000 | 2,912 | 0"

  for entry in ["10", "400"] {
    tab.type("Saturdays a year", entry)
    tab.press("enter")
    expect text_of(tab, "#annual") == "181,560"
    expect text_of(tab, "#odd-year") == "This calendar has 323 days."
  }

  tab.type("Weekdays a year", "300")
  tab.type("Sundays and holidays a year", "55")
  tab.press("enter")
  expect text_of(tab, "#year b, #odd-year") == "217,200 | 560 | 0"
}

test "a whole year that was all counted comes out as just its counts" {
  var tables = Tables { operated: "date,trip,route\n", counted: "date,trip,boardings\n" }
  first = time.Date { year: 2026, month: 1, day: 1 }
  for date in first.through(time.Date { year: 2026, month: 12, day: 31 }) {
    tables.operated.add("{date},a,7\n")
    tables.counted.add("{date},a,{if date.weekday() <= 5 { 10 } else { 1 }}\n")
  }

  tab = open_with(tables)
  tab.click("Year")
  expect text_of(tab, "#annual") == "2,714"
  expect text_of(tab, "#year td:nth-child(4)") == "261 | 52 | 52"
}
