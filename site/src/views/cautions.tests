import json
import test_tabs { open_tab }
import ../fixtures { every_day, fiscal_weekdays, strike_year, year_round }
import ../reading { Tables }
import ../visits { choose_extent, open_with, save_record, set_season, tables_of, text_of }

test "a canceled trip's count adds nothing, and the page says what it left out" with test_tabs {
  tab = open_with(Tables {
    operated: "date,trip,route,cancelled\n2026-10-02,a,7,no\n2026-10-02,b,7,yes",
    counted: "date,trip,boardings\n2026-10-02,a,4\n2026-10-02,b,90",
  })

  expect text_of(tab, "#annual") == "1,000"
  expect text_of(tab, "#missing-days").ends_with("don't cover: Saturdays, Sundays and holidays.")
  tab.click("Some of what you pasted wasn't used (1 note)")
  expect text_of(tab, "#notes li")
    == "Trips counted, line 3: Trip b on 2026-10-02 was canceled, so its count of 90 is left out."
}

test "a whole year that lacks a third of its dates says so" with test_tabs {
  tab = open_with(tables_of(year_round(:counted(10)).filter(trip => trip.id.date.day % 3 != 0)))
  expect text_of(tab, "#annual") == "2,460"
  expect text_of(tab, "#short-year")
    == "Your trips list only 246 days, but are taken as a whole year, so the other days add nothing. "
      + "To scale them, choose “Part of a year” under Year."
}

test "a short year points to the choice, whether it's scaled down or called whole" with test_tabs {
  tab = open_with(tables_of(fiscal_weekdays()))
  expect text_of(tab, "#short-year, #scaled-down")
    == "Your trips have more days than the calendar, so these are scaled down: Weekdays, from 254 to 250. "
      + "Mark holidays by a day type, or under Year, change the calendar or choose “A whole year”."

  choose_extent(tab, "A whole year")
  expect text_of(tab, "#short-year").starts_with("Your trips list only 254 days")
  expect text_of(tab, "#scaled-down, #long-year") == ""
}

test "a whole year whose trips ran over more than 366 days says so" with test_tabs {
  tab = open_with(tables_of(every_day("2026-01-01", "2027-01-02", :counted(10))))
  for choice in ["Go by the dates", "Part of a year"] {
    choose_extent(tab, choice)
    expect text_of(tab, ".alert") == ""
  }

  choose_extent(tab, "A whole year")
  expect text_of(tab, ".alert")
    == "Your trips span more than a year, but are taken as one, so all their days are added up. "
      + "To scale them, choose “Go by the dates” under Year."

  trips = every_day("2026-01-01", "2027-01-01", :counted(10))
    + every_day("2027-01-02", "2027-01-02", :canceled)
  save_record(tab, json.encode(tables_of(trips)))
  expect text_of(tab, "#annual, .alert") == "3,660"
}

test "a calendar that drops counted boardings says so" with test_tabs {
  weekdays = year_round(:counted(10)).filter(trip => trip.slot.day == :weekday)
  tab = open_with(tables_of(weekdays[..256]))
  expect text_of(tab, "#annual") == "2,500"
  expect text_of(tab, "#scaled-down").contains("scaled down: Weekdays, from 256 to 250.")

  tab.click("Year")
  tab.type("Weekdays a year", "256")
  tab.press("enter")
  expect text_of(tab, "#annual, #scaled-down") == "2,560"
}

test "a season that drops counted boardings says so" with test_tabs {
  weekdays =
    every_day("2026-01-01", "2027-12-31", :counted(10)).filter(it => it.slot.day == :weekday)
  tab = open_with(tables_of(weekdays[..200]))
  set_season(tab, "80")
  expect text_of(tab, "#annual, #adjusted-down") == "2,000"
  set_season(tab, "79")
  expect text_of(tab, "#adjusted-down")
    == "Adjusted for the season, a year has fewer boardings than your trips already have: "
      + "Weekdays, from 2,000 to 1,975. Check the season adjustment under Year."

  // Two years are meant to come to less, and at 100 it's the calendar that lowers the figure.
  save_record(tab, json.encode(tables_of(weekdays)))
  expect text_of(tab, "#annual, #adjusted-down") == "1,975"
  save_record(tab, json.encode(tables_of(weekdays[..256])))
  set_season(tab, "100")
  expect text_of(tab, "#annual, #adjusted-down") == "2,500"
}

test "a strike's dates get a warning just when the figure is scaled" with test_tabs {
  tab = open_with(tables_of(strike_year().reversed()))
  for choice in ["Go by the dates", "Part of a year"] {
    choose_extent(tab, choice)
    expect text_of(tab, "#canceled-dates")
      == "Every trip is canceled on 30 dates, which lowers the average day: "
        + "2026-04-01, 2026-04-02, 2026-04-03 and 27 more."
  }

  choose_extent(tab, "A whole year")
  expect text_of(tab, ".alert") == ""
}

test "snow days in a year that's whole by its dates get no warning until it's scaled"
    with test_tabs {
  var trips = year_round(:counted(10))
  for at in [9, 10, 40] { trips[at].outcome = :canceled }

  tab = open_with(tables_of(trips))
  expect text_of(tab, "#annual, .alert") == "3,620"
  choose_extent(tab, "Part of a year")
  expect text_of(tab, "#canceled-dates").ends_with("day: 2026-01-10, 2026-01-11, 2026-02-10.")
}

test "one stray canceled row lowers the average day, but not unseen" with test_tabs {
  week = every_day("2026-10-05", "2026-10-11", :counted(10))
  tab = open_with(tables_of(week + every_day("2026-10-26", "2026-10-26", :canceled)))
  expect text_of(tab, "#annual, .alert")
    == "3,233 | Every trip is canceled on 1 date, which lowers the average day: 2026-10-26."

  for trips in [week, week + every_day("2026-10-05", "2026-10-05", :canceled)] {
    save_record(tab, json.encode(tables_of(trips)))
    expect text_of(tab, "#annual, .alert") == "3,650"
  }
}

// The agency carries ten riders every day, so 3,650 a year, and each extract has some of its dates.
test "any extract of a steady year gives the true figure, or a warning" with test_tabs {
  year = year_round(:counted(10))
  tab = open_tab("/")
  for days in [3, 28, 359, 360, 365] {
    for skipped in [2, 3, 7, 100, 100_000] {
      trips = year[..days].filter(trip => trip.id.date.day_number() % skipped != 0)
      save_record(tab, json.encode(tables_of(trips)))
      expect text_of(tab, "#annual") == "3,650" or text_of(tab, "main > .alert") != ""
    }
  }

  expect text_of(tab, "#annual, .alert") == "3,650"
}
