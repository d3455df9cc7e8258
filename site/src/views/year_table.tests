import test_tabs { BrowserTab, css, open_tab, wait }
import time
import ../fixtures {
  every_day, fiscal_weekdays, route_on, strike_year, two_days_in_three, year_round,
}
import ../reading { Tables }
import ../visits {
  choose_extent, open_town, open_with, paste_tables, set_days, set_season, tables_of, text_of,
}

with test_tabs

test "the calendar changes the annual figure, and warns if it isn't a year" {
  tab = open_town()
  tab.click("Year")
  expect text_of(tab, "#year td:nth-child(2)") == "724 | 56 | 0"
  expect text_of(tab, "#year td:nth-child(3)") == "1 | 1 | 0"
  expect text_of(tab, "#year b, #odd-year") == "181,000 | 2,912 | 0"

  for entry in ["10", "400"] {
    tab.type("Saturdays a year", entry)
    tab.press("enter")
    expect text_of(tab, "#annual") == "181,560"
    expect text_of(tab, "#odd-year") == "This calendar has 323 days."
  }

  tab.type("Weekdays a year", "300")
  tab.type("Sundays and holidays a year", "55")
  tab.press("enter")
  expect text_of(tab, "#year b, #odd-year") == "217,200 | 560 | 0"
}

test "a whole year that was all counted comes out as just its counts" {
  var tables = Tables { operated: "date,trip,route\n", counted: "date,trip,boardings\n" }
  first = time.Date { year: 2026, month: 1, day: 1 }
  for date in first.through(time.Date { year: 2026, month: 12, day: 31 }) {
    tables.operated.add("{date},a,7\n")
    tables.counted.add("{date},a,{if date.weekday() <= 5 { 10 } else { 1 }}\n")
  }

  tab = open_with(tables)
  tab.click("Year")
  expect text_of(tab, "#annual") == "2,714"
  expect text_of(tab, "#year td:nth-child(4)") == "261 | 52 | 52"
}

// The headline under "Go by the dates", "A whole year" and "Part of a year".
fn headlines(tab: BrowserTab) -> List<Text> {
  Extent.all.map(extent => {
    choose_extent(tab, extent.label)
    text_of(tab, ".headline h2, #annual")
  })
}

fn scaled(figure: Str) -> Text { "Annual boardings, scaled by the calendar | {figure}" }

fn unscaled(figure: Str) -> Text { "Annual boardings, not scaled | {figure}" }

test "a year with a strike is exact once it's called whole, and still is after a reload" {
  tab = open_with(tables_of(strike_year()))
  expect headlines(tab) == [scaled("23,955"), unscaled("24,860"), scaled("23,955")]

  tab.click("A whole year")
  tab.reload()
  wait(1s)
  tab.click("Year")
  expect text_of(tab, "#annual, .alert, [aria-pressed=true]") == "24,860 | A whole year"
}

test "a year of weekdays that skips Christmas can be called whole" {
  expect headlines(open_with(tables_of(fiscal_weekdays())))
    == [scaled("2,500"), unscaled("2,540"), scaled("2,500")]
}

test "more than a year can be called whole" {
  expect headlines(open_with(tables_of(every_day("2026-01-01", "2027-01-02", :counted(10)))))
    == [scaled("3,650"), unscaled("3,670"), scaled("3,650")]
}

test "dates that pass as a year can be called part of one, and go by the calendar" {
  tab = open_with(tables_of(two_days_in_three()))
  expect headlines(tab) == [unscaled("2,440"), unscaled("2,440"), scaled("3,650")]

  tab.type("Weekdays a year", "251")
  tab.press("enter")
  expect headlines(tab) == [unscaled("2,440"), unscaled("2,440"), scaled("3,660")]
  tab.click("A whole year")
  expect tab.count(css("#year input")) == 0
}

test "the baseline, the chart and Compare follow the choice" {
  tab = open_town()
  choose_extent(tab, "A whole year")
  expect text_of(tab, "#annual") == "780"

  tab.fire_event("Service type: 704", "click")
  expect text_of(tab, "#annual, #shift strong") == "704 | −76 (−9.7%)"
  tab.click("Compare")
  expect text_of(tab, "#comparison tbody tr:nth-child(1) td")
    == "No grouping | 748 | −32 (−4.1%) | 1 | 0%"
}

test "the sample's true figure follows the choice" {
  tab = open_tab("/")
  choose_extent(tab, "A whole year")
  as_a_year = tab.attribute(css(".truth span"), "data-tip")
  tab.click("Part of a year")
  expect tab.attribute(css(".truth span"), "data-tip")?.starts_with("2,193,770") == true

  // A calendar of just the sample's own days scales nothing.
  for (days, count) in [("Weekdays", "19"), ("Saturdays", "4"), ("Sundays and holidays", "5")] {
    tab.type("{days} a year", count)
    tab.press("enter")
  }

  expect tab.attribute(css(".truth span"), "data-tip") == as_a_year
}

test "choices that were saved without an extent open, and go by the dates" {
  tab = open_town()
  calendar = `"calendar":{"weekdays":200,"saturdays":10,"sundays":63}`
  tab.store(:local, "choices", `{"levels":[],"baseline":[],"minimum":3,` + calendar + "}")
  tab.reload()
  wait(1s)
  tab.click("Year")
  expect text_of(tab, "#annual") == (694 * 200 + 54 * 10).with_commas()
  expect text_of(tab, "[aria-pressed=true]") == "Go by the dates"
}

fn one_trip() -> Tables { tables_of(route_on("2026-10-05", "7", [101])) }

test "the season changes the annual figure and says so, but leaves the outline" {
  tab = open_with(one_trip())
  expect text_of(tab, "#annual, #adjusted") == "25,250"
  for (season, annual) in [
    ("77", "19,443"), ("50", "12,625"), ("200", "50,500"), ("80", "20,200"),
  ] {
    set_season(tab, season)
    expect text_of(tab, "#annual, #adjusted") == "{annual} | Adjusted to {season}% for the season."
    tab.click("Outline")
    expect Set.of(tab.texts(css(".rows .total"))) == Set.of(["101"])
  }

  choose_extent(tab, "Part of a year")
  tab.type("Weekdays a year", "200")
  tab.press("enter")
  expect text_of(tab, "#annual") == "16,160"
  expect text_of(tab, "#year th:nth-child(n+5)") == "× Season | = Annual boardings"
  expect text_of(tab, "#year tbody tr:first-child td:nth-child(n+5)") == "80% | 16,160"
  expect text_of(tab, "#season-notes") == "80 suits dates that are a quarter busier than usual."
}

test "anything but a whole percentage from 50 to 200 is refused, and the last good one stays" {
  tab = open_with(one_trip())
  tab.click("Year")
  for entry in ["49", "201", "82.5", "-80", "abc", "", "99999999999999999999"] {
    set_season(tab, " 80 ")
    expect text_of(tab, "#annual, .season [role=alert]") == "20,200"
    set_season(tab, entry)
    expect text_of(tab, "#annual, .season [role=alert]") == "20,200 | Enter from 50 to 200 percent."
    expect tab.attribute("Season adjustment", "aria-invalid") == "true"
  }

  set_season(tab, "100")
  expect text_of(tab, "#annual, .season [role=alert]") == "25,250"
  expect not text_of(tab, ".headline").contains("season")
}

test "the sample's season outlasts a reload and a paste" {
  tab = open_tab("/")
  tab.click("Year")
  expect text_of(tab, "#annual") == "2,397,320" and tab.value("Season adjustment") == "100"
  set_season(tab, "82")
  expect text_of(tab, "#year b") == "1,548,333 | 219,767 | 197,703"
  expect text_of(tab, "#annual, #shift strong") == "1,965,803 | Your baseline"
  expect tab.attribute(css(".truth span"), "data-tip")?.starts_with("1,798,891") == true

  tab.reload()
  wait(1s)
  tab.click("Year")
  expect text_of(tab, "#annual") == "1,965,803" and tab.value("Season adjustment") == "82"
  paste_tables(tab, one_trip())
  expect text_of(tab, "#annual") == "20,705"
}

test "choices that were saved without a season open at 100" {
  tab = open_with(one_trip())
  calendar = `{"weekdays":200,"saturdays":52,"sundays":63,"extent":"part_year"}`
  tab.store(:local, "choices", `{"calendar":` + calendar + "}")
  tab.reload()
  wait(1s)
  tab.click("Year")
  expect text_of(tab, "#annual, #adjusted") == "20,200" and tab.value("Season adjustment") == "100"
}

test "a whole year keeps its counts whatever the season, and the page says why" {
  tab = open_with(tables_of(year_round(:counted(10))))
  set_season(tab, "80")
  shown = "#annual, #adjusted, #year tbody tr:first-child td:nth-child(5), #not-adjusted"
  for choice in ["Go by the dates", "A whole year"] {
    tab.click(choice)
    expect text_of(tab, shown)
      == "3,650 | 100% | A whole year has every season, so it isn't adjusted. To adjust it, choose “Part of a year”."
  }

  tab.click("Part of a year")
  expect text_of(tab, shown) == "2,920 | Adjusted to 80% for the season. | 80%"
}

test "all the columns fit beside the field in a narrow window" {
  tab = open_tab("/")
  tab.resize(980, 800)
  tab.click("Year")
  lines = tab.bounding_box(css("#year table"))
  expect lines.x + lines.width <= tab.bounding_box(css("aside")).x
}

test "a schedule runs from 0 to 366 days, and one that never runs isn't missed" {
  tab = open_with(tables_of(route_on("2026-10-05", "7", [10])))
  expect tab.is_visible(css("#missing-days"))
  set_days(tab, :saturday, "0")
  set_days(tab, :sunday, "0")
  expect text_of(tab, "#annual, .alert") == "2,500 | This calendar has 250 days."

  set_days(tab, :weekday, "366")
  expect text_of(tab, "#annual, .alert") == "3,660"
  set_days(tab, :weekday, "367")
  expect text_of(tab, "#annual") == "3,660"
}
