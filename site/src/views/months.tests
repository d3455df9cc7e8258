import csv
import test_tabs { BrowserTab, css, open_tab, wait }
import ../fixtures { month_end, route_on, two_seasons, two_seasons_and_routes }
import ../reading { Tables }
import ../trips { Trip }
import ../scopes { Level }
import ../visits { choose_extent, nest_by, open_with, set_minimum, set_season, tables_of, text_of }

with test_tabs

fn open_months(trips: [Trip], levels: [Level], minimum: Int) -> BrowserTab {
  tab = open_with(tables_of(trips))
  set_minimum(tab, minimum)
  nest_by(tab, levels)
  tab.click("Months")
  tab
}

fn rows_of(tab: BrowserTab) -> List<Text> {
  width = tab.count(css("#months thead th"))
  tab.texts(css("#months tbody tr[aria-rowindex] > *"))
    .chunks(width)
    .map(cells => cells.join(" | "))
}

fn headings_of(tab: BrowserTab) -> Text { text_of(tab, "#months thead th").replace("\n", " ") }

// Every trip that ran was counted, and one started after midnight on the last day of a month.
fn two_januaries() -> Tables {
  Tables {
    operated: """
      date,trip,route,start,status
      2026-01-05,a,7,08:00,
      2026-01-06,a,7,08:00,
      2026-01-07,a,7,08:00,canceled
      2026-01-31,a,7,25:30,
      2026-04-01,a,7,08:00,
      2027-01-04,a,7,08:00,
      2026-01-05,b,8,08:00,
      """,
    counted: """
      date,trip,boardings
      2026-01-05,a,10
      2026-01-06,a,21
      2026-01-31,a,4
      2026-04-01,a,40
      2027-01-04,a,50
      2026-01-05,b,8
      """,
  }
}

test "the table follows the nesting and the choice of year" {
  tab = open_months(two_seasons(), [:route], 2)
  expect headings_of(tab) == "Route | Jul 2026 (1 date) | Oct 2026 (1 date) | Total | A year"
  expect rows_of(tab)[1] == "7 | 228 | 292 | 520 | 65,000"
  tab.click("Add Month")
  expect rows_of(tab)[1] == "7 | 100 | 300 | 400 | 50,000"
  choose_extent(tab, "A whole year")
  tab.click("Months")
  expect rows_of(tab)[1] == "7 | 100 | 300 | 400 | 400"
}

test "there's a row for each route, even with no grouping" {
  tab = open_months(month_end().reversed(), [], 2)
  expect text_of(tab, "#annual") == "7,072"
  expect rows_of(tab) == [
    "Whole system | 53 | 10 | 63 | 7,072",
    "9 | 42 | 10 | 52 | 5,697",
    "12 | 11 | 0 | 11 | 1,375",
  ]
}

test "an average is over the whole system's dates, and has no year" {
  tab = open_with(two_januaries())
  tab.click("Months")
  headings = "Route | Jan 2026 (4 dates) | Apr 2026 (1 date) | Jan 2027 (1 date) | Total"
  expect headings_of(tab) == "{headings} | A year"
  expect rows_of(tab)[0] == "Whole system | 43 | 40 | 50 | 133 | 6,658"

  tab.type("What the table shows", "Average weekday")
  expect headings_of(tab) == headings
  expect rows_of(tab)
    == ["Whole system | 13 | 40 | 50 | 26", "7 | 10 | 40 | 50 | 24", "8 | 3 | – | – | 2"]
  tab.type("What the table shows", "Average Saturday")
  expect rows_of(tab)[0] == "Whole system | 4 | – | – | 4"
  tab.type("What the table shows", "Average Sunday/holiday")
  expect rows_of(tab)[0] == "Whole system | – | – | – | –"
}

fn column_of(tab: BrowserTab, number: Int) -> List<Int> {
  tab.texts(css("#months tbody tr[aria-rowindex] > :nth-child({number})"))
    .map(text => text.replace(",", "").to_int() else panic("it's a figure"))
}

test "the sample's months and routes add up to its headline" {
  tab = open_tab("/")
  tab.click("Months")
  expect text_of(tab, "#annual") == "2,397,320"
  expect headings_of(tab) == "Route | Sep 2026 (3 dates) | Oct 2026 (25 dates) | Total | A year"
  expect column_of(tab, 2)[0] + column_of(tab, 3)[0] == 183_255
  expect column_of(tab, 5).size == 11 and column_of(tab, 5)[1..].sum() == 2_397_320
}

fn download(tab: BrowserTab, button: Str) -> List<Text> {
  tab.click(button)
  file = tab.downloads().last() else panic("there should be a file")
  csv.rows(file.text(), ',').map(cells => cells.join(","))
}

test "the table is downloaded as it's shown, with blanks for dashes" {
  tab = open_with(two_januaries())
  tab.click("Months")
  headings = "Route,Jan 2026 (4 dates),Apr 2026 (1 date),Jan 2027 (1 date),Total"
  expect download(tab, "Download table")
    == ["{headings},A year", "Whole system,43,40,50,133,6658", "7,35,40,50,125,6258", "8,8,,,8,400"]
  tab.type("What the table shows", "Average weekday")
  expect download(tab, "Download table")
    == [headings, "Whole system,13,40,50,26", "7,10,40,50,24", "8,3,,,2"]
}

test "only “A year” follows the season, in the table and its download" {
  tab = open_months(month_end(), [], 2)
  details = download(tab, "Download details")
  set_season(tab, "80")
  expect text_of(tab, "#annual, #year b") == "5,658 | 5,200 | 458 | 0"
  tab.click("Months")
  expect rows_of(tab) == [
    "Whole system | 53 | 10 | 63 | 5,658",
    "9 | 42 | 10 | 52 | 4,558",
    "12 | 11 | 0 | 11 | 1,100",
  ]
  expect download(tab, "Download table")[1..]
    == ["Whole system,53,10,63,5658", "9,42,10,52,4558", "12,11,0,11,1100"]
  expect download(tab, "Download details") == details

  tab.type("What the table shows", "Average weekday")
  expect rows_of(tab)[0] == "Whole system | 42 | 10 | 26"
}

test "the download has the rows of every page, and tells a route from the system" {
  trips = List.filled_by(220, at => route_on("2026-10-05", "{at + 1}", [1])[0])
  tab = open_months(trips + route_on("2026-10-05", "Whole system", [2]), [], 1)
  rows = download(tab, "Download table")
  expect rows.size == 223 and rows[1] == "Whole system,222,222,55500"
  expect rows[221..] == ["220,1,1,250", "“Whole system”,2,2,500"]
}

test "the details go by month, route and kind of day" {
  expect download(open_months(month_end(), [], 2), "Download details") == [
    "Month,Route,Day,Days,Trips operated,Trips counted,Counted boardings,Own average,Borrowed,Total boardings",
    "Sep 2026,9,Weekday,1,3,2,21,10,0,31",
    "Sep 2026,9,Saturday,1,1,0,0,11,0,11",
    "Sep 2026,12,Weekday,1,1,0,0,11,0,11",
    "Oct 2026,9,Weekday,1,1,0,0,10,0,10",
    "Oct 2026,12,Weekday,1,0,0,0,0,0,0",
  ]
}

test "the details tell what's borrowed from a group's own average" {
  tab = open_months(two_seasons_and_routes(), [:month, :route], 3)
  expect rows_of(tab)[0] == "Whole system | 91 | 300 | 391 | 48,875"
  expect download(tab, "Download details")[1..] == [
    "Jul 2026,7,Weekday,1,10,2,20,0,56,76",
    "Jul 2026,8,Weekday,1,3,3,15,0,0,15",
    "Oct 2026,7,Weekday,1,10,8,240,60,0,300",
  ]
}

// The levels that the tab says to add.
fn advised(tab: BrowserTab) -> List<Text> {
  tab.texts(css(".shared")).map(text => "{(text.cut_text("Add ").1 else "").cut(' ').0}")
}

test "the tab says to add Month or Route, until each is in the nesting" {
  tab = open_months(month_end(), [], 2)
  expect advised(tab) == ["Month", "Route"]
  tab.click("Add Route")
  expect text_of(tab, ".shared")
    == "Months share their averages, so a quiet month may get a busy one's riders. Add Month to the nesting."
  nest_by(tab, [:month])
  expect text_of(tab, ".shared")
    == "{across_months("11 boardings")} | "
      + "Routes share their averages, so a quiet route may get a busy one's riders. Add Route to the nesting."
  tab.click("Add Route")
  expect text_of(tab, ".shared") == across_months("11 boardings")
}

test "it says nothing if nothing is estimated" {
  tab = open_months(two_seasons_and_routes(), [], 13)
  expect advised(tab) == ["Month", "Route"]
  set_minimum(tab, 14)
  expect advised(tab) == []
}

test "it says nothing if every trip was counted" {
  tab = open_with(two_januaries())
  tab.click("Months")
  expect rows_of(tab).size == 3 and advised(tab) == []
}

fn across_months(boardings: Str) -> Text {
  "Borrowed across months: {boardings}, so a quiet month may get a busy one's riders."
}

// The tab's warnings, and then route 7's July.
fn warnings_and_july(tab: BrowserTab) -> Text {
  text_of(tab, ".shared, #months tr[aria-rowindex='3'] > :nth-child(2)")
}

test "with Month in the nesting, the tab warns while a group borrows across months" {
  tab = open_months(two_seasons_and_routes(), [:route, :month], 3)
  expect warnings_and_july(tab)
    == "{across_months("208 boardings")} Move Month up the nesting. | 228"
  set_minimum(tab, 2)
  expect warnings_and_july(tab) == "100"

  nest_by(tab, [:month, :route])
  set_minimum(tab, 3)
  expect warnings_and_july(tab) == "76"
  set_minimum(tab, 6)
  expect warnings_and_july(tab) == "{across_months("169 boardings")} | 189"
}

test "nothing is borrowed from a month whose trips were all canceled" {
  var trips = two_seasons_and_routes()
  for edit trip in trips {
    if trip.id.date.month == 10 { trip.outcome = :canceled }
  }

  expect warnings_and_july(open_months(trips, [:route, :month], 3)) == "76"
}

test "what's borrowed across months is added up, and is warned of even if it's 0" {
  count = each(0, 600)
  trips = route_on("2026-07-15", "7", [], uncounted: 1)
    + route_on("2026-08-12", "7", [], uncounted: 2)
    + route_on("2026-10-14", "7", [count], uncounted: 4)
  expect text_of(open_months(trips, [:month, :route], 1), ".shared")
    == across_months(if count == 0 { "0 boardings" } else { "1,800 boardings" })
}

test "a bar splits its month's boardings, on the scale of the busiest month" {
  tab = open_months(two_seasons_and_routes(), [:month, :route], 3)
  expect text_of(tab, ".month small") == "Jul 2026 | Oct 2026"
  expect tab.attribute(css(".month:first-child"), "aria-label")
    == "Jul 2026: 35 counted, 0 own average, 56 borrowed"
  for (part, height) in [
    (":first-child .counted", "11.66"),
    (":first-child .own", "0"),
    (":first-child .borrowed", "18.66"),
    (":last-child .counted", "80"),
    (":last-child .own", "20"),
    (":last-child .borrowed", "0"),
  ] {
    expect tab.attribute(css(".month{part}"), "style")?.contains("height: {height}") == true
  }
}

test "on a phone, each route's name and each month's stay in view as the table scrolls" {
  set_time_limit(2m)
  trips = List.filled_by(120 * 12, at => {
    route = "{at / 12 + 1} Downtown to the Airport by way of the University"
    route_on("2026-{(at % 12 + 1).zero_pad(2)}-15", route, [99_999])[0]
  })

  tab = open_with(tables_of(trips))
  tab.resize(360, 740)
  tab.click("Months")
  for box in ["html", "[role=tablist]", ".bars"] { expect not tab.overflows_horizontally(css(box)) }

  tab.scroll_by(css(".routes"), 5000.0, 50_000.0)
  wait(1s)
  (box, heading) =
    (tab.bounding_box(css(".routes")), tab.bounding_box(css("#months th:last-child")))
  name = tab.bounding_box(css("#months tbody tr:last-child > :first-child"))
  expect (name.x - box.x).abs() < 1.0 and name.width < box.width / 2.0
  expect name.y + name.height <= box.y + box.height

  // A box scrolls by whole pixels, and a column's width isn't whole.
  expect (heading.y - box.y).abs() < 1.0 and heading.x + heading.width < box.x + box.width + 1.0
}
