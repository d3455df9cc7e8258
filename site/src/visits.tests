// Steps that the page tests share.
import test_tabs { BrowserTab, css, open_tab, wait }
import ./fixtures { route_on, town }
import ./reading { Tables }
import ./scopes { Level }
import ./trips { Day, Trip }

pub fn tables_of(trips: [Trip]) -> Tables {
  var tables = Tables {
    operated: "date,trip,service,route,period,status\n",
    counted: "date,trip,boardings\n",
  }

  for number, trip in trips {
    (id, slot) = ("{trip.id.date},t{number}", trip.slot)
    status = if trip.is_operated() { "operated" } else { "canceled" }
    tables.operated.add("{id},{slot.service},{slot.route},{slot.period},{status}\n")
    if trip.is_counted() { tables.counted.add("{id},{trip.boardings()}\n") }
  }

  tables
}

pub fn open_with(tables: Tables) -> BrowserTab {
  tab = open_tab("/")
  paste_tables(tab, tables)
  tab
}

pub fn paste_tables(tab: BrowserTab, tables: Tables) {
  tab.click("Paste your trips")
  tab.paste("Trips operated", tables.operated)
  tab.paste("Trips counted", tables.counted)
  tab.click("Use these trips")
  wait(1s)
}

pub fn open_town() -> BrowserTab {
  tab = open_with(tables_of(town()))
  set_minimum(tab, 3)
  tab
}

// Route 8 borrows an average of 10.5 for its two trips, and nothing is scaled.
pub fn open_one_borrower() -> BrowserTab {
  trips = route_on("2026-10-05", "7", [10, 11]) + route_on("2026-10-05", "8", [], uncounted: 2)
  tab = open_with(tables_of(trips))
  set_minimum(tab, 2)
  nest_by(tab, [:route])
  choose_extent(tab, "A whole year")
  tab
}

// Saves the tables' record as another tab would, or another version of the page.
pub fn save_record(tab: BrowserTab, record: Str) {
  tab.store_file("tables/current", record.bytes)
  wait(1s)
}

pub fn set_minimum(tab: BrowserTab, minimum: Int) {
  tab.type("Slide the counts a group needs", "{minimum}")
}

pub fn nest_by(tab: BrowserTab, levels: [Level]) {
  for label in tab.texts(css(".level-name")) { tab.click("Remove {label}") }
  for level in levels { tab.click("Add {level.label}") }
}

pub fn choose_extent(tab: BrowserTab, label: Str) {
  tab.click("Year")
  tab.click(label)
}

pub fn set_days(tab: BrowserTab, day: Day, entry: Str) {
  tab.click("Year")
  tab.type("{day.plural} a year", entry)
  tab.press("enter")
}

pub fn set_season(tab: BrowserTab, entry: Str) {
  tab.click("Year")
  tab.type("Season adjustment", entry)
  tab.press("enter")
}

pub fn text_of(tab: BrowserTab, selector: Str) -> Text { tab.texts(css(selector)).join(" | ") }
