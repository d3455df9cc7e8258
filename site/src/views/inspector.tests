import test_tabs { css }
import ../fixtures { route_on }
import ../visits {
  nest_by, open_one_borrower, open_town, open_with, set_minimum, tables_of, text_of,
}

with test_tabs

test "a borrower shows its climb and its sum, and leads to its lender" {
  tab = open_town()
  tab.click("Expand all")
  tab.click(css(".basis", text: "Borrows from Local"))
  expect text_of(tab, "#inspector h2") == "Local › 2 › Weekday › Evening"
  expect text_of(tab, ".climb button") == "Whole system | Local | 2 | Weekday | Evening"
  expect text_of(tab, ".climb small")
    == "7 counts | 6 counts, enough" + " | 1 count, too few".repeat(3)
  expect text_of(tab, ".sum dt") == "1 counted trip | 5 uncounted × 30.00 | 2 canceled | Boardings"
  expect text_of(tab, ".sum dd") == "0 | 150 | 0 | 150"

  // The lender's counts are 0, 10, 20, 40, 50 and 60, in bins of three.
  expect text_of(tab, "#spread figcaption") == "An average of 30.00 a trip, from 6 counts"
  expect tab.count(css(".bin")) == 21 and tab.count(css(".bin[title='0 trips']")) == 15
  expect tab.attribute(css(".mark"), "style")?.contains("left: 48.41") == true
  for place in [1, 4, 7, 14, 17, 21] {
    expect tab.attribute(css(".bin:nth-child({place})"), "title") == "1 trip"
  }

  tab.click(css(".climb .source button"))
  expect text_of(tab, "[aria-selected=true] .words") == "Local"
  expect text_of(tab, ".sum dd") == "180 | 100 | 306 | 0 | 586"
  expect text_of(tab, "#loans") == "Lends its average to 1 group, for 150 boardings."
}

test "a group stands alone, borrows and then gives up, as the minimum rises" {
  tab = open_town()
  tab.click("Expand all")
  tab.click(css(".basis", text: "Own average"))
  expect text_of(tab, ".climb .source button, .sum .own dd") == "AM peak | 100"
  set_minimum(tab, 4)
  expect text_of(tab, ".climb .source button, .sum .borrowed dd") == "Weekday | 80"
  set_minimum(tab, 8)
  expect tab.count(css(".climb .passed")) == 5
  expect text_of(tab, ".sum dd") == "150 | 0 | 0 | 150"
}

test "the keyboard can read the chart's bars" {
  tab = open_town()
  tab.click("Expand all")
  tab.click(css(".basis", text: "Own average"))
  tab.press_in("The bars in figures", "enter")
  expect text_of(tab, "#spread li")
    == "39 to 41 boardings: 1 trip | 48 to 50 boardings: 1 trip | 60 to 62 boardings: 1 trip"
}

test "a long route's count stays inside the panel" {
  name = ["95 Sainte-Anne-de-Bellevue / Côte-Vertu", "x".repeat(80)][each(0, 1)]
  trips = route_on("2026-10-05", name, [10], uncounted: 1) + route_on("2026-10-05", "7", [20])
  tab = open_with(tables_of(trips))
  set_minimum(tab, 2)
  nest_by(tab, [:route])
  tab.click(css(".words", text: name))
  for width in [1366, 390] {
    tab.resize(width, 768)
    panel = tab.bounding_box(css("#inspector"))
    count = tab.bounding_box(css(".climb small", text: "1 count, too few"))
    expect panel.x <= count.x and count.x + count.width <= panel.x + panel.width
    expect not tab.overflows_horizontally(css("html"))
  }
}

test "a higher line says what it lends, if anything" {
  tab = open_one_borrower()
  tab.click("Outline")
  tab.click(css(".words", text: "Whole system"))
  expect text_of(tab, "#loans") == "Lends its average to 1 group, for 21 boardings."
  tab.click("The bars in figures")
  expect text_of(tab, "#spread li") == "10 boardings: 1 trip | 11 boardings: 1 trip"

  tab.click("Add Day")
  tab.click("Expand all")
  tab.click(css(".words", text: "7"))
  expect text_of(tab, "#loans") == "No group borrows from this one."
}
