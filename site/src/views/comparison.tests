import test_tabs { BrowserTab, css, open_tab }
import ../visits { nest_by, open_town, text_of }

with test_tabs

test "the table gives each nesting's figures, and switches to one" {
  tab = open_town()
  tab.click("Compare")
  expect text_of(tab, "#comparison tbody tr:nth-child(1) td")
    == "No grouping | 176,308 | −7,604 (−4.1%) | 1 | 0%"

  // By service type, the express borrows 4 × 34 of 704 boardings.
  expect text_of(tab, "#comparison tbody tr:nth-child(2) td")
    == "Service type | 166,100 | −17,812 (−9.7%) | 2 | 19%"
  tab.click(css("#comparison button", text: "No grouping"))
  expect text_of(tab, "#annual") == "176,308" and text_of(tab, ".level-name") == ""

  tab.click(css("#comparison th button", text: "Annual boardings"))
  expect text_of(tab, "#comparison tr:nth-child(1) td:nth-child(2)")
    == (534 * 250 + 30 * 52).with_commas()
}

// The nestings that the chart has a dot for.
fn charted(tab: BrowserTab) -> List<Text> {
  List.filled_by(tab.count(css(".dot")), at => {
    summary = tab.attribute(css(":nth-child({at + 1} of .dot)"), "aria-label") else ""
    "{summary.cut(':').0}"
  })
}

test "while Month is in my nesting, it's in all 65, and the baseline stays" {
  tab = open_tab("/")
  without_month = charted(tab)
  expect without_month.size == 65 and without_month.has("Route › Day")

  tab.click("Compare")
  nest_by(tab, [:route, :month, :day])
  expect text_of(tab, "#comparison tbody tr:nth-child(-n+2) button")
    == "Month | Service type › Month"
  tab.reload()
  expect text_of(tab, ".level-name") == "Route | Month | Day"
  found = charted(tab)
  expect found.size == 65 and tab.count(css(".here")) == 1
  for name in ["Route › Month › Day", "Month", "Day › Month", "Day › Month › Period › Route"] {
    expect found.has(name)
  }

  expect not found.has("Route › Day") and not found.has("Month › Route")
  annual = text_of(tab, "#annual").replace(",", "").to_int() else panic("there's a figure")
  expect text_of(tab, "#shift strong").starts_with("{signed(annual - 2_397_320)} (")

  tab.click("Remove Month")
  expect charted(tab) == without_month
}
