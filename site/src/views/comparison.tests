import test_tabs { css }
import ../visits { open_town, text_of }

with test_tabs

test "the table gives each nesting's figures, and switches to one" {
  tab = open_town()
  tab.click("Compare")
  expect text_of(tab, "#comparison tbody tr:nth-child(1) td")
    == "No grouping | 176,308 | −7,604 (−4.1%) | 1 | 0%"

  // By service type, the express borrows 4 × 34 of 704 boardings.
  expect text_of(tab, "#comparison tbody tr:nth-child(2) td")
    == "Service type | 166,100 | −17,812 (−9.7%) | 2 | 19%"
  tab.click(css("#comparison button", text: "No grouping"))
  expect text_of(tab, "#annual") == "176,308" and text_of(tab, ".level-name") == ""

  tab.click(css("#comparison th button", text: "Annual boardings"))
  expect text_of(tab, "#comparison tr:nth-child(1) td:nth-child(2)")
    == (534 * 250 + 30 * 52).with_commas()
}
