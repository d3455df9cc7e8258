import test_tabs { css, open_tab, wait }
import ../visits { open_town, text_of }

with test_tabs

test "a dot stands at its nesting's figures, and picking it regroups" {
  tab = open_town()

  // The lowest figure is by service type and period, and the highest by day and period.
  expect tab.texts(css(".tick")).first() == "130k" and tab.texts(css(".tick")).last() == "210k"

  // Nesting by day, period and route borrows 533 of 871 boardings, which is just over 60%.
  expect tab.texts(css(".rule")).last() == "80%"

  // It borrows 136 of 704 boardings, or 19.31%.
  dot: Text = "Service type: 166,100"
  tab.fire_event(dot, "click")
  expect text_of(tab, "#annual") == "166,100"
  for mark in [dot, css(".here")] {
    place = tab.attribute(mark, "style") else ""
    expect place.contains("left: 45.125%") and place.contains("bottom: 24.1375%")
  }
}

test "only the sample has a true figure" {
  tab = open_town()
  expect not tab.is_visible("True figure")
  tab.click("Back to the sample")
  tab.click("Remove")
  expect tab.is_visible("True figure")

  // It's 2,193,770, on an axis from 2.0M to 3.4M.
  expect tab.attribute(css(".truth"), "style")?.contains("left: 13.84") == true
}

test "the keyboard can read the true figure" {
  tab = open_tab("/")
  tab.focus("Paste your trips")
  tab.press("tab")
  wait(1s)
  expect text_of(tab, "[role=tooltip]").starts_with("2,193,770")
}
