import test_tabs { css }
import ../fixtures { route_on }
import ../visits { nest_by, open_town, open_with, set_days, set_minimum, tables_of, text_of }

with test_tabs

test "the headline gives the town's figures" {
  tab = open_town()

  // There are 724 boardings on its weekday, and 56 on its Saturday.
  expect text_of(tab, "#annual") == (724 * 250 + 56 * 52).with_commas()
  expect text_of(tab, "#basis")
    == "From 780 boardings in 2 days. Counters saw 7 of 22 trips operated, and the 3 canceled added nothing."
  expect text_of(tab, ".legend dd") == "31% 238 | 13% 100 | 57% 442"
  for (part, width) in [("counted", "30.51"), ("own", "12.82"), ("borrowed", "56.66")] {
    expect tab.attribute(css(".headline .mix .{part}"), "style")?.contains("width: {width}") == true
  }
}

test "removing levels shifts the figure from its baseline, until that's pinned" {
  tab = open_town()
  for level in nesting.standard { tab.click("Remove {level.label}") }

  // Every uncounted trip now gets the system's average of 34.
  expect text_of(tab, "#annual") == (694 * 250 + 54 * 52).with_commas()
  expect text_of(tab, "#shift strong") == "−7,604 (−4.1%)"
  tab.click("Pin this one")
  expect text_of(tab, "#shift strong") == "Your baseline"

  // The peak averages 52, and the evening 10.
  tab.click("Add Period")
  tab.reload()
  expect text_of(tab, ".level-name") == "Period"
  expect text_of(tab, "#annual") == (610 * 250 + 30 * 52).with_commas()
  expect text_of(tab, "#shift strong") == "−22,248 (−12.6%)"
}

test "a shift from a baseline of 0 has no percentage" {
  trips = route_on("2026-10-05", "7", [0], uncounted: 1) + route_on("2026-10-10", "7", [10])
  tab = open_with(tables_of(trips))
  set_minimum(tab, 1)
  set_days(tab, :saturday, "0")
  expect text_of(tab, "#annual") == "0"
  nest_by(tab, [])
  expect text_of(tab, "#annual, #shift strong") == "1,250 | +1,250 (from zero)"
}
