// Follows the example in README.md, with the tables that it has.
import test_tabs
import ./reading { Tables }
import ./visits { open_with, text_of }

const readme: Str = embed "../../README.md"

test "the README's example gives the figures that it shows" with test_tabs {
  tables = readme.split_text("```csv\n").list()[1..].map(rest => "{rest.cut_text("```").0}")
  tab = open_with(Tables { operated: tables[0], counted: tables[1] })
  expect text_of(tab, "#annual, #notes") == "30,000"
  expect text_of(tab, "#too-thin").ends_with("the whole system has 3.")
  expect text_of(tab, "#missing-days").ends_with("Saturdays, Sundays and holidays.")

  tab.type("Counts a group needs", "2")
  tab.press("enter")
  expect text_of(tab, "#annual, .legend dd") == "52,500 | 57% 120 | 24% 50 | 19% 40"
  tab.click("Where to count")
  expect text_of(tab, ".need small, #needs td:not(:first-child)")
    == "Borrows from Local | 40 | 10,000 | 1 | 10,000"
  tab.click("Remove Route")
  expect text_of(tab, "#annual, #shift strong") == "50,000 | −2,500 (−4.8%)"

  for figure in ["30,000", "52,500", "10,000", "50,000", "−2,500 (−4.8%)"] {
    expect readme.contains("**{figure}**")
  }
}
