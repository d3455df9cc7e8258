import test_tabs { BrowserTab, open_tab, wait }
import ./visits { text_of }

with test_tabs

// The pointer stays where it is, and the page gets time to move under it.
fn press_and_release(tab: BrowserTab, target: Str) {
  tab.hover(target)
  tab.pointer_down()
  wait(200ms)
  tab.pointer_up()
}

fn open_year(width: Int, height: Int) -> BrowserTab {
  tab = open_tab("/")
  tab.resize(width, height)
  tab.click("Year")
  tab
}

const windows: List<(Int, Int)> = [(1366, 768), (1920, 1080)]

test "the first click after typing a season chooses a whole year" {
  (width, height) = windows[each(0, 1)]
  tab = open_year(width, height)
  tab.type("Season adjustment", "80")
  press_and_release(tab, "A whole year")
  expect text_of(tab, "#annual, [aria-pressed=true]") == "183,255 | A whole year"
  expect tab.value("Season adjustment") == "80"
  tab.click("Part of a year")
  expect text_of(tab, "#adjusted") == "Adjusted to 80% for the season."
}

test "the first click after typing a season adds Month" {
  (width, height) = windows[each(0, 1)]
  tab = open_year(width, height)
  tab.type("Season adjustment", "80")
  press_and_release(tab, "Add Month")
  expect tab.is_visible("Remove Month") and text_of(tab, "#annual") == "1,915,771"
}

test "the first click after typing a minimum opens Months" {
  (width, height) = windows[each(0, 1)]
  tab = open_year(width, height)
  tab.type("Counts a group needs", "2000")
  press_and_release(tab, "Months")
  expect text_of(tab, "#annual, [role=tab][aria-selected=true]") == "532,956 | Months"
}
