import json
import test_tabs { BrowserTab, css, open_blank_tab, open_tab, wait }
import ./fixtures { town }
import ./visits { save_record, tables_of, text_of }

with test_tabs

// The pointer stays where it is, and the page gets time to move under it.
fn press_and_release(tab: BrowserTab, target: Str) {
  tab.hover(target)
  tab.pointer_down()
  wait(200ms)
  tab.pointer_up()
}

fn open_year(width: Int, height: Int) -> BrowserTab {
  tab = open_tab("/")
  tab.resize(width, height)
  tab.click("Year")
  tab
}

const windows: List<(Int, Int)> = [(1366, 768), (1920, 1080)]

test "the first click after typing a season chooses a whole year" {
  (width, height) = windows[each(0, 1)]
  tab = open_year(width, height)
  tab.type("Season adjustment", "80")
  press_and_release(tab, "A whole year")
  expect text_of(tab, "#annual, [aria-pressed=true]") == "183,255 | A whole year"
  expect tab.value("Season adjustment") == "80"
  tab.click("Part of a year")
  expect text_of(tab, "#adjusted") == "Adjusted to 80% for the season."
}

test "the first click after typing a season adds Month" {
  (width, height) = windows[each(0, 1)]
  tab = open_year(width, height)
  tab.type("Season adjustment", "80")
  press_and_release(tab, "Add Month")
  expect tab.is_visible("Remove Month") and text_of(tab, "#annual") == "1,915,771"
}

test "the first click after typing a minimum opens Months" {
  (width, height) = windows[each(0, 1)]
  tab = open_year(width, height)
  tab.type("Counts a group needs", "2000")
  press_and_release(tab, "Months")
  expect text_of(tab, "#annual, [role=tab][aria-selected=true]") == "532,956 | Months"
}

type Way = enter_first | mouse | finger

fn click_by(tab: BrowserTab, way: Way, target: Str) {
  match way {
    :enter_first => {
      tab.press("enter")
      tab.click(target)
    }
    :mouse => press_and_release(tab, target)
    :finger => tab.tap(target)
  }

  wait(1s)
}

fn start_over(tab: BrowserTab, section: Str) {
  tab.store(:local, "choices", `{"minimum":3}`)
  tab.reload()
  wait(1s)
  tab.click(section)
}

fn open_touch_screen() -> BrowserTab {
  tab = open_blank_tab()
  tab.add_touch_screen()
  tab.resize(1366, 768)
  tab.visit("/")
  save_record(tab, json.encode(tables_of(town())))
  tab
}

// The choices that are in use, all that the page shows of them, and the latest download.
fn outcome(tab: BrowserTab) -> (Text?, Text, Text?) {
  shown = text_of(tab, ".headline, .method, main, [aria-selected=true], [aria-pressed=true]")
  (tab.stored(:local, "choices"), shown, tab.downloads().last()?.text())
}

test "whatever is typed in any field, a click does what it would after Enter" {
  set_time_limit(3m)
  tab = open_touch_screen()
  start_over(tab, "Year")
  fields = [
    "Counts a group needs",
    "Weekdays a year",
    "Saturdays a year",
    "Sundays and holidays a year",
    "Season adjustment",
  ]
  expect tab.count(css("input:not([type=range])")) == fields.size

  // Each field takes some of these and refuses others, and most of them bring up a warning.
  for field in fields {
    for entry in ["0", "80"] {
      outcomes = Way.all.map(way => {
        start_over(tab, "Year")
        tab.type(field, entry)
        click_by(tab, way, "Part of a year")
        outcome(tab)
      })

      expect outcomes[1] == outcomes[0] and outcomes[2] == outcomes[0]
    }
  }
}

test "whatever is clicked after typing, it does what it would after Enter" {
  set_time_limit(3m)
  tab = open_touch_screen()

  // At 8 nothing is estimated, and a warning appears. At 4 the ranked list has another order.
  for (entry, section, target) in [
    ("8", "Outline", "Remove Day"),
    ("2000", "Outline", "Slide the counts a group needs"),
    ("8", "Outline", css(".words", text: "Local")),
    ("8", "Outline", "Download CSV"),
    ("4", "Where to count", "Download CSV"),
    ("4", "Where to count", "Local › 1 › Saturday › Evening"),
    ("8", "Compare", "No grouping"),
    ("8", "Months", "Download table"),
    ("8", "Months", "Download details"),
  ] {
    outcomes = Way.all.map(way => {
      start_over(tab, section)
      tab.type("Counts a group needs", entry)
      click_by(tab, way, target)
      outcome(tab)
    })

    expect outcomes[1] == outcomes[0] and outcomes[2] == outcomes[0]
  }
}

test "a refusal doesn't take the click, when it appears under the pointer" {
  tab = open_tab("/")
  tab.resize(1366, 768)
  tab.type("Counts a group needs", "0")
  line = css(".tree-line:nth-child(11)")
  tab.point_at(line, 600.0, 10.0)
  tab.pointer_down()
  wait(200ms)
  tab.pointer_up()
  expect tab.bounding_box(css("#notices")).overlaps(tab.bounding_box(line))
  expect tab.attribute(line, "aria-selected") == "true"
  tab.click("Dismiss")
  expect not tab.is_visible("Dismiss")
}

test "an entry stays in its field while the mouse is down, and is used if no click comes" {
  tab = open_year(1366, 768)
  for field in ["Counts a group needs", "Weekdays a year", "Season adjustment"] {
    before = text_of(tab, "#annual")
    tab.type(field, "80")
    tab.hover("Months")
    tab.pointer_down()
    wait(200ms)
    expect tab.value(field) == "80" and text_of(tab, "#annual") == before
    tab.point_at(css("h1"), 5.0, 5.0)
    tab.pointer_up()
    expect tab.value(field) == "80" and text_of(tab, "#annual") != before
  }
}

test "a minimum or a number of days that's refused gets a notice, and the field goes back" {
  tab = open_year(1366, 768)
  for (field, entry, kept) in [
    ("Counts a group needs", "0", "5"),
    ("Weekdays a year", "367", "250"),
  ] {
    tab.type(field, entry)
    tab.press("tab")
    expect text_of(tab, "#notices") == "{field}: This isn't valid. Dismiss"
    expect tab.value(field) == kept and text_of(tab, "#annual") == "2,397,320"
    tab.click("Dismiss")
  }
}

test "an entry is used even if the click takes its field away" {
  (field, entry, annual) =
    [("Season adjustment", "80", "1,917,855"), ("Saturdays a year", "0", "2,129,312")][each(0, 1)]
  tab = open_year(1366, 768)
  tab.type(field, entry)
  press_and_release(tab, "Months")
  expect text_of(tab, "#annual, [role=tab][aria-selected=true]") == "{annual} | Months"
}
