import json
import test_tabs { css, open_blank_tab, open_tab, wait }
import ./fixtures { town, two_seasons, two_seasons_and_routes }
import ./reading { Tables }
import ./visits {
  nest_by, open_town, open_with, save_record, tables_of, set_minimum, set_season, text_of,
}

with test_tabs

test "the page opens on the sample" {
  tab = open_tab("/")
  expect tab.texts(css("#source"))
    == ["Port Aurora Transit, a made-up sample · Sep 28, 2026 to Oct 25, 2026"]
  expect tab.has_text(css("#basis"), "in 28 days")
}

test "the groups and the ranked list can be downloaded" {
  tab = open_town()
  tab.click("Download CSV")
  tab.click("Where to count")
  tab.click("Download CSV")
  [groups, needs] = tab.downloads().map(file => file.text()) else panic("there should be two files")
  expect groups.lines().size == 6 and needs.lines().size == 5
  expect groups.lines()[0].ends_with(
    "Period,Trips operated,Trips counted,Trips canceled,"
      + "Counted boardings,Estimated boardings,Total boardings,Estimate"
  )
  expect groups.lines()[2] == "Local,1,Weekday,AM peak,5,3,1,150,100,250,Own average"
  expect needs.lines()[0]
    .ends_with("Period,Rank,Boardings borrowed,Borrowed a year,Extra counts needed,Estimate")
  expect needs.lines()[1] == "Local,2,Weekday,Evening,1,150,37500,2,Borrows from Local"
}

test "each download has its name, and begins with a byte-order mark" {
  tab = open_tab("/")
  for control in ["Download CSV", "Where to count", "Download CSV", "Months", "Download details"] {
    tab.click(control)
  }

  for measure in ["Boardings", "Average weekday", "Average Saturday", "Average Sunday/holiday"] {
    tab.type("What the table shows", measure)
    tab.click("Download table")
  }

  wait(1s)
  expect tab.downloads().map(file => file.name) == [
    "ridership-by-group.csv",
    "where-to-count.csv",
    "details-by-month.csv",
    "boardings-by-month.csv",
    "average-weekday-by-month.csv",
    "average-saturday-by-month.csv",
    "average-sunday-by-month.csv",
  ]
  expect tab.downloads().all(file => file.body.starts_with([0xef, 0xbb, 0xbf]))
}

test "a lender has the same name everywhere, under a nesting that isn't the baseline" {
  tab = open_town()
  tab.store(:local, "choices", `{"levels":["period","service","route"],"minimum":3}`)
  tab.click("Expand all")
  (peak, evening) = ("Borrows from AM peak", "Borrows from Evening › Local")
  expect text_of(tab, ".rows .borrows") == "{peak} | {evening} | {evening}"
  tab.click("Download CSV")

  tab.click("Where to count")
  expect text_of(tab, ".need button")
    == "AM peak › Express › 10 | Evening › Local › 2 | Evening › Local › 1"
  expect text_of(tab, ".need small") == "{peak} | {evening} | {evening}"
  tab.click("Download CSV")

  [groups, needs] = tab.downloads().map(file => file.text()) else panic("there should be two files")
  expect groups.lines()[4] == "Evening,Local,2,6,1,2,0,50,50,{evening}"
  expect needs.lines()[2] == "Evening,Local,2,2,50,12500,2,{evening}"
}

test "nesting by Month gives each month its own average" {
  tab = open_with(tables_of(two_seasons()))
  set_minimum(tab, 2)
  nest_by(tab, [:route])
  expect text_of(tab, "#annual") == "65,000"
  tab.click("Add Month")
  tab.click("Expand all")
  expect text_of(tab, "#annual") == "50,000"
  expect text_of(tab, ".rows .words") == "Whole system | 7 | Jul 2026 | Oct 2026"
  expect text_of(tab, ".rows .total") == "400 | 400 | 100 | 300"
}

test "a month borrows and lends as any other group does" {
  tab = open_with(tables_of(two_seasons_and_routes()))
  set_minimum(tab, 3)
  nest_by(tab, [:route, :month])
  expect text_of(tab, ".rows .borrows") == "Borrows from 7"
  expect text_of(tab, "#inspector h2, .sum .total dd") == "7 › Jul 2026 | 228"

  nest_by(tab, [:month, :route])
  expect text_of(tab, ".rows .borrows") == "Borrows from Jul 2026"
  expect text_of(tab, "#inspector h2, .sum .total dd") == "Jul 2026 › 7 | 76"
  tab.click("Where to count")
  expect text_of(tab, ".need button") == "Jul 2026 › 7"
  expect text_of(tab, "#needs td:not(:first-child)") == "56 | 7,000 | 1 | 7,000"
}

test "the baseline, the chart, Compare and the ranked list follow the season" {
  tab = open_with(tables_of(two_seasons_and_routes()))
  tab.store(:local, "choices", `{"levels":["month","route"],"baseline":["route"],"minimum":3}`)
  set_season(tab, "80")

  // By route alone there are 535 boardings in two weekdays, so the baseline is 53,500.
  expect text_of(tab, "#annual, #shift strong") == "39,100 | −14,400 (−26.9%)"
  expect tab.count(css(".dot[aria-label='Month › Route: 39,100']")) == 1
  tab.click("Compare")
  expect text_of(tab, "#comparison tr:has(.badge.warning) td:nth-child(2)") == "39,100"

  tab.click("Where to count")
  expect text_of(tab, ".need button, #needs td:not(:first-child)")
    == "Jul 2026 › 7 | 56 | 5,600 | 1 | 5,600"
  expect text_of(tab, "#plan").ends_with("5,600 of 5,600 boardings a year.")
  tab.click("Download CSV")
  expect tab.downloads()[0].text().lines()[1] == "Jul 2026,7,1,56,5600,1,Borrows from Jul 2026"
}

test "every section fits a phone" {
  tab = open_tab("/")
  tab.resize(360, 740)
  for section in ["Where to count", "Compare", "Year", "Months", "Outline"] {
    tab.click(section)
    for box in ["html", "[role=tablist]"] { expect not tab.overflows_horizontally(css(box)) }
  }
}

test "whatever the names, the page fits its window, and the side panel holds all that's in it" {
  set_time_limit(2m)
  padding = each(" by way of Sainte-Anne-de-Bellevue".repeat(3), "W".repeat(80))
  var trips = town()
  for edit trip in trips {
    trip.slot.service += padding
    trip.slot.route += padding
    trip.slot.period += padding
  }

  // The extra count gets a note, and the second pair of tables is refused. Both quote a name.
  tables = tables_of(trips)
  tab = open_with(Tables { ..tables, counted: "{tables.counted}2026-10-02,{padding},5" })
  set_minimum(tab, 3)
  tab.click(css("#notes summary"))
  for width in [1366, 390] {
    tab.resize(width, 768)
    for section in ["Where to count", "Compare", "Year", "Months", "Outline"] {
      tab.click(section)
      expect not tab.overflows_horizontally(css("html"))
    }

    expect not tab.overflows_horizontally(css(".rows"))
    panel = tab.bounding_box(css("#inspector"))
    expect tab.count(css(".climb small")) == 5
    for box in tab.bounding_boxes(css("#inspector :is(h2, li, button, small, dt, dd)")) {
      expect box.x + box.width <= panel.x + panel.width
    }

    tab.click("Where to count")
    (list, figures) = (tab.bounding_box(css("#needs")), tab.bounding_box(css("#needs table")))
    expect figures.width <= list.width
  }

  save_record(tab, json.encode(Tables { ..tables, counted: "date,trip,ons\n{padding},a,5" }))
  expect tab.is_visible(css("#unusable")) and not tab.overflows_horizontally(css("html"))
}

test "saved choices that make no sense are ignored" {
  tab = open_tab("/")
  tab.store(:local, "choices", `{"levels":["day","route"]}`)
  expect text_of(tab, ".level-name") == "Day | Route"
  tab.store(:local, "choices", `{"levels":["day","day"]}`)
  tab.reload()
  expect text_of(tab, ".level-name") == "Service type | Route | Day | Period"
}

test "choices that were saved before there was a Month level still open" {
  tab = open_tab("/")
  tab.store(:local, "choices", `{"levels":["period","day"],"baseline":["route"],"minimum":7}`)
  tab.reload()
  tab.click("Compare")
  expect text_of(tab, ".level-name") == "Period | Day" and tab.is_visible("Baseline: Route")
  expect tab.value("Counts a group needs") == "7" and tab.is_visible("Add Month")
}

test "random use doesn't break the page" {
  set_time_limit(2m)
  open_town().run_random_steps(60)
}

test "the page stays where it is as it opens and regroups" {
  tab = open_blank_tab()
  tab.resize(1280, 480)
  tab.visit("/")
  wait(1s)
  expect tab.bounding_box(css(".masthead")).y == 0.0
  for control in ["Remove Service type", "Add Service type", "Remove Route"] {
    tab.click(control)
    wait(1s)
    expect tab.bounding_box(css(".masthead")).y == 0.0
  }

  set_minimum(tab, 1)
  wait(1s)
  expect tab.bounding_box(css(".masthead")).y == 0.0
}

test "whatever a pointer's tip says, the keyboard can find out" {
  // A line's name is in the inspector, the baseline is in Compare, and the bars have a list.
  shown_elsewhere = ".words, #shift small, #spread:has(summary) .bin"
  tab = open_tab("/")
  tab.click("Remove Day")
  for section in ["Where to count", "Compare", "Year", "Months", "Outline"] {
    tab.click(section)
    tips = ":is([title], [data-tip]):not(button, [tabindex='0'], {shown_elsewhere})"
    expect tab.count(css(tips)) == 0
  }
}
