import json
import test_tabs { open_tab, wait }
import ./visits { save_record, text_of }

with test_tabs

test "saved trips that have a mistake give no figure, and can be mended" {
  tab = open_tab("/")
  counted = "date,trip,boardings\n2026-10-02,a,4"
  save_record(tab, json.encode(Tables { operated: "date,trip,route\nsoon,a,7", counted }))
  expect text_of(tab, "#annual") == ""
  expect text_of(tab, "#unusable").contains("Trips operated, line 2: “soon” isn't a date")

  tab.click("Edit your trips")
  tab.type("Trips operated", "date,trip,route\n2026-10-02,a,7")
  tab.click("Use these trips")
  wait(1s)
  expect text_of(tab, "#annual, #unusable") == "1,000"
}

test "whatever is saved, the page shows its figure or says that it can't" {
  tables = Tables {
    operated: "date,trip,route\n20261002,a,7",
    counted: "date,trip,ons\n20261002,a,4",
  }

  whole = json.encode(tables)
  tab = open_tab("/")
  for at in 0..whole.size by 4 {
    damaged = "{whole[..at]}{whole[at + 1..]}"
    save_record(tab, damaged)
    is_usable =
      json.try_decode<Tables>(damaged) is some(found) and not Reading.of(found).trips.is_empty()
    has_figure = text_of(tab, "#source").starts_with("Your trips") and text_of(tab, "#annual") != ""
    is_explained = text_of(tab, "#unusable, #unreadable") != ""
    expect (has_figure, is_explained) == (is_usable, not is_usable)
  }
}
