import json
import test_tabs { css, open_tab, wait }
import ../fixtures { slot, town, trips_in }
import ../visits { open_town, open_with, save_record, set_minimum, tables_of, text_of }

with test_tabs

const town_source = "Your trips · Oct 2, 2026 to Oct 3, 2026"

test "pasted trips replace the sample, and outlast a reload" {
  tab = open_town()
  tab.reload()
  expect text_of(tab, "#source") == town_source
  tab.click("Edit your trips")
  expect tab.value("Trips counted") == tables_of(town()).counted
}

test "another tab follows" {
  other = open_tab("/")
  _ = open_town()
  expect text_of(other, "#source") == town_source
}

test "mistakes are shown by line, and the trips in use stay" {
  tab = open_with(Tables { operated: "date,trip,route\n" + "soon,1,7\n".repeat(7) })
  expect tab.texts(css(".mistakes p"))[4..] == [
    "Line 6: “soon” isn't a date like 2026-10-31.",
    "And 2 more.",
    "Line 1: Paste a table, with its row of headings.",
  ]
  expect text_of(tab, "#source").starts_with("Port Aurora")
}

test "a half-filled dialog survives Escape" {
  tab = open_tab("/")
  tab.click("Paste your trips")
  tab.type("Trips operated", "date,trip")
  tab.press("escape")
  expect not tab.is_visible("Use these trips")
  tab.click("Paste your trips")
  expect tab.value("Trips operated") == "date,trip"
}

test "a dropped file fills its table, unless it isn't text" {
  tab = open_tab("/")
  tab.click("Paste your trips")
  tab.add_file("counts.csv", "text/csv", "date,trip,ons".bytes)
  tab.add_file("counts.xlsx", "application/zip", [0xff, 0xfe, 0xfd])
  tab.drop_files("Trips counted", ["counts.csv"])
  tab.drop_files("Trips counted", ["counts.xlsx"])
  expect tab.value("Trips counted") == "date,trip,ons" and tab.value("Trips operated") == ""
  expect tab.has_text(css(".toast"), "isn't UTF-8")
}

test "a table that's too long to edit is still used whole" {
  tab = open_with(
    tables_of(trips_in(slot("Local", "7 Harbour", :weekday, "Midday"), [9, 9, 9, 9, 9], 14_995))
  )
  expect text_of(tab, "#basis").starts_with("From 135,000 boardings in 1 day.")
  tab.click("Edit your trips")
  expect tab.is_visible("15,001 lines, which is too many to edit here.")
  tab.click("Clear trips operated")
  expect tab.value("Trips operated") == ""
}

test "going back to the sample asks first, and leaves nothing behind" {
  tab = open_town()
  tab.click("Back to the sample")
  tab.click("Cancel")
  expect text_of(tab, "#source") == town_source
  tab.click("Back to the sample")
  tab.click("Remove")
  tab.click("Paste your trips")
  expect tab.value("Trips operated") == ""
  tab.click("Fill in the sample")
  tab.click("Use these trips")
  wait(1s)
  expect not tab.is_visible("Close")
  expect text_of(tab, "#source").starts_with("Port Aurora")
}

test "another tab's save doesn't erase what's being typed" {
  tab = open_tab("/")
  tab.click("Paste your trips")
  tab.type("Trips operated", "date,trip")
  _ = open_town()
  expect tab.value("Trips operated") == "date,trip"
}

type Interruption = escape | refused | saved_elsewhere | removed_elsewhere | reloaded

test "an edit is never lost without a question" {
  set_time_limit(2m)
  tab = open_town()
  tab.click("Edit your trips")
  for interruption in Interruption.all {
    tab.type("Trips operated", interruption.name)
    match interruption {
      :escape => tab.press("escape")
      :refused => tab.click("Use these trips")
      :saved_elsewhere => save_record(tab, json.encode(tables_of(town()[..3])))
      :removed_elsewhere => {
        other = open_tab("/")
        other.click("Back to the sample")
        other.click("Remove")
      }
      :reloaded => tab.reload()
    }

    wait(1s)
    if not tab.is_visible("Close") { tab.click(css(".top-bar .primary")) }
    expect tab.value("Trips operated") == interruption.name
      or tab.browser_messages() == ["Leave site?"]
  }
}

test "tables that were used, discarded or removed leave no edit behind" {
  tab = open_town()
  tab.click("Edit your trips")
  tab.click("Clear trips counted")
  tab.click("Discard changes")
  expect tab.value("Trips counted") == tables_of(town()).counted

  newer = tables_of(town()[..3])
  save_record(tab, json.encode(newer))
  expect tab.value("Trips counted") == newer.counted

  tab.type("Trips operated", "date,trip")
  for control in ["Close", "Back to the sample", "Remove"] { tab.click(control) }
  wait(1s)
  tab.reload()
  expect tab.browser_messages().is_empty()
}

test "trips that couldn't be saved aren't lost without a question" {
  tab = open_town()
  tab.set_storage_full(true)
  tab.click("Edit your trips")
  tab.type("Trips counted", "date,trip,boardings")
  tab.click("Use these trips")
  wait(1s)
  tab.reload()
  expect tab.browser_messages() == ["Leave site?"]
}

test "saved trips that have rival columns give no figure, and keep their text to be mended" {
  rows = "trip,route\n2026-10-06,2026-10-05,owl,7"
  counted = "service date,trip,boardings\n2026-10-05,owl,10"
  tab = open_tab("/")
  save_record(tab, json.encode(Tables { operated: "date,service date,{rows}", counted }))
  tab.reload()
  wait(1s)
  expect text_of(tab, "#annual, #unusable")
    == "There's no figure until you edit your trips. Trips operated, line 1: "
      + "“date” and “service date” could each be the date. Rename or remove all but one."

  tab.click("Edit your trips")
  expect tab.value("Trips operated") == "date,service date,{rows}"
  expect tab.value("Trips counted") == counted
  tab.type("Trips operated", "clock date,service date,{rows}")
  tab.click("Use these trips")
  wait(1s)
  expect text_of(tab, "#annual, #unusable") == "2,500"
}

fn line_of(bytes: Int) -> Text { "x".repeat(bytes) }

test "a paste replaces what's in its field just when it's too long to edit" {
  tab = open_tab("/")
  tab.click("Paste your trips")
  tab.type("Trips operated", "kept")
  tab.type("Trips counted", "old\n")
  tab.paste("Trips counted", "new\n")
  expect tab.value("Trips counted") == "old\nnew\n"

  for (size, lines) in [(max_editable_bytes, "3 lines"), (max_editable_bytes + 1, "1 lines")] {
    tab.click("Clear trips counted")
    tab.type("Trips counted", "old\nnew\n")
    tab.paste("Trips counted", line_of(size))
    expect text_of(tab, ".too-long").starts_with(lines)
  }

  expect tab.is_focused(css(".too-long"))
  tab.paste(css(".too-long"), "a\n" + line_of(max_editable_bytes))
  tab.paste(css(".too-long"), "a\nb\nc\n")
  expect text_of(tab, ".too-long").starts_with("2 lines")
  expect tab.value("Trips operated") == "kept"
}

// A text area changes line ends, and a file loses its byte-order mark.
test "a table gives the same figure whether it's pasted or opened, however it's written" {
  set_time_limit(2m)
  tab = open_tab("/")
  for (first, second) in [
    ("\n", "\n"), ("\r\n", "\r\n"), ("\r", "\r"), ("\n", "\r"), ("\r", "\r\n"),
  ] {
    for padding in [0, max_editable_bytes] {
      text = "\u{feff}\"remark, if any\",date,trip,route,ons{first}"
        + "\"late,{second}full\",2026-10-05,a,7,10{second}"
        + "{"x".repeat(padding)},2026-10-05,b,7,30{first}"
      tab.add_file("trips.csv", "text/csv", text.bytes)
      for is_pasted in [false, true] {
        tab.click("Paste your trips")
        for field in ["Trips operated", "Trips counted"] {
          if is_pasted { tab.paste(field, text) } else { tab.drop_files(field, ["trips.csv"]) }
        }

        tab.click("Use these trips")
        wait(1s)
        expect text_of(tab, "#annual, .mistakes") == "10,000"
        for control in ["Back to the sample", "Remove"] { tab.click(control) }
      }
    }
  }
}

test "tables in French are read with no notes" {
  tab = open_with(Tables {
    operated: """
      Date;Voyage;Ligne;Type de jour;Heure;Statut
      2026-10-12;a;7;Férié;07:00;Effectué
      2026-10-12;b;7;Férié;07:30;
      2026-10-12;c;7;Férié;08:00;Annulé
      """,
    counted: "Date;Voyage;Montants\n2026-10-12;a;12",
  })

  set_minimum(tab, 1)
  expect text_of(tab, "#annual, #notes") == "1,512"
  expect text_of(tab, "#basis").starts_with("From 24 boardings in 1 day.")
}

const no_counts = "date,trip,boardings"

test "rival headings and missing ones are refused together" {
  operated = "date,day,service day\n2026-10-05,Monday,Weekday"
  expect text_of(open_with(Tables { operated, counted: no_counts }), ".mistakes p")
    == "Line 1: “day” and “service day” could each be the day type. Rename or remove all but one. "
      + "The headings need to include trip and route."
}

test "there have to be trips, but there needn't be counts" {
  tab = open_with(Tables { operated: "date,trip,route", counted: no_counts })
  expect text_of(tab, ".mistakes p") == "Line 1: There are headings, but no trips."

  tab.type("Trips operated", "date,trip,route\n2026-10-05,a,7")
  tab.click("Use these trips")
  wait(1s)
  expect text_of(tab, "#annual, .mistakes") == "0"
  expect text_of(tab, "#too-thin").starts_with("The figure leaves out 1 uncounted trip.")
}
