// Tests of both tables together. Each step of reading them has its own tests too.
import ./reading_helpers { Pick, read_rows, said }

test "rows that add nothing are noted" {
  reading = read_rows(
    operated: "2026-10-09,a,Local,7,07:10,,",
    counted: "2026-10-09,a,31\n2026-10-09,a,31\n2026-10-09,b,8\n2026-10-09,z,5\n2026-10-10,a,",
  )
  expect reading.trips.map(trip => trip.outcome)
    == [:counted(31), :uncounted, :uncounted, :canceled]
  expect said(reading.notes) == [
    "operated 6: Trip a on 2026-10-09 is repeated, and is used once.",
    "counted 3: Trip a on 2026-10-09 is repeated, and is used once.",
    "counted 4: Trip b on 2026-10-09 was canceled, so its count of 8 is left out.",
    "counted 5: Trip z on 2026-10-09 isn't among the trips operated, so its count of 5 is left out.",
    "counted 6: Trip a on 2026-10-10 has a blank count, which isn't taken as zero.",
  ]
}

test "rows that would need a guess are all reported, and nothing is used" {
  reading = read_rows(
    operated: """
      09/10/2026,c,Local,7
      2026-10-09,,Local,7
      2026-10-09,a,Local,8,07:10
      2026-10-12,d,Local,7
      2026-10-09,e,Local,7,noon
      2026-10-09,f,Local,7,,Weekend
      2026-10-09,g,Local,7,,,Partial
      """,
    counted: "2026-10-09,a,31\n2026-10-09,a,32\n2026-10-10,a,-4",
  )
  expect reading.trips.is_empty()
  expect said(reading.mistakes) == [
    "operated 6: “09/10/2026” isn't a date like 2026-10-31.",
    "operated 7: This row doesn't name its trip.",
    "operated 8: Trip a on 2026-10-09 is listed above with other details.",
    "operated 9: 2026-10-12 is Weekday here, but Sunday/holiday above.",
    "operated 10: “noon” isn't a 24-hour time like 17:05.",
    "operated 11: “Weekend” isn't Weekday, Saturday, Sunday or Holiday.",
    "operated 12: “Partial” isn't Operated or Canceled.",
    "counted 3: Trip a on 2026-10-09 has 32 boardings here, but 31 above.",
    "counted 4: “-4” isn't a whole number from 0 to 99,999.",
  ]
}

// A line of a table that serves as both.
data DrawnLine { trip: Pick, minute: Pick, ons: Pick, remark: Pick }

test "each different line is a trip with its count, or the tables are refused" (
  drawn: List<DrawnLine>,
) {
  (separator, has_stray_quotes) = (each(",", "\t", ";"), each(false, true))
  remarks: List<Text> = if has_stray_quotes {
    ["", "\"", "\"late", "snow 6\""]
  } else {
    ["", "inbound", "outbound", "\"late, again;\n\tand full\""]
  }

  lines = drawn.first_items(4)
  if lines.is_empty() { return }
  var text = ["trip", "remark", "date", "route", "start", "ons"].join(separator)
  for it in lines {
    cells: List<Text> = [
      "t{it.trip}",
      remarks[it.remark],
      "2026-10-09",
      "7",
      "7:0{it.minute}",
      "{it.ons}",
    ]
    text.add("\n{cells.join(separator)}")
  }

  different = Set.of(lines).into_list()
  is_clear = Set.of(lines.map(it => it.trip)).size == different.size and not has_stray_quotes
  opened = Opened.of(text)
  operated = Operated.read(opened, opened.headings())
  counted = Counted.read(opened, opened.headings(), operated.runs)
  if is_clear { expect operated.mistakes + counted.mistakes == [] }
  if operated.mistakes.is_empty() { expect operated.runs.size == different.size }
  if counted.mistakes.is_empty() {
    expect counted.counts.values().sum(it => Int(it)) == different.sum(it => Int(it.ons))
  }
}

test "a table that can't be split doesn't hide the other's mistakes" {
  (blank, unnamed) = ("Paste a table, with its row of headings.", "This row doesn't name its trip.")
  text = "date,trip,route,ons\n2026-10-05,,7,50"
  expect said(Reading.of(Tables { operated: text }).mistakes)
    == ["operated 2: {unnamed}", "counted 1: {blank}"]
  expect said(Reading.of(Tables { counted: text }).mistakes)
    == ["operated 1: {blank}", "counted 2: {unnamed}"]
}
