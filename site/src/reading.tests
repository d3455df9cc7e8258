import ./expansion { Method }
import ./fixtures { slot }
import ./study { Study }
import ./year { Calendar }

const schedule = """
  Date,Trip ID,Service type,Route,Start time,Day type,Status
  2026-10-09,a,Local,7,07:10,,
  2026-10-10,a,LOCAL,7,12:00,,Operated
  2026-10-12,a,,,,Holiday,
  2026-10-09,b,Local,7,16:00,,Cancelled
  """

fn read_rows(operated: Str = "", counted: Str = "") -> Reading {
  Reading.of(Tables { operated: "{schedule}\n{operated}", counted: "date,trip,ons\n{counted}" })
}

fn said(remarks: [(Side, Remark)]) -> List<Text> {
  remarks.map(((side, remark)) => "{side.name} {remark.line}: {remark.text}")
}

test "every trip gets a slot, even with blank cells" {
  expect read_rows().trips.map(trip => trip.slot) == [
    slot("Local", "7", :weekday, "AM peak"),
    slot("Local", "7", :saturday, "Midday"),
    slot("No service type", "No route", :sunday, "No period"),
    slot("Local", "7", :weekday, "PM peak"),
  ]
}

test "a trip's month is that of its date, even if it starts after midnight" {
  trip = read_rows(operated: "2026-01-31,a,Local,7,25:30,,").trips[4]
  expect trips.month_name(trip.slot.month) == "Jan 2026"
}

test "a count goes to its trip on its date, and zero is a count" {
  reading = read_rows(counted: "2026-10-12,a,0\n20261009,a,31")
  expect reading.trips.map(trip => trip.outcome)
    == [:counted(31), :uncounted, :counted(0), :canceled]
  expect reading.notes.is_empty()
}

test "rows that add nothing are noted" {
  reading = read_rows(
    operated: "2026-10-09,a,Local,7,07:10,,",
    counted: "2026-10-09,a,31\n2026-10-09,a,31\n2026-10-09,b,8\n2026-10-09,z,5\n2026-10-10,a,",
  )
  expect reading.trips.map(trip => trip.outcome)
    == [:counted(31), :uncounted, :uncounted, :canceled]
  expect said(reading.notes) == [
    "operated 6: Trip a on 2026-10-09 is repeated, and is used once.",
    "counted 3: Trip a on 2026-10-09 is repeated, and is used once.",
    "counted 4: Trip b on 2026-10-09 was canceled, so its count of 8 is left out.",
    "counted 5: Trip z on 2026-10-09 isn't among the trips operated, so its count of 5 is left out.",
    "counted 6: Trip a on 2026-10-10 has a blank count, which isn't taken as zero.",
  ]
}

test "rows that would need a guess are all reported, and nothing is used" {
  reading = read_rows(
    operated: """
      09/10/2026,c,Local,7
      2026-10-09,,Local,7
      2026-10-09,a,Local,8,07:10
      2026-10-12,d,Local,7
      2026-10-09,e,Local,7,noon
      2026-10-09,f,Local,7,,Weekend
      2026-10-09,g,Local,7,,,Partial
      """,
    counted: "2026-10-09,a,31\n2026-10-09,a,32\n2026-10-10,a,-4",
  )
  expect reading.trips.is_empty()
  expect said(reading.mistakes) == [
    "operated 6: “09/10/2026” isn't a date like 2026-10-31.",
    "operated 7: This row doesn't name its trip.",
    "operated 8: Trip a on 2026-10-09 is listed above with other details.",
    "operated 9: 2026-10-12 is Weekday here, but Sunday/holiday above.",
    "operated 10: “noon” isn't a 24-hour time like 17:05.",
    "operated 11: “Weekend” isn't Weekday, Saturday, Sunday or Holiday.",
    "operated 12: “Partial” isn't Operated or Canceled.",
    "counted 3: Trip a on 2026-10-09 has 32 boardings here, but 31 above.",
    "counted 4: “-4” isn't a whole number from 0 to 99,999.",
  ]
}

test "a canceled row can't change its date's kind of day" {
  expect said(read_rows(operated: "2026-10-09,c,Local,7,,Holiday,Canceled").mistakes)
    == ["operated 6: 2026-10-09 is Sunday/holiday here, but Weekday above."]
}

test "tables that were pasted the wrong way round are refused" {
  expect said(Reading.of(Tables { operated: "date,trip,ons", counted: schedule }).mistakes) == [
    "operated 1: The headings need to include route.",
    "counted 1: The headings need to include boardings.",
  ]
}

test "columns that aren't understood are named" {
  reading = Reading.of(Tables {
    operated: "date,trip,route,Scrubbed,Bus,\n2026-10-09,a,7,yes,12",
    counted: "date,trip,ons,offs",
  })

  expect said(reading.notes) == [
    "operated 1: Nothing is read from “Scrubbed”, “Bus”.",
    "counted 1: Nothing is read from “offs”.",
  ]
}

test "two stray quotes don't swallow the trips between them" {
  reading = Reading.of(Tables {
    operated: """
      date,trip,route,remark
      2026-10-09,a,7,"late
      2026-10-09,b,7,
      2026-10-09,c,7,snow 6"
      """,
    counted: "date,trip,ons",
  })

  expect said(reading.mistakes)
    == ["operated 2: A quote in this row isn't closed until a later row."]
}

test "a trip's name at another time isn't a repeat" {
  expect said(read_rows(operated: "2026-10-09,a,Local,7,08:40,,").mistakes)
    == ["operated 6: Trip a on 2026-10-09 is listed above with other details."]
}

// A line of a table that serves as both, with so few choices that lines often nearly agree.
data DrawnLine { trip: Pick, minute: Pick, ons: Pick, remark: Pick }
type Pick = Int where 0 <= it <= 3

test "each different line is a trip with its count, or the tables are refused" (
  drawn: List<DrawnLine>,
) {
  (separator, has_stray_quotes) = (each(",", "\t", ";"), each(false, true))
  remarks: List<Text> = if has_stray_quotes {
    ["", "\"", "\"late", "snow 6\""]
  } else {
    ["", "inbound", "outbound", "\"late, again;\n\tand full\""]
  }

  lines = drawn.first_items(4)
  if lines.is_empty() { return }
  var text = ["trip", "remark", "date", "route", "start", "ons"].join(separator)
  for it in lines {
    cells: List<Text> = [
      "t{it.trip}",
      remarks[it.remark],
      "2026-10-09",
      "7",
      "7:0{it.minute}",
      "{it.ons}",
    ]
    text.add("\n{cells.join(separator)}")
  }

  different = Set.of(lines).into_list()
  is_clear = Set.of(lines.map(it => it.trip)).size == different.size and not has_stray_quotes
  opened = Opened.of(text)
  operated = Operated.read(opened, opened.headings())
  counted = Counted.read(opened, opened.headings(), operated.runs)
  if is_clear { expect operated.mistakes + counted.mistakes == [] }
  if operated.mistakes.is_empty() { expect operated.runs.size == different.size }
  if counted.mistakes.is_empty() {
    expect counted.counts.values().sum(it => Int(it)) == different.sum(it => Int(it.ons))
  }
}

test "a no-break space doesn't split a route, or part a trip from its count" {
  reading =
    read_rows(operated: "2026-10-09,c,Local,7\u{a0},07:10", counted: "2026-10-09,c\u{a0},31")
  expect reading.trips[4].slot == reading.trips[0].slot
  expect reading.trips[4].outcome == :counted(31)
}

// Puts some of what can't be seen around each cell, and between its words.
fn with_padding(text: Str, picks: [u8]) -> Text {
  unseen: List<Text> = ["", " ", "  ", "\u{a0}", "\u{202f}", "\u{200b}", "\u{200e}", "\u{feff}"]
  var padded = ""
  for at, byte in text.bytes {
    padding = if byte is ',' | ' ' | '\n' { unseen[picks[at % picks.size] % 8] } else { "" }
    padded.add("{padding}{Char(byte)}{padding}")
  }

  padded
}

test "tables that look the same are read the same" (first: u8, rest: List<u8>) {
  (counted, picks) = ("date,trip,ons\n2026-10-09,a,31\n2026-10-10,a,\n,,\n", [first] + rest)
  plain = Reading.of(Tables { operated: schedule, counted })
  padded = Tables { operated: with_padding(schedule, picks), counted: with_padding(counted, picks) }
  expect plain.trips.size == 4 and Reading.of(padded) == plain
}

test "a column with no heading is noted, if there's anything in it" {
  reading = Reading.of(Tables {
    operated: "date,trip,route,\n2026-10-09,a,7,\n2026-10-09,b,7,Canceled",
    counted: "date,trip,ons,\n2026-10-09,a,31,",
  })

  expect said(reading.notes) == ["operated 1: Nothing is read from column 4 (no heading)."]
}

fn read_marks(status: Str, flag: Str) -> Reading {
  Reading.of(Tables {
    operated: "date,trip,route,status,canceled\n2026-10-09,a,7,{status},{flag}",
    counted: "date,trip,ons",
  })
}

test "a trip can't be both operated and canceled" {
  expect said(read_marks("Operated", "yes").mistakes)
    == ["operated 2: The status is “Operated”, but canceled is “yes”."]
}

test "a trip is read just when nothing in its row says otherwise" {
  (status, flag) = (each("", "Operated", "Canceled"), each("", "no", "yes"))
  says_ran = status == "Operated" or flag == "no"
  says_canceled = status == "Canceled" or flag == "yes"
  expected: List<Bool> = if says_ran and says_canceled { [] } else { [not says_canceled] }
  expect read_marks(status, flag).trips.map(trip => trip.is_operated()) == expected
}

fn counts_by_route(reading: Reading) -> List<(Text, Int)> {
  reading.trips.filter(trip => trip.is_counted()).map(trip => (trip.slot.route, trip.boardings()))
}

test "a count that has only a trip's number goes to the trip with that number" {
  reading = Reading.of(Tables {
    operated: "date,trip id,trip number,route\n2026-10-05,1,2,7\n2026-10-05,2,1,8",
    counted: "date,trip number,boardings\n2026-10-05,1,50",
  })

  expect counts_by_route(reading) == [("8", 50)]
  expect said(reading.notes) == ["operated 1: Nothing is read from “trip id”."]
}

test "trips that have only numbers get the counts with those numbers" {
  reading = Reading.of(Tables {
    operated: "date,trip number,route\n2026-10-05,2,7\n2026-10-05,1,8",
    counted: "date,trip id,trip number,boardings\n2026-10-05,2,1,50",
  })

  expect counts_by_route(reading) == [("8", 50)]
  expect said(reading.notes) == ["counted 1: Nothing is read from “trip id”."]
}

test "a heading that neither table picks isn't used, though both have it" {
  reading = Reading.of(Tables {
    operated: "id,date,trip id,route\n1,2026-10-05,x,7\n2,2026-10-05,y,8",
    counted: "id,date,trip,boardings\n1,2026-10-05,y,50",
  })

  expect counts_by_route(reading) == [("8", 50)]
}

test "two trips with one number are refused, if the counts have only numbers" {
  reading = Reading.of(Tables {
    operated: "date,trip id,trip number,route\n2026-10-05,x,1,7\n2026-10-05,y,1,8",
    counted: "date,trip number,boardings\n2026-10-05,1,50",
  })

  expect said(reading.mistakes)
    == ["operated 3: Trip 1 on 2026-10-05 is listed above with other details."]
}

test "a table that can't be split doesn't hide the other's mistakes" {
  (blank, unnamed) = ("Paste a table, with its row of headings.", "This row doesn't name its trip.")
  text = "date,trip,route,ons\n2026-10-05,,7,50"
  expect said(Reading.of(Tables { operated: text }).mistakes)
    == ["operated 2: {unnamed}", "counted 1: {blank}"]
  expect said(Reading.of(Tables { counted: text }).mistakes)
    == ["operated 1: {blank}", "counted 2: {unnamed}"]
}

test "a trip's name has to match exactly" {
  reading = Reading.of(Tables {
    operated: "date,trip,route\n2026-10-05,A1,7\n2026-10-05,007,8",
    counted: "date,trip,boardings\n2026-10-05,a1,50\n2026-10-05,7,60",
  })

  expect reading.trips.map(trip => trip.outcome) == [:uncounted, :uncounted]
  expect reading.notes.size == 2
}

// Each heading that can name a trip, as each table spells it. A table picks the first that it has.
table Naming | operated: Str | counted: Str {
  trip       | "Trip"        | "trip"
  trip_id    | "Trip ID"     | "trip_id"
  number     | "Trip number" | "TRIP NUMBER"
  short      | "Trip no."    | "TripNo"
  id         | "ID"          | "id"
  voyage     | "Voyage"      | "voyage"
}

// Six trips have the same six names under each heading, but no trip has the same one under two.
fn Naming.of_trip(self, trip: Int) -> Text { "{(trip + Int(self)) % 6}" }

test "a count stays with its own trip, if either table has the heading that the other picks" (
  shared: Naming,
  others: (List<Naming>, List<Naming>),
) {
  in_operated = Set.of(others.0.first_items(3) + [shared]).into_list()
  in_counted = Set.of([shared] + others.1.first_items(3)).into_list()
  var tables = Tables {
    operated: "date,route,{in_operated.map(it => "{it.operated}").join(",")}",
    counted: "{in_counted.map(it => "{it.counted}").join(",")},date,ons",
  }

  for trip in 0..6 {
    tables.operated.add("\n2026-10-05,7,{in_operated.map(it => it.of_trip(trip)).join(",")}")
    tables.counted.add("\n{in_counted.map(it => it.of_trip(trip)).join(",")},2026-10-05,{trip}")
  }

  picks = [in_operated, in_counted].filter_map(headings => headings.min_by(it => Int(it)))
  common = picks.first_where(it => in_operated.has(it) and in_counted.has(it))
  (for_operated, for_counted) = (common else picks[0], common else picks[1])
  reading = Reading.of(tables)
  boardings = reading.trips.map(trip => trip.boardings())
  if common is not none { expect boardings == [0, 1, 2, 3, 4, 5] }

  // Failing that, each table keeps its own pick. Either way, all its other headings are noted.
  for trip in 0..6 {
    expect for_counted.of_trip(boardings[trip]) == for_operated.of_trip(trip)
  }

  notes = said(reading.notes).join(" ")
  expect in_operated.filter(it => not notes.contains("“{it.operated}”")) == [for_operated]
  expect in_counted.filter(it => not notes.contains("“{it.counted}”")) == [for_counted]
}

test "a canceled row's spelling doesn't raise the annual figure" {
  canceled = each("", "2026-10-05,x,NO ROUTE,Canceled")
  reading = Reading.of(Tables {
    operated: """
      date,trip,route,status
      {canceled}
      2026-10-05,a,No route
      2026-10-05,b,
      2026-10-05,c,7
      """,
    counted: "date,trip,ons\n2026-10-05,a,10\n2026-10-05,c,90",
  })

  method = Method { levels: [:route], minimum: 1 }
  expect Study(reading.trips).estimate(method, Calendar {}).annual() == 27_500
}

// For each trip that ran, the first one that it can't be told from by any nesting.
fn first_alike(rows: [(Pick, Bool)], heading: Str) -> List<Int?> {
  names: List<Text> = ["", "No {heading}", "NO {heading}", "Other"]
  var operated = "date,trip,status,{heading},line"
  for at, (name, is_canceled) in rows {
    operated.add("\n2026-10-05,{at},{if is_canceled { "Canceled" } else { "" }},{names[name]},7")
  }

  trips = Reading.of(Tables { operated, counted: "date,trip,ons" }).trips
  slots = trips.filter(trip => trip.is_operated()).map(trip => trip.slot)
  slots.map(it => slots.find(it))
}

test "canceled rows have no say in which trips share a group" (rows: List<(Pick, Bool)>) {
  heading = each("service type", "route", "period")
  ran = rows.filter(((_, is_canceled)) => not is_canceled)
  expect first_alike(ran, heading).size == ran.size
  expect first_alike(rows, heading) == first_alike(ran, heading)
}

fn annual_by_route(reading: Reading) -> Int {
  Study(reading.trips).estimate(Method { levels: [:route], minimum: 1 }, Calendar {}).annual()
}

fn rivalry(side: Side, headings: Str, thing: Str) -> Text {
  "{side.name} 1: {headings} could each be the {thing}. Rename or remove all but one."
}

fn owls(date_heading: Str) -> Tables {
  Tables {
    operated: """
      {date_heading},service date,trip,route
      2026-10-06,2026-10-05,owl,7
      2026-10-07,2026-10-06,owl,8
      """,
    counted: "service date,trip,boardings\n2026-10-05,owl,10\n2026-10-06,owl,50",
  }
}

test "two date columns are refused in either table, until one is renamed" {
  expect said(Reading.of(owls("date")).mistakes)
    == [rivalry(:operated, "“date” and “service date”", "date")]

  mended = Reading.of(owls("clock date"))
  expect counts_by_route(mended) == [("7", 10), ("8", 50)] and annual_by_route(mended) == 7500

  counted = "date,service date,trip,boardings\n2026-10-06,2026-10-05,owl,10"
  expect said(Reading.of(Tables { ..owls("clock date"), counted }).mistakes)
    == [rivalry(:counted, "“date” and “service date”", "date")]
}

fn read_counts_under(first: Str, second: Str) -> Reading {
  Reading.of(Tables {
    operated: "date,trip,route\n2026-10-05,1,7\n2026-10-05,2,7",
    counted: "date,trip,{first},{second}\n2026-10-05,1,25,10\n2026-10-05,2,75,30",
  })
}

test "two columns of counts are refused, unless just one is headed “boardings”" {
  for (first, second) in [
    ("% boardings", "boardings"), ("boardings", "% boardings"), ("count", "passengers"),
  ] {
    expect said(read_counts_under(first, second).mistakes)
      == [rivalry(:counted, "“{first}” and “{second}”", "boardings")]
  }

  expect annual_by_route(read_counts_under("share", "boardings")) == 10_000
}

test "trips are refused with each set of rival headings, if the dialog asks for none of them" {
  reading = Reading.of(Tables {
    operated: """
      date,trip,day,route_id,service day,route_name,Ligne
      2026-10-12,1,Monday,29,Holiday,Dufferin,D
      """,
    counted: "date,trip,boardings",
  })

  expect said(reading.mistakes) == [
    rivalry(:operated, "“route_id”, “route_name” and “Ligne”", "route")
      + " “day” and “service day” could each be the day type. Rename or remove all but one.",
  ]
}

test "the heading that the dialog asks for is read, and its rivals are noted" {
  reading = Reading.of(Tables {
    operated: """
      date,trip,route,route name,day,day type
      2026-10-12,1,29,Dufferin,Monday,Holiday
      2026-10-13,1,329,Dufferin,Tuesday,Weekday
      """,
    counted: """
      date,trip,boardings,count,route,line
      2026-10-12,1,10,1,29,x
      2026-10-13,1,50,1,329,y
      """,
  })

  expect counts_by_route(reading) == [("29", 10), ("329", 50)]
  expect annual_by_route(reading) == 13_130
  expect said(reading.notes) == [
    "operated 1: Nothing is read from “route name”, “day”.",
    "counted 1: Nothing is read from “count”, “route”, “line”.",
  ]
}

test "a blank count isn't compared with its trip's other rows, nor a count's route and status" {
  reading = Reading.of(Tables {
    operated: "date,trip,route\n2026-10-05,1,7",
    counted: "date,trip,boardings,route,status\n2026-10-05,1,,7,\n2026-10-05,1,10,8,Canceled",
  })

  expect counts_by_route(reading) == [("7", 10)]
  expect said(reading.notes) == [
    "counted 1: Nothing is read from “route”, “status”.",
    "counted 2: Trip 1 on 2026-10-05 has a blank count, which isn't taken as zero.",
  ]
}
