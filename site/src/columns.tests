import ./reading { Reading, Side, Tables }
import ./reading_helpers { annual_by_route, counts_by_route, said, schedule }

// Columns that are missing, or aren't read.

test "tables that were pasted the wrong way round are refused" {
  expect said(Reading.of(Tables { operated: "date,trip,ons", counted: schedule }).mistakes) == [
    "operated 1: The headings need to include route.",
    "counted 1: The headings need to include boardings.",
  ]
}

test "columns that aren't understood are named" {
  reading = Reading.of(Tables {
    operated: "date,trip,route,Scrubbed,Bus,\n2026-10-09,a,7,yes,12",
    counted: "date,trip,ons,offs",
  })

  expect said(reading.notes) == [
    "operated 1: Nothing is read from “Scrubbed”, “Bus”.",
    "counted 1: Nothing is read from “offs”.",
  ]
}

test "a column with no heading is noted, if there's anything in it" {
  reading = Reading.of(Tables {
    operated: "date,trip,route,\n2026-10-09,a,7,\n2026-10-09,b,7,Canceled",
    counted: "date,trip,ons,\n2026-10-09,a,31,",
  })

  expect said(reading.notes) == ["operated 1: Nothing is read from column 4 (no heading)."]
}

test "whatever is in a cell is read, or is noted or refused at the headings' line" {
  heading = each("", " ", "?", "Bus", "route", "Line", "trip")
  (is_first, blank_lines) = (each(false, true), each(0, 2))
  rows = if is_first { "{heading},route\nx,7" } else { "route,{heading}\n7,x" }
  sheet = Sheet.read("\n".repeat(blank_lines) + rows)
  wanted: List<Column> = [:route, :trip]
  columns = Columns.choose(sheet.header, [], [], optional: wanted) catch refusal {
    expect heading == "route" and refusal.line == blank_lines + 1
    return
  }

  is_all_read = wanted.map(column => columns.cell(sheet.rows[0], column)) == ["7", "x"]
  expected: List<Int> = if is_all_read { [] } else { [blank_lines + 1] }
  expect columns.note_unused(sheet).map(note => note.line) == expected
}

// Rival columns.

fn rivalry(side: Side, headings: Str, thing: Str) -> Text {
  "{side.name} 1: {headings} could each be the {thing}. Rename or remove all but one."
}

fn owls(date_heading: Str) -> Tables {
  Tables {
    operated: """
      {date_heading},service date,trip,route
      2026-10-06,2026-10-05,owl,7
      2026-10-07,2026-10-06,owl,8
      """,
    counted: "service date,trip,boardings\n2026-10-05,owl,10\n2026-10-06,owl,50",
  }
}

test "two date columns are refused in either table, until one is renamed" {
  expect said(Reading.of(owls("date")).mistakes)
    == [rivalry(:operated, "“date” and “service date”", "date")]

  mended = Reading.of(owls("clock date"))
  expect counts_by_route(mended) == [("7", 10), ("8", 50)] and annual_by_route(mended) == 7500

  counted = "date,service date,trip,boardings\n2026-10-06,2026-10-05,owl,10"
  expect said(Reading.of(Tables { ..owls("clock date"), counted }).mistakes)
    == [rivalry(:counted, "“date” and “service date”", "date")]
}

fn read_counts_under(first: Str, second: Str) -> Reading {
  Reading.of(Tables {
    operated: "date,trip,route\n2026-10-05,1,7\n2026-10-05,2,7",
    counted: "date,trip,{first},{second}\n2026-10-05,1,25,10\n2026-10-05,2,75,30",
  })
}

test "two columns of counts are refused, unless just one is headed “boardings”" {
  for (first, second) in [
    ("% boardings", "boardings"), ("boardings", "% boardings"), ("count", "passengers"),
  ] {
    expect said(read_counts_under(first, second).mistakes)
      == [rivalry(:counted, "“{first}” and “{second}”", "boardings")]
  }

  expect annual_by_route(read_counts_under("share", "boardings")) == 10_000
}

test "neither a route's name nor its id is preferred to the other" {
  header = Sheet.read("route_id,route_name\n881,Harbour").header
  expect Columns.choose(header, [], [], optional: [:route]) fails Remark { line: 1, .. }
}

test "trips are refused with each set of rival headings, if the dialog asks for none of them" {
  reading = Reading.of(Tables {
    operated: """
      date,trip,day,route_id,service day,route_name,Ligne
      2026-10-12,1,Monday,29,Holiday,Dufferin,D
      """,
    counted: "date,trip,boardings",
  })

  expect said(reading.mistakes) == [
    rivalry(:operated, "“route_id”, “route_name” and “Ligne”", "route")
      + " “day” and “service day” could each be the day type. Rename or remove all but one.",
  ]
}

test "the heading that the dialog asks for is read, and its rivals are noted" {
  reading = Reading.of(Tables {
    operated: """
      date,trip,route,route name,day,day type
      2026-10-12,1,29,Dufferin,Monday,Holiday
      2026-10-13,1,329,Dufferin,Tuesday,Weekday
      """,
    counted: """
      date,trip,boardings,count,route,line
      2026-10-12,1,10,1,29,x
      2026-10-13,1,50,1,329,y
      """,
  })

  expect counts_by_route(reading) == [("29", 10), ("329", 50)]
  expect annual_by_route(reading) == 13_130
  expect said(reading.notes) == [
    "operated 1: Nothing is read from “route name”, “day”.",
    "counted 1: Nothing is read from “count”, “route”, “line”.",
  ]
}

// The trip's column, which both tables have a say in.

test "a count that has only a trip's number goes to the trip with that number" {
  reading = Reading.of(Tables {
    operated: "date,trip id,trip number,route\n2026-10-05,1,2,7\n2026-10-05,2,1,8",
    counted: "date,trip number,boardings\n2026-10-05,1,50",
  })

  expect counts_by_route(reading) == [("8", 50)]
  expect said(reading.notes) == ["operated 1: Nothing is read from “trip id”."]
}

test "trips that have only numbers get the counts with those numbers" {
  reading = Reading.of(Tables {
    operated: "date,trip number,route\n2026-10-05,2,7\n2026-10-05,1,8",
    counted: "date,trip id,trip number,boardings\n2026-10-05,2,1,50",
  })

  expect counts_by_route(reading) == [("8", 50)]
  expect said(reading.notes) == ["counted 1: Nothing is read from “trip id”."]
}

test "a heading that neither table picks isn't used, though both have it" {
  reading = Reading.of(Tables {
    operated: "id,date,trip id,route\n1,2026-10-05,x,7\n2,2026-10-05,y,8",
    counted: "id,date,trip,boardings\n1,2026-10-05,y,50",
  })

  expect counts_by_route(reading) == [("8", 50)]
}

test "two trips with one number are refused, if the counts have only numbers" {
  reading = Reading.of(Tables {
    operated: "date,trip id,trip number,route\n2026-10-05,x,1,7\n2026-10-05,y,1,8",
    counted: "date,trip number,boardings\n2026-10-05,1,50",
  })

  expect said(reading.mistakes)
    == ["operated 3: Trip 1 on 2026-10-05 is listed above with other details."]
}

// Each heading that can name a trip, as each table spells it. A table picks the first that it has.
table Naming | operated: Str | counted: Str {
  trip       | "Trip"        | "trip"
  trip_id    | "Trip ID"     | "trip_id"
  number     | "Trip number" | "TRIP NUMBER"
  short      | "Trip no."    | "TripNo"
  id         | "ID"          | "id"
  voyage     | "Voyage"      | "voyage"
}

// Six trips have the same six names under each heading, but no trip has the same one under two.
fn Naming.of_trip(self, trip: Int) -> Text { "{(trip + Int(self)) % 6}" }

test "a count stays with its own trip, if either table has the heading that the other picks" (
  shared: Naming,
  others: (List<Naming>, List<Naming>),
) {
  in_operated = Set.of(others.0.first_items(3) + [shared]).into_list()
  in_counted = Set.of([shared] + others.1.first_items(3)).into_list()
  var tables = Tables {
    operated: "date,route,{in_operated.map(it => "{it.operated}").join(",")}",
    counted: "{in_counted.map(it => "{it.counted}").join(",")},date,ons",
  }

  for trip in 0..6 {
    tables.operated.add("\n2026-10-05,7,{in_operated.map(it => it.of_trip(trip)).join(",")}")
    tables.counted.add("\n{in_counted.map(it => it.of_trip(trip)).join(",")},2026-10-05,{trip}")
  }

  picks = [in_operated, in_counted].filter_map(headings => headings.min_by(it => Int(it)))
  common = picks.first_where(it => in_operated.has(it) and in_counted.has(it))
  (for_operated, for_counted) = (common else picks[0], common else picks[1])
  reading = Reading.of(tables)
  boardings = reading.trips.map(trip => trip.boardings())
  if common is not none { expect boardings == [0, 1, 2, 3, 4, 5] }

  // Failing that, each table keeps its own pick. Either way, all its other headings are noted.
  for trip in 0..6 {
    expect for_counted.of_trip(boardings[trip]) == for_operated.of_trip(trip)
  }

  notes = said(reading.notes).join(" ")
  expect in_operated.filter(it => not notes.contains("“{it.operated}”")) == [for_operated]
  expect in_counted.filter(it => not notes.contains("“{it.counted}”")) == [for_counted]
}

// The rest of this file tries tables that have any mix of headings, in any order.

type Thing = date | route | service | day | period | start | status | flag | boardings

// `is_asked` says whether the dialog asks for it, once case, accents and punctuation are ignored.
table Heading  | text: Str      | thing: Thing | is_asked: Bool {
  date         | "Date"         | :date        | true
  service_date | "service date" | :date        | false
  trip_date    | "trip_date"    | :date        | false
  route        | "ROUTE"        | :route       | true
  route_number | "Route #"      | :route       | true
  route_name   | "route_name"   | :route       | false
  route_id     | "route_id"     | :route       | false
  service_type | "Service-type" | :service     | true
  service      | "service"      | :service     | false
  route_type   | "route type"   | :service     | false
  day_type     | "Day type"     | :day         | true
  day          | "day"          | :day         | false
  service_day  | "service day"  | :day         | false
  period       | "Périod"       | :period      | true
  time_of_day  | "time of day"  | :period      | false
  periode      | "Période"      | :period      | false
  start_time   | "start_time"   | :start       | true
  start        | "start"        | :start       | false
  departure    | "departure"    | :start       | false
  status       | "Status"       | :status      | true
  trip_status  | "trip status"  | :status      | false
  etat         | "État"         | :status      | false
  canceled     | "canceled"     | :flag        | false
  cancelled    | "is cancelled" | :flag        | false
  boardings    | "boardings"    | :boardings   | true
  percentage   | "% boardings"  | :boardings   | true
  count        | "count"        | :boardings   | false
  passengers   | "passengers"   | :boardings   | false
}

// Columns for one thing mostly differ in their cells, so that reading the wrong one shows.
data DrawnColumn { heading: Heading, version: Version, place: u8 }
type Version = Int where 0 <= it <= 2

fn DrawnColumn.cell(self) -> Text {
  match @heading.thing {
    :date => "2026-10-0{@version + 5}"
    :day => ["Weekday", "Saturday", "Holiday"][@version]
    :start => ["07:00", "12:00", "17:00"][@version]
    :status => ["", "Canceled", ""][@version]
    :flag => ["", "", "yes"][@version]
    :route | :service | :period | :boardings => "{@version + 1}"
  }
}

// The same text serves as both tables.
fn read_columns(columns: [DrawnColumn]) -> Reading {
  headings = columns.map(it => "{it.heading.text}").join(",")
  text = "trip,{headings}\na,{columns.map(it => it.cell()).join(",")}"
  Reading.of(Tables { operated: text, counted: text })
}

// A few columns, and any that a table can't do without.
fn completed(drawn: [DrawnColumn]) -> List<DrawnColumn> {
  var columns: List<DrawnColumn> = drawn.first_items(6)
  for heading in [Heading.service_date, Heading.route_id, Heading.count] {
    if columns.any(it => it.heading.thing == heading.thing) { continue }
    columns.push(DrawnColumn { heading, version: 0, place: 0 })
  }

  columns
}

fn is_read_from(side: Side, thing: Thing) -> Bool {
  thing == :date or (thing == :boardings) == (side == :counted)
}

test "a column with rivals is read only if the dialog asks for it alone, or they're all named" (
  drawn: List<DrawnColumn>,
) {
  columns = completed(drawn)
  reading = read_columns(columns)
  var chosen = List<DrawnColumn>(), disputed = List<DrawnColumn>()
  for thing, rivals in columns.group_by(it => it.heading.thing) {
    asked = rivals.filter(it => it.heading.is_asked)
    if rivals.size == 1 {
      chosen.extend(rivals)
    } else if asked.size == 1 and thing != :date {
      chosen.extend(asked)
    } else {
      disputed.extend(rivals)
    }
  }

  if disputed.is_empty() {
    expect reading.trips.size == 1 and reading.trips == read_columns(chosen).trips
  } else {
    expect reading.trips.is_empty()
  }

  for side in Side.all {
    said = reading.mistakes.filter(it => it.0 == side).map(it => it.1.text).join(" ")
    for column in columns {
      expect said.contains("“{column.heading.text}”")
        == (disputed.has(column) and is_read_from(side, column.heading.thing))
    }
  }
}

test "the order of the columns changes no trip" (drawn: List<DrawnColumn>) {
  columns = completed(drawn)
  trips = read_columns(columns).trips
  expect read_columns(columns.reversed()).trips == trips
  expect read_columns(columns.sorted_by(it => it.place)).trips == trips
}
