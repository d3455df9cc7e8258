// Tries tables that have any mix of headings, in any order.
import ./reading { Reading, Side, Tables }

type Thing = date | route | service | day | period | start | status | flag | boardings

// `is_asked` says whether the dialog asks for it, once case, accents and punctuation are ignored.
table Heading  | text: Str      | thing: Thing | is_asked: Bool {
  date         | "Date"         | :date        | true
  service_date | "service date" | :date        | false
  trip_date    | "trip_date"    | :date        | false
  route        | "ROUTE"        | :route       | true
  route_number | "Route #"      | :route       | true
  route_name   | "route_name"   | :route       | false
  route_id     | "route_id"     | :route       | false
  service_type | "Service-type" | :service     | true
  service      | "service"      | :service     | false
  route_type   | "route type"   | :service     | false
  day_type     | "Day type"     | :day         | true
  day          | "day"          | :day         | false
  service_day  | "service day"  | :day         | false
  period       | "Périod"       | :period      | true
  time_of_day  | "time of day"  | :period      | false
  periode      | "Période"      | :period      | false
  start_time   | "start_time"   | :start       | true
  start        | "start"        | :start       | false
  departure    | "departure"    | :start       | false
  status       | "Status"       | :status      | true
  trip_status  | "trip status"  | :status      | false
  etat         | "État"         | :status      | false
  canceled     | "canceled"     | :flag        | false
  cancelled    | "is cancelled" | :flag        | false
  boardings    | "boardings"    | :boardings   | true
  percentage   | "% boardings"  | :boardings   | true
  count        | "count"        | :boardings   | false
  passengers   | "passengers"   | :boardings   | false
}

// Columns for one thing mostly differ in their cells, so that reading the wrong one shows.
data DrawnColumn { heading: Heading, version: Version, place: u8 }
type Version = Int where 0 <= it <= 2

fn DrawnColumn.cell(self) -> Text {
  match @heading.thing {
    :date => "2026-10-0{@version + 5}"
    :day => ["Weekday", "Saturday", "Holiday"][@version]
    :start => ["07:00", "12:00", "17:00"][@version]
    :status => ["", "Canceled", ""][@version]
    :flag => ["", "", "yes"][@version]
    :route | :service | :period | :boardings => "{@version + 1}"
  }
}

// The same text serves as both tables.
fn read_columns(columns: [DrawnColumn]) -> Reading {
  headings = columns.map(it => "{it.heading.text}").join(",")
  text = "trip,{headings}\na,{columns.map(it => it.cell()).join(",")}"
  Reading.of(Tables { operated: text, counted: text })
}

// A few columns, and any that a table can't do without.
fn completed(drawn: [DrawnColumn]) -> List<DrawnColumn> {
  var columns: List<DrawnColumn> = drawn.first_items(6)
  for heading in [Heading.service_date, Heading.route_id, Heading.count] {
    if columns.any(it => it.heading.thing == heading.thing) { continue }
    columns.push(DrawnColumn { heading, version: 0, place: 0 })
  }

  columns
}

fn is_read_from(side: Side, thing: Thing) -> Bool {
  thing == :date or (thing == :boardings) == (side == :counted)
}

test "a column with rivals is read only if the dialog asks for it alone, or they're all named" (
  drawn: List<DrawnColumn>,
) {
  columns = completed(drawn)
  reading = read_columns(columns)
  var chosen = List<DrawnColumn>(), disputed = List<DrawnColumn>()
  for thing, rivals in columns.group_by(it => it.heading.thing) {
    asked = rivals.filter(it => it.heading.is_asked)
    if rivals.size == 1 {
      chosen.extend(rivals)
    } else if asked.size == 1 and thing != :date {
      chosen.extend(asked)
    } else {
      disputed.extend(rivals)
    }
  }

  if disputed.is_empty() {
    expect reading.trips.size == 1 and reading.trips == read_columns(chosen).trips
  } else {
    expect reading.trips.is_empty()
  }

  for side in Side.all {
    said = reading.mistakes.filter(it => it.0 == side).map(it => it.1.text).join(" ")
    for column in columns {
      expect said.contains("“{column.heading.text}”")
        == (disputed.has(column) and is_read_from(side, column.heading.thing))
    }
  }
}

test "the order of the columns changes no trip" (drawn: List<DrawnColumn>) {
  columns = completed(drawn)
  trips = read_columns(columns).trips
  expect read_columns(columns.reversed()).trips == trips
  expect read_columns(columns.sorted_by(it => it.place)).trips == trips
}

test "neither a route's name nor its id is preferred to the other" {
  header = Sheet.read("route_id,route_name\n881,Harbour").header
  expect Columns.choose(header, [], [], optional: [:route]) fails Remark { line: 1, .. }
}

test "whatever is in a cell is read, or is noted or refused at the headings' line" {
  heading = each("", " ", "?", "Bus", "route", "Line", "trip")
  (is_first, blank_lines) = (each(false, true), each(0, 2))
  rows = if is_first { "{heading},route\nx,7" } else { "route,{heading}\n7,x" }
  sheet = Sheet.read("\n".repeat(blank_lines) + rows)
  wanted: List<Column> = [:route, :trip]
  columns = Columns.choose(sheet.header, [], [], optional: wanted) catch refusal {
    expect heading == "route" and refusal.line == blank_lines + 1
    return
  }

  is_all_read = wanted.map(column => columns.cell(sheet.rows[0], column)) == ["7", "x"]
  expected: List<Int> = if is_all_read { [] } else { [blank_lines + 1] }
  expect columns.note_unused(sheet).map(note => note.line) == expected
}
