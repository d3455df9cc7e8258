// Decides which of a table's columns to read, by the headings that agencies use.
import ./sheet { Remark, Row, Sheet }
import ./spelling { simplify }

// `label` is what the page calls a column. `names` are the headings that it may have, as `simplify`
// leaves them, and the last few are French.
pub table Column | label: Str      | names: Str {
  date           | "date"          | "date servicedate tripdate operatingdate"
  trip           | "trip"          | "trip tripid tripnumber tripno id voyage"
  route          | "route"         | "route routename routeshortname routeid line ligne circuit"
  service        | "service type"  | "servicetype service routetype type typedeservice"
  day            | "day type"      | "daytype day serviceday typedejour jour"
  period         | "period"        | "period timeperiod timeofday periode"
  start          | "start time"    | "start starttime departure departuretime time heure depart"
  status         | "status"        | "status tripstatus statut etat"
  canceled       | "canceled flag" | "canceled cancelled iscanceled iscancelled annule"
  boardings      | "boardings"     | "boardings ons count passengers riders montants embarquements"
}

// Where a table has each of the columns that are read from it. None means that it lacks one.
pub type Columns { positions: List<Int?> }

// Refuses a table that lacks a column that's needed, or leaves it to a guess which one to read.
// `other_headings` are those of the table that this one is matched with.
pub fn Columns.choose(
  header: Row,
  other_headings: [Text],
  needed: [Column],
  optional: [Column] = [],
) -> Columns fails Remark {
  var positions = List<Int?>.filled(Column.all.size, none)
  var missing = List<Text>(), faults = List<Text>()
  for column in Column.all.filter(column => needed.has(column) or optional.has(column)) {
    match find(column, header.cells, other_headings) {
      :at(position) => positions[Int(column)] = position
      :missing => if needed.has(column) { missing.push(column.label) }
      :disputed(rivals) => faults.push(describe_dispute(column, rivals))
    }
  }

  if not missing.is_empty() {
    faults.push("The headings need to include {missing.join(" and ")}.")
  }

  if not faults.is_empty() { fail header.remark(faults.join(" ")) }
  Columns { positions }
}

// A cell is blank if its column is missing, or if the row ends before it.
pub fn Columns.cell(self, row: Row, column: Column) -> Text {
  position = @positions[Int(column)] else return ""
  row.cell(position)
}

// Names the headings that aren't read. One of them may be how the agency marks its canceled trips,
// so the analyst has to be told.
pub fn Columns.note_unused(self, sheet: Sheet) -> List<Remark> {
  var unused = List<Text>()
  for at, heading in sheet.header.cells {
    if @positions.has(at) { continue }
    if not heading.is_empty() {
      unused.push("“{heading}”")
    } else if sheet.rows.any(row => not row.cell(at).is_empty()) {
      unused.push("column {at + 1} (no heading)")
    }
  }

  if unused.is_empty() { return [] }
  [sheet.header.remark("Nothing is read from {unused.join(", ")}.")]
}

type Found = at(Int) | missing | disputed(rivals: List<Text>)

fn find(column: Column, headings: [Text], other_headings: [Text]) -> Found {
  if column == :trip { return find_trip(headings, other_headings) }

  var rivals = List<Int>()
  for at, heading in headings {
    if column.names.words().list().has(simplify(heading)) { rivals.push(at) }
  }

  if rivals.is_empty() { return :missing }
  if rivals.size == 1 { return :at(rivals[0]) }

  labeled = rivals.filter(at => simplify(headings[at]) == simplify(column.label))
  if label_beats_rivals(column) and labeled.size == 1 { return :at(labeled[0]) }
  :disputed(rivals.map(at => headings[at]))
}

// The dialog asks for most columns by their labels, so a heading like that is the one that's meant.
fn label_beats_rivals(column: Column) -> Bool {
  match column {
    :date => false      // Where there's a service date too, the plain "date" may be the clock's.
    :canceled => false  // The dialog doesn't ask for it.
    else => true
  }
}

// Each table picks a name for the trip. One that also has the other's pick uses that, so that a
// trip's id isn't matched to another trip's number.
fn find_trip(headings: [Text], other_headings: [Text]) -> Found {
  own = pick_for_trip(headings) else return :missing
  if pick_for_trip(other_headings) is some(theirs)
      and position_of(simplify(other_headings[theirs]), headings) is some(shared) {
    return :at(shared)
  }

  :at(own)
}

// The position of the first of the trip's names that a table has.
fn pick_for_trip(headings: [Text]) -> Int? {
  Column.trip.names.words().list().filter_map(name => position_of(name, headings)).first()
}

fn position_of(name: Str, headings: [Text]) -> Int? {
  try headings.find_where(heading => simplify(heading) == name)
}

fn describe_dispute(column: Column, rivals: [Text]) -> Text {
  quoted = rivals.map(heading => "“{heading}”")
  listed = "{quoted[..quoted.size - 1].join(", ")} and {quoted[quoted.size - 1]}"
  "{listed} could each be the {column.label}. Rename or remove all but one."
}
