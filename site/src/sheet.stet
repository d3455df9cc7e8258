// Splits a pasted table into rows, and finds its columns under the names that agencies use.
import csv
import text_search
import unicode
import ./spelling { simplify }
import ./values { read_date }

// `label` is the heading that the dialog asks for, though it asks for no canceled flag. `names` are
// written as `simplify` leaves them, and the last few are French.
pub table Column | label: Str      | names: Str {
  date           | "date"          | "date servicedate tripdate operatingdate"
  trip           | "trip"          | "trip tripid tripnumber tripno id voyage"
  route          | "route"         | "route routename routeshortname routeid line ligne circuit"
  service        | "service type"  | "servicetype service routetype type typedeservice"
  day            | "day type"      | "daytype day serviceday typedejour jour"
  period         | "period"        | "period timeperiod timeofday periode"
  start          | "start time"    | "start starttime departure departuretime time heure depart"
  status         | "status"        | "status tripstatus statut etat"
  canceled       | "canceled flag" | "canceled cancelled iscanceled iscancelled annule"
  boardings      | "boardings"     | "boardings ons count passengers riders montants embarquements"
}

// Something to tell the analyst about one line of a table.
pub data Remark { line: Int, text: Text }

pub data Row { line: Int, cells: List<Text> }

pub fn Row.remark(self, text: Str) -> Remark { Remark { line: @line, text } }

// Even a column that isn't read, such as a direction, may be what tells two trips apart.
pub fn Row.repeats(self, other: Row) -> Bool {
  for at in 0..max(@cells.size, other.cells.size) {
    if text_search.fold(@cell(at)) != text_search.fold(other.cell(at)) { return false }
  }

  true
}

fn Row.cell(self, position: Int) -> Text { @cells.get(position) else "" }

pub type Sheet { pub readonly header: Row, positions: List<Int?>, pub readonly rows: List<Row> }

pub fn Sheet.read(text: Str) -> Sheet fails Remark {
  var rows = split(text) catch csv.ParseError(e) {
    fail Remark { line: e.line, text: "This isn't a table: {e.kind.message()}." }
  }

  if rows.is_empty() {
    fail Remark { line: 1, text: "Paste a table, with its row of headings." }
  }

  header = rows.remove(0)

  // An extra cell usually means a comma inside a value, which shifts all that follows it.
  if rows.first_where(row => is_wider(row, header.cells.size)) is some(row) {
    fail Remark { line: row.line, text: "This row has more cells than there are headings." }
  }

  positions = Column.all.map(column => find(column, header.cells))
  Sheet { header, positions, rows }
}

// A pasted table, or why it couldn't be split into rows.
pub type Opened = split(Sheet) | refused(Remark)

fn Opened.of(text: Str) -> Opened {
  sheet = Sheet.read(text) catch mistake { return :refused(mistake) }
  :split(sheet)
}

pub fn Opened.sheet(self) -> read Sheet {
  match self {
    :split(sheet) => sheet
    :refused(mistake) => fail mistake
  }
}

// Opens two tables that are to be matched by trip. If one has the heading that the other picked,
// both use it, so that a trip's id isn't matched to another trip's number.
pub fn open_pair(text: Str, other_text: Str) -> (Opened, Opened) {
  var first = Opened.of(text), second = Opened.of(other_text)
  if edit first is :split(sheet) and edit second is :split(other) {
    sheet.adopt_heading(:trip, other)
    other.adopt_heading(:trip, sheet)
  }

  (first, second)
}

fn Sheet.adopt_heading(edit self, column: Column, other: Sheet) {
  picked = other.positions[Int(column)] else return
  name = simplify(other.header.cell(picked))
  position = @header.cells.find_where(heading => simplify(heading) == name) else return
  @positions[Int(column)] = position
}

// Refuses a table that lacks a column that's needed, or leaves it to a guess which one to read.
pub fn Sheet.check_headings(self, columns: [Column], needed: [Column]) {
  var missing = List<Text>(), faults = List<Text>()
  for column in columns.filter(column => @positions[Int(column)] is none) {
    rivals = candidates(column, @header.cells).map(at => "“{@header.cells[at]}”")
    if rivals.last() is some(last) {
      listed = "{rivals[..rivals.size - 1].join(", ")} and {last}"
      faults.push("{listed} could each be the {column.label}. Rename or remove all but one.")
    } else if needed.has(column) {
      missing.push(column.label)
    }
  }

  if not missing.is_empty() {
    faults.push("The headings need to include {missing.join(" and ")}.")
  }

  if not faults.is_empty() { fail @header.remark(faults.join(" ")) }
}

// Names the headings that aren't among these columns. One of them may be how the agency marks its
// canceled trips, so the analyst has to be told.
pub fn Sheet.note_unused(self, columns: [Column]) -> List<Remark> {
  var unused = List<Text>()
  for at, heading in @header.cells {
    if columns.any(column => @positions[Int(column)] == at) { continue }
    if not heading.is_empty() {
      unused.push("“{heading}”")
    } else if @rows.any(row => not row.cell(at).is_empty()) {
      unused.push("column {at + 1} (no heading)")
    }
  }

  if unused.is_empty() { return [] }
  [@header.remark("Nothing is read from {unused.join(", ")}.")]
}

// A cell is blank if its column is missing, or if the row ends before it.
pub fn Sheet.cell(self, row: Row, column: Column) -> Text {
  position = @positions[Int(column)] else return ""
  row.cell(position)
}

fn split(written: Str) -> List<Row> {
  // A text area does this to what's pasted in it, and a table has to read the same from anywhere.
  text = written.replace("\r\n", "\n").replace("\r", "\n")
  separator = csv.guess_separator(text)
  repaired = csv.repair(text, separator, csv.Leniency { quotes: :allow_bare })
  var reader = csv.reader(repaired, separator)
  var rows = List<Row>()
  while reader.next() {
    row = Row { line: reader.line, cells: reader.row.map(cell => as_seen(cell)) }
    if reader.row.any(cell => holds_a_row(cell, separator)) {
      fail row.remark("A quote in this row isn't closed until a later row.")
    }

    if row.cells.any(cell => not cell.is_empty()) { rows.push(row) }
  }

  rows
}

// Drops what can't be seen, and leaves one plain space between words.
fn as_seen(cell: Str) -> Text {
  // A year has millions of cells, and nearly all are this plain.
  if cell.bytes.all(byte => byte is ' '..='~') and not cell.contains("  ") { return cell.trim() }

  visible = unicode.split_where(cell, unicode.is_default_ignorable).join("")
  unicode.words(visible).join(" ")
}

// All that lies between two stray quotes is read as one cell. Every row has a date, which tells
// that from a remark of several lines.
fn holds_a_row(cell: Str, separator: csv.Separator) -> Bool {
  if not cell.has('\n') { return false }
  pieces = unicode.split_where(cell, char => char == '\n' or char == Char(separator))
  pieces.any(piece => read_date(as_seen(piece)) is not none)
}

fn is_wider(row: Row, width: Size) -> Bool {
  row.cells.size > width and row.cells[width..].any(cell => not cell.is_empty())
}

// The position to read a column from. There's none if choosing among several would be a guess.
fn find(column: Column, headings: [Text]) -> Int? {
  found = candidates(column, headings)
  if found.size == 1 { return found[0] }
  match column {
    // The name that's listed first wins, unless `open_pair` finds a better.
    :trip => found.min_by(at => column.rank(headings[at]) else panic("it's a candidate"))

    // Where there's a service date too, the plain "date" may be the clock's.
    :date => none
    else => {
      asked = found.filter(at => simplify(headings[at]) == simplify(column.label))
      if asked.size == 1 { asked[0] } else { none }
    }
  }
}

fn candidates(column: Column, headings: [Text]) -> List<Int> {
  var found = List<Int>()
  for at, heading in headings {
    if column.rank(heading) is not none { found.push(at) }
  }

  found
}

// Where a heading comes among a column's names.
fn Column.rank(self, heading: Str) -> Int? {
  simple = simplify(heading)
  try @names.words().list().find_where(name => name == simple)
}
