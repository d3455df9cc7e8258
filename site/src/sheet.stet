// Splits a pasted table into rows. What its headings mean is decided in columns.stet.
import csv
import text_search
import unicode
import ./values { read_date }

// Something to tell the analyst about one line of a table.
pub data Remark { line: Int, text: Text }

pub data Row { line: Int, cells: List<Text> }

pub fn Row.remark(self, text: Str) -> Remark { Remark { line: @line, text } }

// Even a column that isn't read, such as a direction, may be what tells two trips apart.
pub fn Row.repeats(self, other: Row) -> Bool {
  for at in 0..max(@cells.size, other.cells.size) {
    if text_search.fold(@cell(at)) != text_search.fold(other.cell(at)) { return false }
  }

  true
}

pub fn Row.cell(self, position: Int) -> Text { @cells.get(position) else "" }

pub type Sheet { pub readonly header: Row, pub readonly rows: List<Row> }

pub fn Sheet.read(text: Str) -> Sheet fails Remark {
  var rows = split(text) catch csv.ParseError(e) {
    fail Remark { line: e.line, text: "This isn't a table: {e.kind.message()}." }
  }

  if rows.is_empty() {
    fail Remark { line: 1, text: "Paste a table, with its row of headings." }
  }

  header = rows.remove(0)

  // An extra cell usually means a comma inside a value, which shifts all that follows it.
  if rows.first_where(row => is_wider(row, header.cells.size)) is some(row) {
    fail Remark { line: row.line, text: "This row has more cells than there are headings." }
  }

  Sheet { header, rows }
}

// A pasted table, or why it couldn't be split into rows.
pub type Opened = split(Sheet) | refused(Remark)

pub fn Opened.of(text: Str) -> Opened {
  sheet = Sheet.read(text) catch mistake { return :refused(mistake) }
  :split(sheet)
}

pub fn Opened.sheet(self) -> read Sheet {
  match self {
    :split(sheet) => sheet
    :refused(mistake) => fail mistake
  }
}

pub fn Opened.headings(self) -> List<Text> {
  if self is :split(sheet) { sheet.header.cells } else { [] }
}

fn split(written: Str) -> List<Row> {
  // A text area does this to what's pasted in it, and a table has to read the same from anywhere.
  text = written.replace("\r\n", "\n").replace("\r", "\n")
  separator = csv.guess_separator(text)
  repaired = csv.repair(text, separator, csv.Leniency { quotes: :allow_bare })
  var reader = csv.reader(repaired, separator)
  var rows = List<Row>()
  while reader.next() {
    row = Row { line: reader.line, cells: reader.row.map(cell => as_seen(cell)) }
    if reader.row.any(cell => holds_a_row(cell, separator)) {
      fail row.remark("A quote in this row isn't closed until a later row.")
    }

    if row.cells.any(cell => not cell.is_empty()) { rows.push(row) }
  }

  rows
}

// Drops what can't be seen, and leaves one plain space between words.
fn as_seen(cell: Str) -> Text {
  // A year has millions of cells, and nearly all are this plain.
  if cell.bytes.all(byte => byte is ' '..='~') and not cell.contains("  ") { return cell.trim() }

  visible = unicode.split_where(cell, unicode.is_default_ignorable).join("")
  unicode.words(visible).join(" ")
}

// All that lies between two stray quotes is read as one cell. Every row has a date, which tells
// that from a remark of several lines.
fn holds_a_row(cell: Str, separator: csv.Separator) -> Bool {
  if not cell.has('\n') { return false }
  pieces = unicode.split_where(cell, char => char == '\n' or char == Char(separator))
  pieces.any(piece => read_date(as_seen(piece)) is not none)
}

fn is_wider(row: Row, width: Size) -> Bool {
  row.cells.size > width and row.cells[width..].any(cell => not cell.is_empty())
}
