// Reads the table of trips counted, and checks it against the trips operated.
import ./columns { Column, Columns }
import ./matching { Run }
import ./operated { read_id }
import ./sheet { Opened, Remark, Row, Sheet }
import ./trips { Boardings, TripId }
import ./values

const needed: List<Column> = [:date, :trip, :boardings]

// A mistake stops the table from being used, and a note only says what was done with a row.
pub type Counted {
  pub readonly counts: Map<TripId, Boardings> = Map(),
  pub readonly mistakes: List<Remark> = [],
  pub readonly notes: List<Remark> = [],
  rows: Map<TripId, Row> = Map(),
}

pub fn Counted.read(opened: Opened, other_headings: [Text], runs: Map<TripId, Run>) -> Counted {
  read_sheet(opened.sheet(), other_headings, runs) catch mistake { Counted { mistakes: [mistake] } }
}

// This fails if no row can be read. Otherwise it gathers each row's mistake, and goes on.
fn read_sheet(sheet: Sheet, other_headings: [Text], runs: Map<TripId, Run>) -> Counted {
  columns = Columns.choose(sheet.header, other_headings, needed)
  var counted = Counted { notes: columns.note_unused(sheet) }
  for row in sheet.rows {
    counted.add(columns, row, runs) catch mistake { counted.mistakes.push(mistake) }
  }

  counted
}

fn Counted.add(edit self, columns: Columns, row: Row, runs: Map<TripId, Run>) {
  (id, written) = (read_id(columns, row), columns.cell(row, :boardings))
  if written.is_empty() {
    return @note(row, id, "has a blank count, which isn't taken as zero")
  }

  boardings = values.read_boardings(written)
    else fail row.remark("“{written}” isn't a whole number from 0 to 99,999.")

  if @counts.get(id) is some(earlier) {
    if earlier != boardings {
      fail row.remark("{id.describe()} has {boardings} boardings here, but {earlier} above.")
    }

    if row.repeats(@rows[id]) { return @note(row, id, "is repeated, and is used once") }
    fail row.remark("{id.describe()} is counted above with other details.")
  }

  @counts[id] = boardings
  @rows[id] = row
  match runs.get(id) {
    none =>
      @note(row, id, "isn't among the trips operated, so its count of {boardings} is left out")
    some(run) if run.is_canceled =>
      @note(row, id, "was canceled, so its count of {boardings} is left out")
    some(_) => {}
  }
}

fn Counted.note(edit self, row: Row, id: TripId, what: Str) {
  @notes.push(row.remark("{id.describe()} {what}."))
}
