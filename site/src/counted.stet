// Reads the table of trips counted, and checks it against the trips operated.
import ./matching { Run }
import ./operated { read_id }
import ./sheet { Column, Opened, Remark, Row, Sheet }
import ./trips { Boardings, TripId }
import ./values

const columns: List<Column> = [:date, :trip, :boardings]

// A mistake stops the table from being used, and a note only says what was done with a row.
pub type Counted {
  pub readonly counts: Map<TripId, Boardings> = Map(),
  pub readonly mistakes: List<Remark> = [],
  pub readonly notes: List<Remark> = [],
  rows: Map<TripId, Row> = Map(),
}

pub fn Counted.read(opened: Opened, runs: Map<TripId, Run>) -> Counted {
  sheet = usable_sheet(opened) catch mistake { return Counted { mistakes: [mistake] } }
  var counted = Counted { notes: sheet.note_unused(columns) }
  for row in sheet.rows {
    counted.add(sheet, row, runs) catch mistake { counted.mistakes.push(mistake) }
  }

  counted
}

fn usable_sheet(opened: Opened) -> read Sheet {
  sheet = opened.sheet()
  sheet.check_headings(columns, columns)
  sheet
}

fn Counted.add(edit self, sheet: Sheet, row: Row, runs: Map<TripId, Run>) {
  (id, written) = (read_id(sheet, row), sheet.cell(row, :boardings))
  if written.is_empty() {
    return @note(row, id, "has a blank count, which isn't taken as zero")
  }

  boardings = values.read_boardings(written)
    else fail row.remark("“{written}” isn't a whole number from 0 to 99,999.")

  if @counts.get(id) is some(earlier) {
    if earlier != boardings {
      fail row.remark("{id.describe()} has {boardings} boardings here, but {earlier} above.")
    }

    if row.repeats(@rows[id]) { return @note(row, id, "is repeated, and is used once") }
    fail row.remark("{id.describe()} is counted above with other details.")
  }

  @counts[id] = boardings
  @rows[id] = row
  match runs.get(id) {
    none =>
      @note(row, id, "isn't among the trips operated, so its count of {boardings} is left out")
    some(run) if run.is_canceled =>
      @note(row, id, "was canceled, so its count of {boardings} is left out")
    some(_) => {}
  }
}

fn Counted.note(edit self, row: Row, id: TripId, what: Str) {
  @notes.push(row.remark("{id.describe()} {what}."))
}
