// Reads the table of trips operated.
import text_search
import time
import ./columns { Column, Columns }
import ./matching { Run }
import ./sheet { Opened, Remark, Row, Sheet }
import ./trips { Day, Slot, TripId }
import ./values

const needed: List<Column> = [:date, :trip, :route]
const optional: List<Column> = [:service, :day, :period, :start, :status, :canceled]

const no_service = "No service type"
const no_route = "No route"
const no_period = "No period"

// A mistake stops the table from being used, and a note only says what was done with a row.
pub type Operated {
  pub readonly runs: Map<TripId, Run> = Map(),
  pub readonly mistakes: List<Remark> = [],
  pub readonly notes: List<Remark> = [],
  days: Map<time.Date, Day> = Map(),
  rows: Map<TripId, Row> = Map(),
}
  claim every id, run in @runs { run.id == id and @days.get(id.date) == run.slot.day }

pub fn Operated.read(opened: Opened, other_headings: [Text]) -> Operated {
  read_sheet(opened.sheet(), other_headings) catch mistake { Operated { mistakes: [mistake] } }
}

// This fails if no row can be read. Otherwise it gathers each row's mistake, and goes on.
fn read_sheet(sheet: Sheet, other_headings: [Text]) -> Operated {
  columns = Columns.choose(sheet.header, other_headings, needed, optional: optional)
  if sheet.rows.is_empty() {
    fail sheet.header.remark("There are headings, but no trips.")
  }

  var operated = Operated { notes: columns.note_unused(sheet) }, names = Names()
  for row in sheet.rows {
    operated.add(read_run(columns, row, edit names), row) catch mistake {
      operated.mistakes.push(mistake)
    }
  }

  operated
}

fn Operated.add(edit self, take run: Run, row: Row) {
  day: Day = @days.get_or_insert(run.id.date, run.slot.day)
  if day != run.slot.day {
    fail row.remark("{run.id.date} is {run.slot.day.label} here, but {day.label} above.")
  }

  match @rows.get(run.id) {
    none => {
      @rows[run.id] = row
      @runs[run.id] = run
    }
    some(earlier) if row.repeats(earlier) =>
      @notes.push(row.remark("{run.id.describe()} is repeated, and is used once."))
    some(_) => fail row.remark("{run.id.describe()} is listed above with other details.")
  }
}

fn read_run(columns: Columns, row: Row, edit names: Names) -> Run {
  id = read_id(columns, row)
  slot = Slot {
    service: names.spelling(columns.cell(row, :service), no_service),
    route: names.spelling(columns.cell(row, :route), no_route),
    day: read_day(columns, row, id.date),
    period: names.spelling(read_period(columns, row), no_period),
    month: id.date.year_month(),
  }

  Run { id, slot, is_canceled: is_canceled(columns, row) }
}

pub fn read_id(columns: Columns, row: Row) -> TripId {
  (written, name) = (columns.cell(row, :date), columns.cell(row, :trip))
  date = values.read_date(written) else fail row.remark("“{written}” isn't a date like 2026-10-31.")
  if name.is_empty() { fail row.remark("This row doesn't name its trip.") }
  TripId { date, name }
}

fn read_day(columns: Columns, row: Row, date: time.Date) -> Day {
  written = columns.cell(row, :day)
  if written.is_empty() { return values.usual_day(date) }
  values.read_day(written)
    else fail row.remark("“{written}” isn't Weekday, Saturday, Sunday or Holiday.")
}

fn read_period(columns: Columns, row: Row) -> Text {
  (named, start) = (columns.cell(row, :period), columns.cell(row, :start))
  if not named.is_empty() or start.is_empty() { return named }
  period =
    values.read_start(start) else fail row.remark("“{start}” isn't a 24-hour time like 17:05.")
  period.label
}

fn is_canceled(columns: Columns, row: Row) -> Bool {
  (status, flag) = (columns.cell(row, :status), columns.cell(row, :canceled))
  by_status =
    values.read_status(status) else fail row.remark("“{status}” isn't Operated or Canceled.")
  by_flag = values.read_yes_or_no(flag) else fail row.remark("“{flag}” isn't Yes or No.")
  if by_status != by_flag and not status.is_empty() and not flag.is_empty() {
    fail row.remark("The status is “{status}”, but canceled is “{flag}”.")
  }

  by_status or by_flag
}

// Keeps "Local" and "LOCAL" in one group, under the spelling that came first.
type Names { first_spellings: Map<Text, Text> }

// The names for blank cells come first, so that no row's spelling can split their groups.
fn Names.new() -> Names {
  blanks: List<Text> = [no_service, no_route, no_period]
  Names { first_spellings: Map.of(blanks, name => (text_search.fold(name), name)) }
}

// A trip with a blank cell still has to belong to a group.
fn Names.spelling(edit self, written: Str, if_blank: Str) -> Text {
  if written.is_empty() { return if_blank }
  @first_spellings.get_or_insert(text_search.fold(written), written)
}
