// The results as CSV files, for a spreadsheet.
import csv
import ./details { Detail }
import ./expansion { Group }
import ./nesting { name_of, short_name_of }
import ./outline { describe_basis, names_lender }
import ./priorities { Need }
import ./report { Report }
import ./scopes { Level }

// Only the bottom-level groups have rows, so a column's sum counts nothing twice.
pub fn groups_csv(groups: [Group], levels: [Level]) -> Text {
  var sheet = csv.Writer.for_people(',')
  figures: List<Text> = [
    "Trips operated",
    "Trips counted",
    "Trips canceled",
    "Counted boardings",
    "Estimated boardings",
    "Total boardings",
  ]
  sheet.write_row(headings(figures, levels))
  for group in groups {
    tally = group.tally
    trips: List<Int> = [tally.operated(), tally.counted, tally.canceled]
    sheet.write_row(row(group, trips + [tally.boardings, group.estimated, group.total()], levels))
  }

  finish(sheet)
}

pub fn needs_csv(needs: [Need], levels: [Level]) -> Text {
  var sheet = csv.Writer.for_people(',')
  figures: List<Text> = ["Rank", "Boardings borrowed", "Borrowed a year", "Extra counts needed"]
  sheet.write_row(headings(figures, levels))
  for at, need in needs {
    sheet.write_row(
      row(need.group, [at + 1, need.group.estimated, need.annual, need.counts], levels)
    )
  }

  finish(sheet)
}

pub fn report_csv(report: Report) -> Text {
  var sheet = csv.Writer.for_people(',')
  sheet.write_row(["Route"] + report.headings())
  for line in report.rows() {
    figures = report.figures(line).map(figure => figure.map(it => "{it}") else "")
    sheet.write_row([name_of(line.scope, [:route])] + figures)
  }

  finish(sheet)
}

pub fn details_csv(details: [Detail]) -> Text {
  var sheet = csv.Writer.for_people(',')
  levels: List<Level> = [:month, :route, :day]
  labels: List<Text> = [
    "Days",
    "Trips operated",
    "Trips counted",
    "Counted boardings",
    "Own average",
    "Borrowed",
    "Total boardings",
  ]
  sheet.write_row(levels.map(level => "{level.label}") + labels)
  for detail in details {
    (found, tally) = (detail.ridership, detail.ridership.tally)
    trips: List<Int> = [detail.days, tally.operated(), tally.counted]
    figures = trips + [tally.boardings, found.own, found.borrowed, found.total()]
    sheet.write_row(
      levels.map(level => short_name_of(detail.scope, [level])) + figures.map(it => "{it}")
    )
  }

  finish(sheet)
}

fn headings(figures: List<Text>, levels: [Level]) -> List<Text> {
  levels.map(level => "{level.label}") + figures + ["Estimate"]
}

fn row(group: Group, figures: [Int], levels: [Level]) -> List<Text> {
  claim result.last() is some(cell) and names_lender(cell, group, levels)

  levels.map(level => short_name_of(group.scope, [level]))
    + figures.map(figure => "{figure}")
    + [describe_basis(group, levels)]
}

// Excel needs a byte-order mark to read accents properly.
fn finish(take sheet: csv.Writer) -> Text { "\u{feff}{sheet.take_text()}" }
