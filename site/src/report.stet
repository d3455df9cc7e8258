// The Months tab's table of routes and months, which has the same rows under any nesting.
import ./census { Census, is_division }
import ./coverage { Coverage, dates_held }
import ./nesting { name_of }
import ./outline { in_order }
import ./portions { Portion, Portions, Ridership, is_reported, is_ridership_of, total_in }
import ./rounding { divide_rounded, is_rounded }
import ./route_year { route_share, route_years }
import ./scopes { Level, Scope }
import ./study { Study }
import ./trips { Day, Trip }
import ./year { Line }

pub table Measure | label: Str               | file_name: Str {
  boardings       | "Boardings"              | "boardings-by-month.csv"
  weekday         | "Average weekday"        | "average-weekday-by-month.csv"
  saturday        | "Average Saturday"       | "average-saturday-by-month.csv"
  sunday          | "Average Sunday/holiday" | "average-sunday-by-month.csv"
}

pub table averaged_day(measure: Measure) -> Day? {
  :boardings => none
  :weekday   => :weekday
  :saturday  => :saturday
  :sunday    => :sunday
}

// One month of the whole system.
pub data Month { key scope: Scope, dates: Int, ridership: Ridership }

// A figure is none where no such trip is listed.
pub data Row { scope: Scope, months: List<Int?>, total: Int?, annual: Int }

pub data Report { measure: Measure, months: List<Month>, system: Row, routes: List<Row> }

pub fn Report.of(study: Study, portions: Portions, lines: [Line], measure: Measure) -> Report {
  spec trips = study.census.trips
  claim result.measure == measure and is_report_of(result, trips, study.coverage, portions.all)
  claim result.system.annual == lines.sum(line => line.annual)
  claim every at, row in result.routes {
    row.annual == lines.sum(
      line => route_share(at, result.routes.map(it => it.scope), line, trips, portions.all)
    )
  }

  census = study.census
  (months, routes) = (divide_in_order(census, :month), divide_in_order(census, :route))
  annuals = route_years(routes, lines, census, portions)
  columns = months.map(scope => Month {
    scope,
    dates: study.coverage.dates_in(scope),
    ridership: portions.ridership(census, scope),
  })

  system = row_of(Scope {}, lines.sum(line => line.annual), months, study, portions, measure)
  rows = List.filled_by(
    routes.size,
    at => row_of(routes[at], annuals[at], months, study, portions, measure),
  )
  prove identical(columns.map(it => it.scope), months)
  prove identical(rows.map(it => it.scope), routes)
  Report { measure, months: columns, system, routes: rows }
}

fn divide_in_order(census: Census, level: Level) -> List<Scope> {
  claim is_division(result, [level], census.trips)

  in_order(census.divide([level]), level)
}

fn row_of(
  scope: Scope,
  annual: Int,
  months: [Scope],
  study: Study,
  portions: Portions,
  measure: Measure,
) -> Row {
  claim result.scope == scope and result.annual == annual
  claim is_row_of(
    result,
    months,
    averaged_day(measure),
    study.census.trips,
    study.coverage,
    portions.all,
  )

  whole = Scope { route: scope.route, day: averaged_day(measure) }
  Row {
    scope,
    months: months.map(it => figure(Scope { ..whole, month: it.month }, study, portions)),
    total: figure(whole, study, portions),
    annual,
  }
}

// A scope's boardings, or if it's of one kind of day, its average day.
fn figure(scope: Scope, study: Study, portions: Portions) -> Int? {
  proved require is_reported(scope)
  claim is_figure(result, scope, study.census.trips, study.coverage, portions.all)

  found = portions.ridership(study.census, scope)
  if found.tally.operated() + found.tally.canceled == 0 { return none }
  if scope.day is none {
    found.total()
  } else {
    divide_rounded(found.total(), study.coverage.dates_in(scope))
  }
}

pub fn Report.rows(self) -> List<Row> { [@system] + @routes }

pub fn Report.headings(self) -> List<Text> {
  months =
    @months.map(it => "{name_of(it.scope, [:month])} ({it.dates.with_noun("date", "dates")})")
  if @measure == :boardings { months + ["Total", "A year"] } else { months + ["Total"] }
}

// A row's figures as they're shown, and as they're downloaded. An average has no year.
pub fn Report.figures(self, row: Row) -> List<Int?> {
  figures = row.months + [row.total]
  if @measure == :boardings { figures + [some(row.annual)] } else { figures }
}

// The rest of this file is what those claims go by. reconciliation.stet shows that it all adds up.

// There's a column for each month and a row for each route, which have the figures of their trips.
pub spec fn is_report_of(
  report: Report,
  trips: [Trip],
  coverage: Coverage,
  portions: [Portion],
) -> Bool {
  (months, day) = (report.months.map(it => it.scope), averaged_day(report.measure))
  is_division(months, [:month], trips)
    and is_division(report.routes.map(it => it.scope), [:route], trips)
    and (every month in report.months {
      month.dates == dates_held(month.scope, coverage.dates)
        and is_ridership_of(month.ridership, month.scope, trips, portions)
    })
    and report.system.scope == Scope {}
    and is_row_of(report.system, months, day, trips, coverage, portions)
    and every row in report.routes { is_row_of(row, months, day, trips, coverage, portions) }
}

pub spec fn is_row_of(
  row: Row,
  months: [Scope],
  day: Day?,
  trips: [Trip],
  coverage: Coverage,
  portions: [Portion],
) -> Bool {
  is_figure(row.total, Scope { route: row.scope.route, day }, trips, coverage, portions)
    and row.months.size == months.size
    and every at, found in row.months {
      is_figure(
        found,
        Scope { route: row.scope.route, day, month: months[at].month },
        trips,
        coverage,
        portions,
      )
    }
}

// There's a dash just where no trip is listed. An average always has dates to be divided by.
pub spec fn is_figure(
  found: Int?,
  scope: Scope,
  trips: [Trip],
  coverage: Coverage,
  portions: [Portion],
) -> Bool {
  (total, dates) = (total_in(scope, trips, portions), dates_held(scope, coverage.dates))
  is_listed = any trip in trips { scope.holds(trip.slot) }
  match found {
    none => not is_listed
    some(shown) if scope.day is none => is_listed and shown == total
    some(shown) => is_listed and dates > 0 and is_rounded(shown, total, dates)
  }
}
