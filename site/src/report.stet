// Ridership by route and month, which is the same table under any nesting.
import time
import ./census { Census }
import ./coverage { Coverage }
import ./expansion { Group, Method, is_expansion }
import ./nesting { name_of }
import ./outline { in_order }
import ./portions {
  Portion, Portions, Ridership, borrowed_in, is_reported, is_ridership_of, own_in,
}
import ./rounding { divide_rounded, is_rounded, share_at, share_by_weight }
import ./scopes { Level, Scope }
import ./study { Study }
import ./tallies { boardings_in }
import ./trips { Day, Trip }
import ./year { Line }

pub table Measure | label: Str               | file_name: Str {
  boardings       | "Boardings"              | "boardings-by-month.csv"
  weekday         | "Average weekday"        | "average-weekday-by-month.csv"
  saturday        | "Average Saturday"       | "average-saturday-by-month.csv"
  sunday          | "Average Sunday/holiday" | "average-sunday-by-month.csv"
}

pub table averaged_day(measure: Measure) -> Day? {
  :boardings => none
  :weekday   => :weekday
  :saturday  => :saturday
  :sunday    => :sunday
}

// One month of the whole system.
pub data Month { key scope: Scope, dates: Int, ridership: Ridership }

// A figure is none where no such trip is listed.
pub data Row { scope: Scope, months: List<Int?>, total: Int?, annual: Int }

pub data Report { measure: Measure, months: List<Month>, system: Row, routes: List<Row> }

pub fn Report.of(study: Study, portions: Portions, lines: [Line], measure: Measure) -> Report {
  spec trips = study.census.trips
  claim result.measure == measure and is_report_of(result, trips, study.coverage, portions.all)
  claim result.system.annual == lines.sum(line => line.annual)
  claim every at, row in result.routes {
    row.annual == lines.sum(
      line => annual_share(at, result.routes.map(it => it.scope), line, trips, portions.all)
    )
  }

  census = study.census
  (months, routes) = (divide_in_order(census, :month), divide_in_order(census, :route))
  annuals = annual_shares(routes, lines, census, portions)
  columns = months.map(scope => Month {
    scope,
    dates: dates_in(scope, study.coverage),
    ridership: portions.ridership(census, scope),
  })

  system = row_of(Scope {}, lines.sum(line => line.annual), months, study, portions, measure)
  rows = List.filled_by(
    routes.size,
    at => row_of(routes[at], annuals[at], months, study, portions, measure),
  )
  prove identical(columns.map(it => it.scope), months)
  prove identical(rows.map(it => it.scope), routes)
  Report { measure, months: columns, system, routes: rows }
}

fn divide_in_order(census: Census, level: Level) -> List<Scope> {
  claim is_division(result, [level], census.trips)

  in_order(census.divide([level]), level)
}

fn row_of(
  scope: Scope,
  annual: Int,
  months: [Scope],
  study: Study,
  portions: Portions,
  measure: Measure,
) -> Row {
  claim result.scope == scope and result.annual == annual
  claim is_row_of(
    result,
    months,
    averaged_day(measure),
    study.census.trips,
    study.coverage,
    portions.all,
  )

  whole = Scope { route: scope.route, day: averaged_day(measure) }
  Row {
    scope,
    months: months.map(it => figure(Scope { ..whole, month: it.month }, study, portions)),
    total: figure(whole, study, portions),
    annual,
  }
}

// A scope's boardings, or if it's of one kind of day, its average day.
fn figure(scope: Scope, study: Study, portions: Portions) -> Int? {
  proved require is_reported(scope)
  claim is_figure(result, scope, study.census.trips, study.coverage, portions.all)

  found = portions.ridership(study.census, scope)
  if found.tally.operated() + found.tally.canceled == 0 { return none }
  if scope.day is none {
    found.total()
  } else {
    divide_rounded(found.total(), dates_in(scope, study.coverage))
  }
}

// The whole system's dates in a scope's month and of its kind of day, whatever its route.
fn dates_in(scope: Scope, coverage: Coverage) -> Int {
  claim result == dates_held(scope, coverage.dates)

  coverage.dates.count(((date, day)) => {
    (scope.day is none or scope.day == day)
      and (scope.month is none or scope.month == date.year_month())
  })
}

// Each route's part of the annual figure.
fn annual_shares(routes: [Scope], lines: [Line], census: Census, portions: Portions) -> List<Int> {
  claim result.size == routes.size and every at, found in result {
    found == lines.sum(line => annual_share(at, routes, line, census.trips, portions.all))
  }

  by_line = lines.map(line => share_line(line, routes, census, portions))
  List.filled_by(routes.size, at => by_line.sum(shares => shares[at]))
}

fn share_line(line: Line, routes: [Scope], census: Census, portions: Portions) -> List<Int> {
  claim result.size == routes.size and every at, share in result {
    share == annual_share(at, routes, line, census.trips, portions.all)
  }

  weights =
    routes.map(it => portions.ridership(census, Scope { route: it.route, day: line.day }).total())
  prove identical(weights, weights_on(line.day, routes, census.trips, portions.all))
  share_by_weight(line.annual, weights)
}

pub fn Report.rows(self) -> List<Row> { [@system] + @routes }

pub fn Report.headings(self) -> List<Text> {
  months =
    @months.map(it => "{name_of(it.scope, [:month])} ({it.dates.with_noun("date", "dates")})")
  if @measure == :boardings { months + ["Total", "A year"] } else { months + ["Total"] }
}

// A row's figures as they're shown, and as they're downloaded. An average has no year.
pub fn Report.figures(self, row: Row) -> List<Int?> {
  figures = row.months + [row.total]
  if @measure == :boardings { figures + [some(row.annual)] } else { figures }
}

// One route's trips in one month, on one kind of day. `days` is what its average is divided by.
pub data Detail { scope: Scope, days: Int, ridership: Ridership }

pub fn details(study: Study, portions: Portions) -> List<Detail> {
  claim is_division(result.map(it => it.scope), [:month, :route, :day], study.census.trips)
  claim every detail in result {
    detail.days == dates_held(detail.scope, study.coverage.dates)
      and is_ridership_of(detail.ridership, detail.scope, study.census.trips, portions.all)
  }

  // Each sort keeps the order of the one before, where it ties.
  by_day = in_order(study.census.divide([:month, :route, :day]), :day)
  scopes = in_order(in_order(by_day, :route), :month)
  found = scopes.map(scope => Detail {
    scope,
    days: dates_in(scope, study.coverage),
    ridership: portions.ridership(study.census, scope),
  })

  prove identical(found.map(it => it.scope), scopes)
  found
}

// Whether the table tells apart months, or routes, that the estimates don't.
pub fn shares_averages(level: Level, census: Census, groups: [Group], levels: [Level]) -> Bool {
  not levels.has(level)
    and groups.any(group => group.source() is not none)
    and ran_in_several(level, census)
}

fn ran_in_several(level: Level, census: Census) -> Bool {
  claim if level == :month and not result { ran_in_one_month(Scope {}, census.trips) }

  served = census.divide([level]).filter(scope => census.tally(scope).operated() > 0)
  prove every trip in census.trips {
    if trip.is_operated() {
      any scope in served { scope.holds(trip.slot) }
    }
  }

  served.size > 1
}

// With Month in the nesting, the estimates of the groups whose lenders ran trips in several months.
// It's none if there's no such group, which isn't the same as borrowing 0.
pub fn borrowed_across_months(census: Census, groups: [Group], levels: [Level]) -> Int? {
  if not levels.has(:month) { return none }
  borrowers = groups.filter(group => borrows_across_months(group, census))
  if borrowers.is_empty() { none } else { borrowers.sum(group => group.estimated) }
}

// A lender ran trips in its borrower's month, so it's enough to ask whether it ran any others.
fn borrows_across_months(group: Group, census: Census) -> Bool {
  claim if not result and group.basis is :borrowed(lender) and group.scope.month is not none {
    lender.month is not none or ran_in_one_month(lender, census.trips)
  }

  :borrowed(lender) = group.basis else return false
  that_month = Scope { ..lender, month: group.scope.month }
  census.tally(lender).operated() > census.tally(that_month).operated()
}

spec fn ran_in_one_month(scope: Scope, trips: [Trip]) -> Bool {
  every trip in trips {
    every other in trips {
      if trip.is_operated()
          and other.is_operated()
          and scope.holds(trip.slot)
          and scope.holds(other.slot) {
        trip.slot.month == other.slot.month
      }
    }
  }
}

// Unless there's a warning, no trip is estimated from a count that was taken in another month.
pub proof fn months_share_no_average_unwarned(
  census: Census,
  groups: [Group],
  method: Method,
  group: Group,
  uncounted: Trip,
  counted: Trip,
) {
  require is_expansion(groups, census.trips, method) and groups.has(group)
  require census.trips.has(uncounted) and uncounted.outcome is :uncounted
  require census.trips.has(counted) and counted.outcome is :counted(_)
  require group.scope.holds(uncounted.slot)
  require group.source() is some(source) and source.holds(counted.slot)
  claim if shares_averages(:month, census, groups, method.levels) returns false
      and borrowed_across_months(census, groups, method.levels) returns none {
    counted.slot.month == uncounted.slot.month
  }
}

// The rest of this file is what those claims go by. reconciliation.stet shows that it all adds up.

// There's a column for each month and a row for each route, which have the figures of their trips.
pub spec fn is_report_of(
  report: Report,
  trips: [Trip],
  coverage: Coverage,
  portions: [Portion],
) -> Bool {
  (months, day) = (report.months.map(it => it.scope), averaged_day(report.measure))
  is_division(months, [:month], trips)
    and is_division(report.routes.map(it => it.scope), [:route], trips)
    and (every month in report.months {
      month.dates == dates_held(month.scope, coverage.dates)
        and is_ridership_of(month.ridership, month.scope, trips, portions)
    })
    and report.system.scope == Scope {}
    and is_row_of(report.system, months, day, trips, coverage, portions)
    and every row in report.routes { is_row_of(row, months, day, trips, coverage, portions) }
}

pub spec fn is_division(scopes: [Scope], levels: [Level], trips: [Trip]) -> Bool {
  (every scope in scopes { scope.is_divided_by(levels) })
    and every trip in trips { scopes.count(scope => scope.holds(trip.slot)) == 1 }
}

pub spec fn is_row_of(
  row: Row,
  months: [Scope],
  day: Day?,
  trips: [Trip],
  coverage: Coverage,
  portions: [Portion],
) -> Bool {
  is_figure(row.total, Scope { route: row.scope.route, day }, trips, coverage, portions)
    and row.months.size == months.size
    and every at, found in row.months {
      is_figure(
        found,
        Scope { route: row.scope.route, day, month: months[at].month },
        trips,
        coverage,
        portions,
      )
    }
}

// There's a dash just where no trip is listed. An average always has dates to be divided by.
pub spec fn is_figure(
  found: Int?,
  scope: Scope,
  trips: [Trip],
  coverage: Coverage,
  portions: [Portion],
) -> Bool {
  (total, dates) = (total_in(scope, trips, portions), dates_held(scope, coverage.dates))
  is_listed = any trip in trips { scope.holds(trip.slot) }
  match found {
    none => not is_listed
    some(shown) if scope.day is none => is_listed and shown == total
    some(shown) => is_listed and dates > 0 and is_rounded(shown, total, dates)
  }
}

pub spec fn total_in(scope: Scope, trips: [Trip], portions: [Portion]) -> Int {
  boardings_in(trips, scope) + own_in(portions, scope) + borrowed_in(portions, scope)
}

pub spec fn dates_held(scope: Scope, dates: [(time.Date, Day)]) -> Int {
  dates.count(
    it => (scope.day is none or scope.day == it.1)
      and (scope.month is none or scope.month == it.0.year_month())
  )
}

pub spec fn weights_on(day: Day, routes: [Scope], trips: [Trip], portions: [Portion]) -> [Int] {
  routes.map(it => total_in(Scope { route: it.route, day }, trips, portions))
}

// A route's share of a Year line goes by its boardings on that kind of day.
pub spec fn annual_share(
  at: Int,
  routes: [Scope],
  line: Line,
  trips: [Trip],
  portions: [Portion],
) -> Int {
  weights = weights_on(line.day, routes, trips, portions)
  if 0 <= at < routes.size { share_at(at, line.annual, weights) } else { 0 }
}
