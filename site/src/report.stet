// Ridership by route and month, which is the same table under any nesting.
import ./census { Census }
import ./expansion { Group }
import ./nesting { name_of }
import ./outline { in_order }
import ./portions { Portions, Ridership }
import ./scopes { Level, Scope }
import ./shares { running_total }
import ./study { Study }
import ./trips { Day }
import ./year { Coverage, Line, scale }

pub table Measure | label: Str               | file_name: Str {
  boardings       | "Boardings"              | "boardings-by-month.csv"
  weekday         | "Average weekday"        | "average-weekday-by-month.csv"
  saturday        | "Average Saturday"       | "average-saturday-by-month.csv"
  sunday          | "Average Sunday/holiday" | "average-sunday-by-month.csv"
}

table averaged_day(measure: Measure) -> Day? {
  :boardings => none
  :weekday   => :weekday
  :saturday  => :saturday
  :sunday    => :sunday
}

// One month of the whole system.
pub data Month { key scope: Scope, dates: Int, ridership: Ridership }

// A figure is none where no such trip is listed.
pub data Row { scope: Scope, months: List<Int?>, total: Int?, annual: Int }

pub data Report { measure: Measure, months: List<Month>, system: Row, routes: List<Row> }

pub fn Report.of(study: Study, portions: Portions, lines: [Line], measure: Measure) -> Report {
  census = study.census
  months = in_order(census.divide([:month]), :month)
  routes = in_order(census.divide([:route]), :route)
  annuals = annual_shares(routes, lines, census, portions)
  Report {
    measure,
    months: months.map(scope => Month {
      scope,
      dates: dates_in(scope, study.coverage),
      ridership: portions.ridership(census, scope),
    }),
    system: row_of(Scope {}, lines.sum(line => line.annual), months, study, portions, measure),
    routes: List.filled_by(
      routes.size,
      at => row_of(routes[at], annuals[at], months, study, portions, measure),
    ),
  }
}

fn row_of(
  scope: Scope,
  annual: Int,
  months: [Scope],
  study: Study,
  portions: Portions,
  measure: Measure,
) -> Row {
  whole = Scope { route: scope.route, day: averaged_day(measure) }
  Row {
    scope,
    months: months.map(it => figure(Scope { ..whole, month: it.month }, study, portions)),
    total: figure(whole, study, portions),
    annual,
  }
}

// A scope's boardings, or if it's of one kind of day, its average day.
fn figure(scope: Scope, study: Study, portions: Portions) -> Int? {
  found = portions.ridership(study.census, scope)
  if found.tally.operated() + found.tally.canceled == 0 { return none }
  if scope.day is none {
    found.total()
  } else {
    scale(found.total(), dates_in(scope, study.coverage), 1)
  }
}

// The whole system's dates in a scope's month and of its kind of day, whatever its route.
fn dates_in(scope: Scope, coverage: Coverage) -> Int {
  coverage.dates.count(((date, day)) => {
    (scope.day is none or scope.day == day)
      and (scope.month is none or scope.month == date.year_month())
  })
}

// Each route's part of the annual figure.
fn annual_shares(routes: [Scope], lines: [Line], census: Census, portions: Portions) -> List<Int> {
  by_line = lines.map(line => {
    weights =
      routes.map(it => portions.ridership(census, Scope { route: it.route, day: line.day }).total())
    share_by_weight(line.annual, weights)
  })

  List.filled_by(routes.size, at => by_line.sum(shares => shares[at]))
}

fn share_by_weight(boardings: Int, weights: [Int]) -> List<Int> {
  whole = weights.sum()
  var shares = List<Int>(), through = 0, given = 0
  for weight in weights {
    through += weight
    share = running_total(boardings, through, whole) - given
    given += share
    shares.push(share)
  }

  shares
}

pub fn Report.rows(self) -> List<Row> { [@system] + @routes }

pub fn Report.headings(self) -> List<Text> {
  months =
    @months.map(it => "{name_of(it.scope, [:month])} ({it.dates.with_noun("date", "dates")})")
  if @measure == :boardings { months + ["Total", "A year"] } else { months + ["Total"] }
}

// A row's figures as they're shown, and as they're downloaded. An average has no year.
pub fn Report.figures(self, row: Row) -> List<Int?> {
  figures = row.months + [row.total]
  if @measure == :boardings { figures + [some(row.annual)] } else { figures }
}

// One route's trips in one month, on one kind of day. `days` is what its average is divided by.
pub data Detail { scope: Scope, days: Int, ridership: Ridership }

pub fn details(study: Study, portions: Portions) -> List<Detail> {
  // Each sort keeps the order of the one before, where it ties.
  by_day = in_order(study.census.divide([:month, :route, :day]), :day)
  in_order(in_order(by_day, :route), :month).map(scope => Detail {
    scope,
    days: dates_in(scope, study.coverage),
    ridership: portions.ridership(study.census, scope),
  })
}

// Whether the table tells apart months, or routes, that the estimates don't.
pub fn shares_averages(level: Level, census: Census, groups: [Group], levels: [Level]) -> Bool {
  not levels.has(level)
    and groups.any(group => group.source() is not none)
    and census.divide([level]).count(scope => census.tally(scope).operated() > 0) > 1
}
