import ./calendar { Calendar }
import ./expansion { Method, Minimum }
import ./fixtures {
  DrawnTrip, month_end, nesting_for, route_on, trips_from, two_seasons, two_seasons_and_routes,
}
import ./nesting
import ./scopes { Level }
import ./slow_model { Ride, modeled_rides, month_of, nearest, route_number }
import ./trips { Trip }

fn report_for(trips: [Trip], method: Method, measure: Measure, calendar: Calendar) -> Report {
  study = Study(trips)
  estimate = study.estimate(method, calendar)
  Report.of(study, Portions.of(study.census, method), estimate.lines, measure)
}

fn shown(
  trips: [Trip],
  levels: [Level],
  minimum: Minimum,
  calendar: Calendar = Calendar {},
) -> List<Text> {
  report = report_for(trips, Method { levels, minimum }, :boardings, calendar)
  report.rows().map(row => {
    figures = report.figures(row).map(it => it.map(n => "{n}") else "-")
    "{nesting.name_of(row.scope, [:route])}: {figures.join(" ")}"
  })
}

test "July gets October's riders, until the nesting has Month" {
  expect shown(two_seasons(), [:route], 2)[1] == "7: 228 292 520 65000"
  expect shown(two_seasons(), [:route, :month], 2)[1] == "7: 100 300 400 50000"
}

test "a route's month has what it borrows, and only its counts if nothing is estimated" {
  trips = two_seasons_and_routes()
  expect shown(trips, [:route, :month], 3)[1].starts_with("7: 228 300 ")
  expect shown(trips, [:month, :route], 3)
    == ["Whole system: 91 300 391 48875", "7: 76 300 376 47000", "8: 15 - 15 1875"]
  expect shown(trips, [:month, :route], 14)[0] == "Whole system: 35 240 275 34375"
}

test "a month whose trips were all canceled has 0" {
  expect shown(month_end(), [], 2)
    == ["Whole system: 53 10 63 7072", "9: 42 10 52 5697", "12: 11 0 11 1375"]
}

test "the year is shared out with nothing left over" {
  trips = route_on("2026-10-05", "A", [1])
    + route_on("2026-10-06", "B", [1])
    + route_on("2026-10-07", "C", [1])
  expect shown(trips, nesting.standard, 5)
    == ["Whole system: 3 3 250", "A: 1 1 83", "B: 1 1 83", "C: 1 1 84"]
  expect shown(trips, nesting.standard, 5, calendar: Calendar { extent: :whole_year })
    == ["Whole system: 3 3 3", "A: 1 1 1", "B: 1 1 1", "C: 1 1 1"]
}

test "a year that's too large to multiply by its boardings in 64 bits is still shared out" {
  trips = route_on("2026-10-05", "1", [99_999], uncounted: 2999) + route_on("2026-10-05", "2", [1])
  expect shown(trips, [:route], 1)[1..] == ["1: 299997000 299997000 74999250000", "2: 1 1 250"]
}

test "with no trips, there's only the system's row" {
  expect shown([], [], 1) == ["Whole system: - 0"]
}

// The model's figure for some rides, out of all those in their column.
fn modeled_figure(rides: [Ride], column: [Ride], measure: Measure) -> Int? {
  wanted = rides.filter(it => measure == :boardings or it.trip.slot.day.name == measure.name)
  if wanted.is_empty() { return none }
  if measure == :boardings { return wanted.sum(it => it.total()) }
  dates =
    Set.of(column.filter(it => it.trip.slot.day.name == measure.name).map(it => it.trip.id.date))
  nearest(wanted.sum(it => it.total()), dates.size)
}

fn modeled_annual(route: Int, rides: [Ride], lines: [Line]) -> Int {
  lines.filter(line => line.boardings > 0).sum(line => {
    of_day = rides.filter(it => it.trip.slot.day == line.day)
    before = of_day.filter(it => route_number(it.trip) < route).sum(it => it.total())
    through = of_day.filter(it => route_number(it.trip) <= route).sum(it => it.total())
    line.annual * through / line.boardings - line.annual * before / line.boardings
  })
}

test "every figure in the table is the model's" (
  drawn: List<DrawnTrip>,
  pick: u16,
  calendar: Calendar,
  measure: Measure,
) {
  set_time_limit(2m)
  (trips, method) =
    (trips_from(drawn), Method { levels: nesting_for(pick), minimum: each(1, 2, 4) })
  (rides, estimate) = (modeled_rides(trips, method), Study(trips).estimate(method, calendar))
  by_month = rides.sorted_by(it => it.trip.id.date).group_by(month_of).values()
  routes = rides.group_by(it => route_number(it.trip)).keys().sorted()
  report = report_for(trips, method, measure, calendar)
  expect report.routes.map(row => row.scope.route) == routes.map(number => some("{number}"))
  expect report.months.map(it => (it.dates, it.ridership.own, it.ridership.borrowed))
    == by_month.map(
      month => (
        Int(Set.of(month.map(it => it.trip.id.date)).size),
        month.sum(it => it.own),
        month.sum(it => it.borrowed),
      )
    )
  for row in report.rows() {
    expect row.total
      == modeled_figure(rides.filter(it => row.scope.holds(it.trip.slot)), rides, measure)
    expect row.months == by_month.map(month => {
      modeled_figure(month.filter(it => row.scope.holds(it.trip.slot)), month, measure)
    })
  }

  expect report.system.annual == estimate.annual()
  expect report.routes.map(row => row.annual)
    == routes.map(route => modeled_annual(route, rides, estimate.lines))
}
