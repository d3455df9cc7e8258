import ./fixtures { Drawn, nesting_for, two_seasons_and_routes, town, trips_from, year_round }
import ./priorities { rank }
import ./trips { Day, Outcome }

// A slow model that goes trip by trip, and shares no code with the real one. It gives the boardings
// on each kind of day.
fn modeled_days(trips: [Trip], levels: [Level], minimum: Int) -> List<Int> {
  var days: List<Int> = [0, 0, 0]
  var seen = Set<List<Text>>()
  for trip in trips {
    days[Int(trip.slot.day)] += trip.boardings()
    home = path(trip, levels)
    if trip.outcome != :uncounted or seen.has(home) { continue }
    seen.add(home)
    uncounted = trips.filter(other => other.outcome == :uncounted and path(other, levels) == home)
    for depth in reverse 0..=levels.size {
      sample =
        trips.filter(other => other.is_counted() and path(other, levels).starts_with(home[..depth]))
      if sample.size < minimum { continue }
      estimate = nearest(uncounted.size * sample.sum(other => other.boardings()), sample.size)
      deal(estimate, uncounted, edit days)
      break
    }
  }

  days
}

// Each trip gets an equal part in whole boardings, weekdays first, and passes on what's left over.
fn deal(estimate: Int, trips: [Trip], edit days: List<Int>) {
  var left_over = 0
  for trip in trips.sorted_by(it => Int(it.slot.day)) {
    days[Int(trip.slot.day)] += (estimate + left_over) / trips.size
    left_over = (estimate + left_over) % trips.size
  }
}

fn modeled_total(trips: [Trip], levels: [Level], minimum: Int) -> Int {
  modeled_days(trips, levels, minimum).sum()
}

// This is for trips that aren't taken as a year by their dates.
fn modeled_lines(trips: [Trip], method: Method, calendar: Calendar) -> List<year.Line> {
  days = modeled_days(trips, method.levels, method.minimum)
  Day.all.map(day => {
    boardings = days[Int(day)]
    dates = Set.of(trips.filter(trip => trip.slot.day == day).map(trip => trip.id.date)).size
    if calendar.extent == :whole_year {
      return year.Line { day, dates, boardings, days_a_year: dates, season: 100, annual: boardings }
    }

    days_a_year: Int = [calendar.weekdays, calendar.saturdays, calendar.sundays][Int(day)]
    season = calendar.season
    annual = if dates == 0 { 0 } else { nearest(boardings * days_a_year * season, dates * 100) }
    year.Line { day, dates, boardings, days_a_year, season, annual }
  })
}

fn nearest(numerator: Int, denominator: Int) -> Int {
  (F64(numerator) / F64(denominator) + 0.5).floor().to_int() else panic("it's small")
}

fn path(trip: Trip, levels: [Level]) -> List<Text> {
  (slot, date) = (trip.slot, trip.id.date)
  names: List<Text> = [
    slot.service,
    slot.route,
    slot.day.name,
    slot.period,
    "{date.year}-{date.month}",
  ]
  levels.map(level => names[Int(level)])
}

test "any nesting's total matches the model's" (drawn: List<Drawn>, pick: u16) {
  (trips, levels, minimum) = (trips_from(drawn), nesting_for(pick), each(1, 2, 4))
  estimate = Study(trips).estimate(Method { levels, minimum }, Calendar {})
  expect estimate.figures.total() == modeled_total(trips, levels, minimum)
}

test "any nesting's year matches the model's" (drawn: List<Drawn>, pick: u16, calendar: Calendar) {
  trips = trips_from(drawn)
  method = Method { levels: nesting_for(pick), minimum: each(1, 2, 4) }
  estimate = Study(trips).estimate(method, calendar)
  expected = modeled_lines(trips, method, calendar)
  expect estimate.lines == expected
  expect estimate.annual() == expected.sum(line => line.annual)
}

test "a whole year's days are the model's, and aren't scaled unless it's called part of one" (
  drawn: List<Drawn>,
  outcome: Outcome,
  pick: u16,
  calendar: Calendar,
) {
  (trips, levels) = (trips_from(drawn) + year_round(outcome), nesting_for(pick))
  method = Method { levels, minimum: 2 }
  estimate = Study(trips).estimate(method, calendar)

  // Canceled trips don't make a year whole.
  if outcome == :canceled or calendar.extent == :part_year {
    expect estimate.lines == modeled_lines(trips, method, calendar)
    return
  }

  expect estimate.lines.map(line => line.annual) == modeled_days(trips, levels, 2)
  expect estimate.annual() == estimate.figures.total()
}

test "what each listed group borrows in a year is the model's" (
  drawn: List<Drawn>,
  pick: u16,
  calendar: Calendar,
) {
  trips = trips_from(drawn) + town()
  method = Method { levels: nesting_for(pick), minimum: 4 }
  lines = modeled_lines(trips, method, calendar)
  for need in rank(Study(trips), method, calendar, :in_all) {
    uncounted = trips.filter(it => it.outcome == :uncounted and need.group.scope.holds(it.slot))
    var shares: List<Int> = [0, 0, 0]
    deal(need.group.estimated, uncounted, edit shares)
    covered = lines.filter(line => line.dates > 0)
    expect need.annual == covered.sum(
      it => nearest(shares[Int(it.day)] * it.days_a_year * it.season, it.dates * 100)
    )
  }
}

test "every alternative's annual figure is the model's" {
  calendar = Calendar {
    weekdays: 200,
    saturdays: 9,
    sundays: 0,
    extent: year.Extent.all[each(0..3)],
    season: each(100, 77),
  }

  for alternative in Study(town()).alternatives(3, calendar, none) {
    expected = modeled_lines(town(), Method { levels: alternative.levels, minimum: 3 }, calendar)
    expect alternative.annual == expected.sum(line => line.annual)
  }
}

test "every alternative that has Month is the model's, at any depth" {
  trips = town() + two_seasons_and_routes()
  for alternative in Study(trips).alternatives(3, Calendar {}, each(0..5)) {
    expected = modeled_lines(trips, Method { levels: alternative.levels, minimum: 3 }, Calendar {})
    expect alternative.annual == expected.sum(line => line.annual)
  }
}

test "every alternative keeps the counts, and matches the model" {
  for alternative in Study(town()).alternatives(3, Calendar {}, none) {
    expect alternative.figures.counted == 238
    expect alternative.figures.total() == modeled_total(town(), alternative.levels, 3)
  }
}

test "a canceled trip on a date that's covered changes nothing in the year" (
  drawn: List<Drawn>,
  pick: u16,
) {
  trips = trips_from(drawn)
  operated = trips.filter(trip => trip.is_operated())
  covered = trips.filter(trip => operated.any(other => other.id.date == trip.id.date))
  method = Method { levels: nesting_for(pick), minimum: each(1, 2, 4) }
  expect Study(covered).estimate(method, Calendar {}).lines
    == Study(operated).estimate(method, Calendar {}).lines
}

test "canceled trips never raise the annual figure, under any choice" (
  drawn: List<Drawn>,
  pick: u16,
  calendar: Calendar,
) {
  trips = trips_from(drawn)
  method = Method { levels: nesting_for(pick), minimum: 2 }
  without = Study(trips.filter(trip => trip.is_operated())).estimate(method, calendar).annual()
  with_them = Study(trips).estimate(method, calendar).annual()
  expect with_them <= without
  if calendar.extent == :whole_year { expect with_them == without }
}
