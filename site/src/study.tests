import ./calendar { Extent }
import ./fixtures { DrawnTrip, nesting_for, two_seasons_and_routes, town, trips_from, year_round }
import ./priorities { rank }
import ./slow_model { deal, modeled_days, modeled_lines, modeled_total, nearest }
import ./trips { Outcome }

test "any nesting's total matches the model's" (drawn: List<DrawnTrip>, pick: u16) {
  (trips, levels, minimum) = (trips_from(drawn), nesting_for(pick), each(1, 2, 4))
  estimate = Study(trips).estimate(Method { levels, minimum }, Calendar {})
  expect estimate.figures.total() == modeled_total(trips, levels, minimum)
}

test "any nesting's year matches the model's" (
  drawn: List<DrawnTrip>,
  pick: u16,
  calendar: Calendar,
) {
  trips = trips_from(drawn)
  method = Method { levels: nesting_for(pick), minimum: each(1, 2, 4) }
  estimate = Study(trips).estimate(method, calendar)
  expected = modeled_lines(trips, method, calendar)
  expect estimate.lines == expected
  expect estimate.annual() == expected.sum(line => line.annual)
}

test "a whole year's days are the model's, and aren't scaled unless it's called part of one" (
  drawn: List<DrawnTrip>,
  outcome: Outcome,
  pick: u16,
  calendar: Calendar,
) {
  (trips, levels) = (trips_from(drawn) + year_round(outcome), nesting_for(pick))
  method = Method { levels, minimum: 2 }
  estimate = Study(trips).estimate(method, calendar)

  // Canceled trips don't make a year whole.
  if outcome == :canceled or calendar.extent == :part_year {
    expect estimate.lines == modeled_lines(trips, method, calendar)
    return
  }

  expect estimate.lines.map(line => line.annual) == modeled_days(trips, levels, 2)
  expect estimate.annual() == estimate.figures.total()
}

test "what each listed group borrows in a year is the model's" (
  drawn: List<DrawnTrip>,
  pick: u16,
  calendar: Calendar,
) {
  trips = trips_from(drawn) + town()
  method = Method { levels: nesting_for(pick), minimum: 4 }
  lines = modeled_lines(trips, method, calendar)
  for need in rank(Study(trips), method, calendar, :in_all) {
    uncounted = trips.filter(it => it.outcome == :uncounted and need.group.scope.holds(it.slot))
    var shares: List<Int> = [0, 0, 0]
    deal(need.group.estimated, uncounted, edit shares)
    covered = lines.filter(line => line.dates > 0)
    expect need.annual == covered.sum(
      it => nearest(shares[Int(it.day)] * it.days_a_year * it.season, it.dates * 100)
    )
  }
}

test "every alternative's annual figure is the model's" {
  calendar = Calendar {
    weekdays: 200,
    saturdays: 9,
    sundays: 0,
    extent: Extent.all[each(0..3)],
    season: each(100, 77),
  }

  for alternative in Study(town()).alternatives(3, calendar, none) {
    expected = modeled_lines(town(), Method { levels: alternative.levels, minimum: 3 }, calendar)
    expect alternative.annual == expected.sum(line => line.annual)
  }
}

test "every alternative that has Month is the model's, at any depth" {
  trips = town() + two_seasons_and_routes()
  for alternative in Study(trips).alternatives(3, Calendar {}, each(0..5)) {
    expected = modeled_lines(trips, Method { levels: alternative.levels, minimum: 3 }, Calendar {})
    expect alternative.annual == expected.sum(line => line.annual)
  }
}

test "every alternative keeps the counts, and matches the model" {
  for alternative in Study(town()).alternatives(3, Calendar {}, none) {
    expect alternative.figures.counted == 238
    expect alternative.figures.total() == modeled_total(town(), alternative.levels, 3)
  }
}

test "a canceled trip on a date that's covered changes nothing in the year" (
  drawn: List<DrawnTrip>,
  pick: u16,
) {
  trips = trips_from(drawn)
  operated = trips.filter(trip => trip.is_operated())
  covered = trips.filter(trip => operated.any(other => other.id.date == trip.id.date))
  method = Method { levels: nesting_for(pick), minimum: each(1, 2, 4) }
  expect Study(covered).estimate(method, Calendar {}).lines
    == Study(operated).estimate(method, Calendar {}).lines
}

test "canceled trips never raise the annual figure, under any choice" (
  drawn: List<DrawnTrip>,
  pick: u16,
  calendar: Calendar,
) {
  trips = trips_from(drawn)
  method = Method { levels: nesting_for(pick), minimum: 2 }
  without = Study(trips.filter(trip => trip.is_operated())).estimate(method, calendar).annual()
  with_them = Study(trips).estimate(method, calendar).annual()
  expect with_them <= without
  if calendar.extent == :whole_year { expect with_them == without }
}
