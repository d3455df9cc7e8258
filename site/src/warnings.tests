import ./calendar { Calendar }
import ./fixtures { DrawnTrip, nesting_for, route_on, trips_from, year_round }
import ./slow_model { modeled_rides, path }
import ./study { Study }

fn is_warned_of(level: Level, trips: [Trip]) -> Bool {
  study = Study(trips)
  groups = study.estimate(Method { levels: [], minimum: 1 }, Calendar {}).groups
  shares_averages(level, study.census, groups, [])
}

test "a month or a route that ran no trips shares no average, and an average of 0 is one" {
  (level, trips) = (each(Level.month, Level.route), route_on("2026-10-05", "7", [0], uncounted: 1))
  expect not is_warned_of(level, trips + route_on("2026-11-02", "8", [], canceled: 1))
  expect is_warned_of(level, trips + route_on("2026-11-02", "8", [0]))
}

test "what's borrowed across months is what the model's trips take from such lenders" (
  drawn: List<DrawnTrip>,
  pick: u16,
) {
  (trips, method) =
    (trips_from(drawn), Method { levels: nesting_for(pick), minimum: each(1, 2, 4) })
  ran = trips.filter(trip => trip.is_operated())
  across = modeled_rides(trips, method).filter(ride => {
    if ride.trip.outcome != :uncounted { return false }
    for depth in reverse 0..=method.levels.size {
      kin = ran.filter(
        it => path(it, method.levels[..depth]) == path(ride.trip, method.levels[..depth])
      )
      if kin.count(it => it.is_counted()) < method.minimum { continue }
      return kin.any(it => it.slot.month != kin[0].slot.month)
    }

    false
  })

  is_warned = method.levels.has(:month) and not across.is_empty()
  expected: Int? = if is_warned { across.sum(ride => ride.borrowed) } else { none }
  study = Study(trips)
  groups = study.estimate(method, Calendar {}).groups
  expect borrowed_across_months(study.census, groups, method.levels) == expected
}

test "a calendar is odd just when it's in use, and has neither 365 days nor 366" {
  coverage = Coverage.of(year_round(:uncounted))
  calendars = [249, 250, 251, 252].map(weekdays => Calendar { weekdays, extent: :part_year })
  expect calendars.map(it => odd_calendar_days(coverage, it)) == [364, none, none, 367]
  expect odd_calendar_days(coverage, Calendar { weekdays: 249 }) is none
}
