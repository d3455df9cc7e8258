import ./fixtures { DrawnTrip, month_end, nesting_for, route_on, trips_from }
import ./slow_model { modeled_rides }
import ./trips { Trip }

// What each trip's route gets in its month, on its kind of day.
fn riderships(trips: [Trip], method: Method) -> Map<Scope, Ridership> {
  census = Census(trips)
  portions = Portions.of(census, method)
  Map.of(census.divide([:month, :route, :day]), scope => (scope, portions.ridership(census, scope)))
}

test "an estimate goes by kind of day, then month, then route, in any order of rows" {
  found = riderships(month_end(), Method { levels: [], minimum: 2 })
  expect found.values().map(it => it.own) == [11, 10, 10, 11, 0]
  expect riderships(month_end().reversed(), Method { levels: [], minimum: 2 }) == found
}

test "routes whose numbers tie get the same shares in any order of rows" {
  trips = route_on("2026-10-05", "7", [1, 2], uncounted: 1)
    + route_on("2026-10-05", "07", [], uncounted: 1)
  found = riderships(trips, Method { levels: [], minimum: 2 })
  expect found.values().map(it => it.own) == [2, 1]
  expect riderships(trips.reversed(), Method { levels: [], minimum: 2 }) == found
}

test "each route's month gets what the model's trips do" (drawn: List<DrawnTrip>, pick: u16) {
  (trips, method) =
    (trips_from(drawn), Method { levels: nesting_for(pick), minimum: each(1, 2, 4) })
  rides = modeled_rides(trips, method)
  for scope, found in riderships(trips, method) {
    held = rides.filter(ride => scope.holds(ride.trip.slot))
    expect (found.own, found.borrowed) == (held.sum(it => it.own), held.sum(it => it.borrowed))
    expect found.total() == held.sum(it => it.total())
  }
}

test "canceled trips change no route's month" (drawn: List<DrawnTrip>, pick: u16) {
  (trips, method) = (trips_from(drawn), Method { levels: nesting_for(pick), minimum: 2 })
  without = riderships(trips.filter(trip => trip.is_operated()), method)
  for scope, found in riderships(trips, method) {
    expect found.total() == (without.get(scope)?.total() else 0)
  }
}
