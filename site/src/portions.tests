import ./fixtures { Drawn, month_end, nesting_for, route_on, trips_from }
import ./trips { Trip }

// A trip with the boardings that it's given.
pub data Ride { trip: Trip, own: Int = 0, borrowed: Int = 0 }

pub fn Ride.total(self) -> Int { @trip.boardings() + @own + @borrowed }

// A slow model that goes trip by trip, and shares no code with the real one. Routes are numbers.
pub fn modeled_rides(trips: [Trip], method: Method) -> List<Ride> {
  var rides = trips.filter(trip => trip.outcome != :uncounted).map(trip => Ride { trip })
  uncounted = trips.filter(trip => trip.outcome == :uncounted).sorted_by(trip => {
    (Int(trip.slot.day), trip.id.date.year, trip.id.date.month, route_number(trip))
  })

  for home, members in uncounted.group_by(trip => path(trip, method.levels)) {
    (estimate, is_own) = modeled_estimate(home, members.size, trips, method)
    var left_over = 0
    for trip in members {
      share = (estimate + left_over) / members.size
      left_over = (estimate + left_over) % members.size
      rides.push(if is_own { Ride { trip, own: share } } else { Ride { trip, borrowed: share } })
    }
  }

  rides
}

fn modeled_estimate(home: [Text], uncounted: Int, trips: [Trip], method: Method) -> (Int, Bool) {
  for depth in reverse 0..=home.size {
    sample =
      trips.filter(it => it.is_counted() and path(it, method.levels).starts_with(home[..depth]))
    if sample.size < method.minimum { continue }
    return (nearest(uncounted * sample.sum(it => it.boardings()), sample.size), depth == home.size)
  }

  (0, false)
}

pub fn nearest(numerator: Int, denominator: Int) -> Int {
  numerator / denominator + Int(2 * (numerator % denominator) >= denominator)
}

pub fn route_number(trip: Trip) -> Int { trip.slot.route.to_int() else panic("it's a number") }

pub fn path(trip: Trip, levels: [Level]) -> List<Text> {
  (slot, date) = (trip.slot, trip.id.date)
  names: List<Text> = [slot.service, slot.route, slot.day.name, slot.period, "{date}"[..7]]
  levels.map(level => names[Int(level)])
}

// What each trip's route gets in its month, on its kind of day.
fn riderships(trips: [Trip], method: Method) -> Map<Scope, Ridership> {
  census = Census(trips)
  portions = Portions.of(census, method)
  Map.of(census.divide([:month, :route, :day]), scope => (scope, portions.ridership(census, scope)))
}

test "an estimate goes by kind of day, then month, then route, in any order of rows" {
  found = riderships(month_end(), Method { levels: [], minimum: 2 })
  expect found.values().map(it => it.own) == [11, 10, 10, 11, 0]
  expect riderships(month_end().reversed(), Method { levels: [], minimum: 2 }) == found
}

test "routes whose numbers tie get the same shares in any order of rows" {
  trips = route_on("2026-10-05", "7", [1, 2], uncounted: 1)
    + route_on("2026-10-05", "07", [], uncounted: 1)
  found = riderships(trips, Method { levels: [], minimum: 2 })
  expect found.values().map(it => it.own) == [2, 1]
  expect riderships(trips.reversed(), Method { levels: [], minimum: 2 }) == found
}

test "each route's month gets what the model's trips do" (drawn: List<Drawn>, pick: u16) {
  (trips, method) =
    (trips_from(drawn), Method { levels: nesting_for(pick), minimum: each(1, 2, 4) })
  rides = modeled_rides(trips, method)
  for scope, found in riderships(trips, method) {
    held = rides.filter(ride => scope.holds(ride.trip.slot))
    expect (found.own, found.borrowed) == (held.sum(it => it.own), held.sum(it => it.borrowed))
    expect found.total() == held.sum(it => it.total())
  }
}

test "canceled trips change no route's month" (drawn: List<Drawn>, pick: u16) {
  (trips, method) = (trips_from(drawn), Method { levels: nesting_for(pick), minimum: 2 })
  without = riderships(trips.filter(trip => trip.is_operated()), method)
  for scope, found in riderships(trips, method) {
    expect found.total() == (without.get(scope)?.total() else 0)
  }
}
