import ./fixtures { DrawnTrip, town, trips_from }

test "a scope's tally covers just its trips" {
  census = Census(town())
  expect census.tally(Scope {}) == Tally { counted: 7, uncounted: 15, canceled: 3, boardings: 238 }
  expect census.tally(Scope { route: "1", period: "Evening" })
    == Tally { counted: 2, uncounted: 4, boardings: 30 }
  expect census.tally(Scope { day: :sunday }) == Tally {}
}

test "dividing gives the groups that have trips" {
  census = Census(town())
  expect census.divide([]) == [Scope {}]
  expect census.divide([:day]) == [Scope { day: :weekday }, Scope { day: :saturday }]
  expect census.divide(Level.all).size == 5
  expect Census([]).divide([:route]).is_empty()
}

test "no division loses a trip or a boarding" (drawn: List<DrawnTrip>, levels: List<Level>) {
  census = Census(trips_from(drawn))
  parts = census.divide(levels).map(scope => census.tally(scope))
  expect parts.sum(part => part.operated()) == census.trips.count(trip => trip.is_operated())
  expect parts.sum(part => Int(part.boardings)) == census.trips.sum(trip => trip.boardings())
}

// The ranked list leaves groups that tie in this order.
test "the groups are in the order of their first trips" (
  drawn: List<DrawnTrip>,
  levels: List<Level>,
) {
  trips = trips_from(drawn)
  homes = Set.of(trips.map(trip => Scope.of(trip.slot).widened_to(levels)))
  var expected = List<Scope>()
  for home in homes { expected.push(home) }

  expect Census(trips).divide(levels) == expected
}
