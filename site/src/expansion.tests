import ./fixtures { DrawnTrip, nesting_for, slot, town, trips_from, trips_in }
import ./nesting

fn outcomes(trips: [Trip], levels: [Level], minimum: Minimum) -> List<(Basis, Int)> {
  expand(Census(trips), Method { levels, minimum }).map(group => (group.basis, group.total()))
}

test "each thin group climbs just as far as it has to" {
  expect outcomes(town(), nesting.standard, 3) == [
    (:own, 150 + 2 * 50),
    (:borrowed(Scope { service: "Local", route: "1", day: :weekday }), 10 + 3 * 40),
    (:borrowed(Scope { service: "Local", route: "1" }), 20 + 36),
    (:borrowed(Scope { service: "Local" }), 5 * 30),
    (:borrowed(Scope {}), 58 + 4 * 34),
  ]
}

test "another order gives the same groups other lenders" {
  expect outcomes(town(), [:period, :service, :route, :day], 3) == [
    (:own, 250),
    (:borrowed(Scope { service: "Local", period: "Evening" }), 10 + 3 * 10),
    (:borrowed(Scope { service: "Local", period: "Evening" }), 20 + 10),
    (:borrowed(Scope { service: "Local", period: "Evening" }), 5 * 10),
    (:borrowed(Scope { period: "AM peak" }), 58 + 4 * 52),
  ]
}

test "nothing is estimated when even the whole system is thin" {
  expect outcomes(town(), [:service], 8) == [(:unsupported, 180), (:unsupported, 58)]
  expect outcomes(town(), [], 8) == [(:unsupported, 238)]
  expect outcomes(town(), [], 7) == [(:own, 238 + 15 * 34)]
}

test "a thin group whose trips were all counted borrows nothing" {
  trips = trips_in(slot("Local", "9", :sunday, "Night"), [4], 0, canceled: 6)
  expect outcomes(trips + town(), [:route], 3)[0] == (:complete, 4)
}

test "an estimate is rounded once for the group, and not for each trip" {
  expect outcomes(trips_in(slot("Local", "1", :weekday, "Night"), [1, 2], 3), [], 2)
    == [(:own, 3 + 5)]
}

test "leaving out the canceled trips changes no total" (drawn: List<DrawnTrip>, pick: u16) {
  (trips, levels, minimum) = (trips_from(drawn), nesting_for(pick), each(1, 2, 4))
  total = outcomes(trips, levels, minimum).sum(it => it.1)
  expect outcomes(trips.filter(trip => trip.is_operated()), levels, minimum).sum(it => it.1)
    == total
}

test "leaving out the canceled trips changes no group that ran" (
  drawn: List<DrawnTrip>,
  pick: u16,
) {
  trips = trips_from(drawn)
  method = Method { levels: nesting_for(pick), minimum: each(1, 2, 4) }
  ran = expand(Census(trips), method).filter(group => group.tally.operated() > 0)
  without = expand(Census(trips.filter(trip => trip.is_operated())), method)
  expect without.size == ran.size
  for group in ran {
    expect without.has(Group { ..group, tally: Tally { ..group.tally, canceled: 0 } })
  }
}
