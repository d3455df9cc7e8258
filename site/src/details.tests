import ./expansion { Method }
import ./fixtures { DrawnTrip, nesting_for, trips_from }
import ./slow_model { modeled_rides, month_of, route_number }

test "every detail is the model's, and they're in order" (drawn: List<DrawnTrip>, pick: u16) {
  (trips, method) = (trips_from(drawn), Method { levels: nesting_for(pick), minimum: 2 })
  (rides, study) = (modeled_rides(trips, method), Study(trips))
  found = details(study, Portions.of(study.census, method))
  expected = rides.group_by(it => (month_of(it), route_number(it.trip), Int(it.trip.slot.day)))
  expect found.size == expected.size
  for at, place in expected.keys().sorted() {
    (detail, held) = (found[at], expected[place])
    alike = rides.filter(it => month_of(it) == place.0 and Int(it.trip.slot.day) == place.2)
    expect detail.scope.holds(held[0].trip.slot)
    expect detail.days == Set.of(alike.map(it => it.trip.id.date)).size
    expect detail.ridership.total() == held.sum(it => it.total())
  }
}
