import ./fixtures { Drawn, town, trips_from }

// A slow model that goes trip by trip, and shares no code with the real one.
fn modeled_total(trips: [Trip], levels: [Level], minimum: Int) -> Int {
  var total = 0
  var seen = Set<List<Text>>()
  for trip in trips {
    total += trip.boardings()
    home = path(trip, levels)
    if trip.outcome != :uncounted or seen.has(home) { continue }
    seen.add(home)
    uncounted = trips.count(other => other.outcome == :uncounted and path(other, levels) == home)
    for depth in reverse 0..=levels.size {
      sample =
        trips.filter(other => other.is_counted() and path(other, levels).starts_with(home[..depth]))
      if sample.size < minimum { continue }
      exact = F64(uncounted * sample.sum(other => other.boardings())) / F64(sample.size)
      total += (exact + 0.5).floor().to_int() else panic("it's small")
      break
    }
  }

  total
}

fn path(trip: Trip, levels: [Level]) -> List<Text> {
  names: List<Text> = [trip.slot.service, trip.slot.route, trip.slot.day.name, trip.slot.period]
  levels.map(level => names[Int(level)])
}

test "any nesting's total matches the model's" (drawn: List<Drawn>, pick: u8) {
  (trips, levels, minimum) = (trips_from(drawn), nesting.all[pick % 65], each(1, 2, 4))
  estimate = Study(trips).estimate(Method { levels, minimum }, Calendar {})
  expect estimate.figures.total() == modeled_total(trips, levels, minimum)
}

test "every alternative keeps the counts, and matches the model" {
  for alternative in Study(town()).alternatives(3, Calendar {}) {
    expect alternative.figures.counted == 238
    expect alternative.figures.total() == modeled_total(town(), alternative.levels, 3)
  }
}
