// Small sets of trips that the tests share.
import time
import ./trips { Boardings, Day, Outcome, Slot, Trip, TripId }
import ./values { usual_day }

// A trip that's drawn from so few names that generated trips often share a group.
pub data Drawn {
  is_express: Bool,
  route: RouteNumber,
  week: Week,
  day: Day,
  is_peak: Bool,
  outcome: Outcome,
}

pub type RouteNumber = Int where 1 <= it <= 3
pub type Week = Int where 0 <= it <= 2

pub fn trips_from(drawn: [Drawn]) -> List<Trip> {
  drawn.map(it => {
    service = if it.is_express { "Express" } else { "Local" }
    period = if it.is_peak { "AM peak" } else { "Evening" }
    trip(Slot { service, route: "{it.route}", day: it.day, period }, it.outcome, week: it.week)
  })
}

// Each kind of day falls on one date a week, from Friday 2 October 2026.
fn trip(slot: Slot, outcome: Outcome, week: Week = 0) -> Trip {
  date = time.Date.of(2026, 10, 2 + 7 * week + Int(slot.day)) else panic("that's a date")
  Trip { id: TripId { date, name: "t" }, slot, outcome }
}

pub fn trips_in(
  slot: Slot,
  counts: [Boardings],
  uncounted: Size,
  canceled: Size = 0,
) -> List<Trip> {
  counts.map(count => trip(slot, :counted(count)))
    + List.filled(uncounted, trip(slot, :uncounted))
    + List.filled(canceled, trip(slot, :canceled))
}

// One trip on each date of 2026.
pub fn year_round(outcome: Outcome) -> List<Trip> {
  first = time.Date { year: 2026, month: 1, day: 1 }
  first.through(time.Date { year: 2026, month: 12, day: 31 }).map(date => {
    Trip {
      id: TripId { date, name: "t" },
      slot: slot("Local", "1", usual_day(date), "Evening"),
      outcome,
    }
  })
}

pub fn slot(service: Str, route: Str, day: Day, period: Str) -> Slot {
  Slot { service, route, day, period }
}

// With a minimum of 3, the first group stands alone, and the next four each climb one level
// further than the last. No two of the lenders have the same average.
pub fn town() -> List<Trip> {
  trips_in(slot("Local", "1", :weekday, "AM peak"), [40, 50, 60], 2, canceled: 1)
    + trips_in(slot("Local", "1", :weekday, "Evening"), [10], 3)
    + trips_in(slot("Local", "1", :saturday, "Evening"), [20], 1)
    + trips_in(slot("Local", "2", :weekday, "Evening"), [0], 5, canceled: 2)
    + trips_in(slot("Express", "10", :weekday, "AM peak"), [58], 4)
}
