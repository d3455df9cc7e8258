// Small sets of trips that the tests share.
import time
import ./trips { Boardings, Day, Outcome, Slot, Trip, TripId }
import ./values { usual_day }

// A trip that's drawn from so few names that generated trips often share a group.
pub data Drawn {
  is_express: Bool,
  route: RouteNumber,
  week: Week,
  day: Day,
  is_peak: Bool,
  outcome: Outcome,
}

pub type RouteNumber = Int where 1 <= it <= 3
pub type Week = Int where 0 <= it <= 2

pub fn trips_from(drawn: [Drawn]) -> List<Trip> {
  drawn.map(it => {
    service = if it.is_express { "Express" } else { "Local" }
    period = if it.is_peak { "AM peak" } else { "Evening" }
    trip(Slot { service, route: "{it.route}", day: it.day, period }, it.outcome, week: it.week)
  })
}

// Each kind of day falls on one date a week, from Friday 2 October 2026.
fn trip(slot: Slot, outcome: Outcome, week: Week = 0) -> Trip {
  date = time.Date.of(2026, 10, 2 + 7 * week + Int(slot.day)) else panic("that's a date")
  Trip { id: TripId { date, name: "t" }, slot, outcome }
}

pub fn trips_in(
  slot: Slot,
  counts: [Boardings],
  uncounted: Size,
  canceled: Size = 0,
) -> List<Trip> {
  counts.map(count => trip(slot, :counted(count)))
    + List.filled(uncounted, trip(slot, :uncounted))
    + List.filled(canceled, trip(slot, :canceled))
}

// One trip on each date of 2026.
pub fn year_round(outcome: Outcome) -> List<Trip> { every_day("2026-01-01", "2026-12-31", outcome) }

// April is canceled, and the rest of 2026 is counted, at 100 on weekdays and 10 on weekends.
pub fn strike_year() -> List<Trip> {
  var trips = year_round(:canceled)
  for edit trip in trips {
    if trip.id.date.month == 4 { continue }
    trip.outcome = :counted(if trip.slot.day == :weekday { 100 } else { 10 })
  }

  trips
}

// January 1, 2, 4, 5 and so on through 2026, each counted at 10.
pub fn two_days_in_three() -> List<Trip> {
  year_round(:counted(10)).chunks(3).list().flat_map(days => [days[0], days[1]])
}

// The 254 weekdays from April to March, without Christmas week, each counted at 10.
pub fn fiscal_weekdays() -> List<Trip> {
  trips = every_day("2026-04-01", "2026-12-23", :counted(10))
    + every_day("2027-01-02", "2027-03-31", :counted(10))
  trips.filter(trip => trip.slot.day == :weekday)
}

pub fn every_day(from: Str, to: Str, outcome: Outcome) -> List<Trip> {
  (some(first), some(last)) =
    (time.Date.parse(from), time.Date.parse(to)) else panic("they're dates")
  first.through(last).map(date => {
    Trip {
      id: TripId { date, name: "t" },
      slot: slot("Local", "1", usual_day(date), "Evening"),
      outcome,
    }
  })
}

pub fn slot(service: Str, route: Str, day: Day, period: Str) -> Slot {
  Slot { service, route, day, period }
}

// With a minimum of 3, the first group stands alone, and the next four each climb one level
// further than the last. No two of the lenders have the same average.
pub fn town() -> List<Trip> {
  trips_in(slot("Local", "1", :weekday, "AM peak"), [40, 50, 60], 2, canceled: 1)
    + trips_in(slot("Local", "1", :weekday, "Evening"), [10], 3)
    + trips_in(slot("Local", "1", :saturday, "Evening"), [20], 1)
    + trips_in(slot("Local", "2", :weekday, "Evening"), [0], 5, canceled: 2)
    + trips_in(slot("Express", "10", :weekday, "AM peak"), [58], 4)
}
