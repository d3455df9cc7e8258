// Small sets of trips that the tests share.
import time
import ./nesting
import ./scopes { Level }
import ./trips { Boardings, Day, Outcome, Slot, Trip, TripId }
import ./values { usual_day }

// A trip that's drawn from so few names that generated trips often share a group.
pub data DrawnTrip {
  is_express: Bool,
  route: RouteNumber,
  fortnight: Fortnight,
  day: Day,
  is_peak: Bool,
  outcome: Outcome,
}

pub type RouteNumber = Int where 1 <= it <= 3
pub type Fortnight = Int where 0 <= it <= 5

pub fn trips_from(drawn: [DrawnTrip]) -> List<Trip> {
  drawn.map(it => {
    service = if it.is_express { "Express" } else { "Local" }
    period = if it.is_peak { "AM peak" } else { "Evening" }
    trip(
      slot(service, ["1", "2", "10"][it.route - 1], it.day, period),
      it.outcome,
      fortnight: it.fortnight,
    )
  })
}

// Any of the nestings. Half of the picks have Month.
pub fn nesting_for(pick: u16) -> List<Level> {
  choices = nesting.all.filter(levels => levels.has(:month) == (pick % 2 == 1))
  choices[Int(pick) / 2 % choices.size]
}

// Each kind of day falls on one date a fortnight, from Friday 2 October 2026 into December.
fn trip(slot: Slot, outcome: Outcome, fortnight: Fortnight = 0) -> Trip {
  date = date_of("2026-10-02").plus_days(14 * fortnight + Int(slot.day)) else panic("it's in 2026")
  trip_on(date, slot, outcome)
}

pub fn trip_on(date: time.Date, slot: Slot, outcome: Outcome) -> Trip {
  Trip { id: TripId { date, name: "t" }, slot: Slot { ..slot, month: date.year_month() }, outcome }
}

fn date_of(text: Str) -> time.Date { time.Date.parse(text) else panic("that's a date") }

// A route's trips on one date.
pub fn route_on(
  date: Str,
  route: Str,
  counts: [Boardings],
  uncounted: Size = 0,
  canceled: Size = 0,
) -> List<Trip> {
  trips_in(
    slot("Local", route, usual_day(date_of(date)), "Midday"),
    counts,
    uncounted,
    canceled: canceled,
  ).map(it => trip_on(date_of(date), it.slot, it.outcome))
}

// Route 7 is quiet and thinly counted in July, and busy and well counted in October.
pub fn two_seasons() -> List<Trip> {
  route_on("2026-07-15", "7", [10, 10], uncounted: 8)
    + route_on("2026-10-14", "7", List.filled(8, Boardings(30)), uncounted: 2)
}

// With no grouping, four uncounted trips share 42 boardings.
pub fn month_end() -> List<Trip> {
  route_on("2026-09-26", "9", [], uncounted: 1)
    + route_on("2026-09-30", "9", [10, 11], uncounted: 1)
    + route_on("2026-10-01", "9", [], uncounted: 1)
    + route_on("2026-09-30", "12", [], uncounted: 1)
    + route_on("2026-10-01", "12", [], canceled: 1)
}

// Route 8 brings July up to five counts.
pub fn two_seasons_and_routes() -> List<Trip> {
  two_seasons() + route_on("2026-07-15", "8", [5, 5, 5])
}

pub fn trips_in(
  slot: Slot,
  counts: [Boardings],
  uncounted: Size,
  canceled: Size = 0,
) -> List<Trip> {
  counts.map(count => trip(slot, :counted(count)))
    + List.filled(uncounted, trip(slot, :uncounted))
    + List.filled(canceled, trip(slot, :canceled))
}

// One trip on each date of 2026.
pub fn year_round(outcome: Outcome) -> List<Trip> { every_day("2026-01-01", "2026-12-31", outcome) }

// April is canceled, and the rest of 2026 is counted, at 100 on weekdays and 10 on weekends.
pub fn strike_year() -> List<Trip> {
  var trips = year_round(:canceled)
  for edit trip in trips {
    if trip.id.date.month == 4 { continue }
    trip.outcome = :counted(if trip.slot.day == :weekday { 100 } else { 10 })
  }

  trips
}

// January 1, 2, 4, 5 and so on through 2026, each counted at 10.
pub fn two_days_in_three() -> List<Trip> {
  year_round(:counted(10)).chunks(3).list().flat_map(days => [days[0], days[1]])
}

// The 254 weekdays from April to March, without Christmas week, each counted at 10.
pub fn fiscal_weekdays() -> List<Trip> {
  trips = every_day("2026-04-01", "2026-12-23", :counted(10))
    + every_day("2027-01-02", "2027-03-31", :counted(10))
  trips.filter(trip => trip.slot.day == :weekday)
}

pub fn every_day(from: Str, to: Str, outcome: Outcome) -> List<Trip> {
  date_of(from).through(date_of(to)).map(date => {
    trip_on(date, slot("Local", "1", usual_day(date), "Evening"), outcome)
  })
}

// It's in October 2026, until `trip_on` gives it a date.
pub fn slot(service: Str, route: Str, day: Day, period: Str) -> Slot {
  Slot { service, route, day, period, month: time.YearMonth { year: 2026, month: 10 } }
}

// With a minimum of 3, the first group stands alone, and the next four each climb one level
// further than the last. No two of the lenders have the same average.
pub fn town() -> List<Trip> {
  trips_in(slot("Local", "1", :weekday, "AM peak"), [40, 50, 60], 2, canceled: 1)
    + trips_in(slot("Local", "1", :weekday, "Evening"), [10], 3)
    + trips_in(slot("Local", "1", :saturday, "Evening"), [20], 1)
    + trips_in(slot("Local", "2", :weekday, "Evening"), [0], 5, canceled: 2)
    + trips_in(slot("Express", "10", :weekday, "AM peak"), [58], 4)
}
