// Works out the figures trip by trip, for the tests to compare with. It takes only types from the
// code that it checks, and must never call that code's calculations, or one slip would change both.
import ./calendar { Calendar }
import ./expansion { Method }
import ./scopes { Level }
import ./trips { Day, Trip }
import ./year { Line }

const months = ["Jan", "Feb", "Mar", "Apr", "May", "Jun", "Jul", "Aug", "Sep", "Oct", "Nov", "Dec"]

// The names of a trip's group at each level, as the page writes them.
pub fn path(trip: Trip, levels: [Level]) -> List<Text> {
  (slot, date) = (trip.slot, trip.id.date)
  month = "{months[date.month - 1]} {date.year}"
  names: List<Text> = [slot.service, slot.route, slot.day.label, slot.period, month]
  levels.map(level => names[Int(level)])
}

pub fn nearest(numerator: Int, denominator: Int) -> Int {
  numerator / denominator + Int(2 * (numerator % denominator) >= denominator)
}

// The boardings on each kind of day.
pub fn modeled_days(trips: [Trip], levels: [Level], minimum: Int) -> List<Int> {
  var days: List<Int> = [0, 0, 0]
  var seen = Set<List<Text>>()
  for trip in trips {
    days[Int(trip.slot.day)] += trip.boardings()
    home = path(trip, levels)
    if trip.outcome != :uncounted or seen.has(home) { continue }
    seen.add(home)
    uncounted = trips.filter(other => other.outcome == :uncounted and path(other, levels) == home)
    for depth in reverse 0..=levels.size {
      sample =
        trips.filter(other => other.is_counted() and path(other, levels).starts_with(home[..depth]))
      if sample.size < minimum { continue }
      estimate = nearest(uncounted.size * sample.sum(other => other.boardings()), sample.size)
      deal(estimate, uncounted, edit days)
      break
    }
  }

  days
}

// Each trip gets an equal part in whole boardings, weekdays first, and passes on what's left over.
pub fn deal(estimate: Int, trips: [Trip], edit days: List<Int>) {
  var left_over = 0
  for trip in trips.sorted_by(it => Int(it.slot.day)) {
    days[Int(trip.slot.day)] += (estimate + left_over) / trips.size
    left_over = (estimate + left_over) % trips.size
  }
}

pub fn modeled_total(trips: [Trip], levels: [Level], minimum: Int) -> Int {
  modeled_days(trips, levels, minimum).sum()
}

// This is for trips that aren't taken as a year by their dates.
pub fn modeled_lines(trips: [Trip], method: Method, calendar: Calendar) -> List<Line> {
  days = modeled_days(trips, method.levels, method.minimum)
  Day.all.map(day => {
    boardings = days[Int(day)]
    dates = Set.of(trips.filter(trip => trip.slot.day == day).map(trip => trip.id.date)).size
    if calendar.extent == :whole_year {
      return Line { day, dates, boardings, days_a_year: dates, season: 100, annual: boardings }
    }

    days_a_year: Int = [calendar.weekdays, calendar.saturdays, calendar.sundays][Int(day)]
    season = calendar.season
    annual = if dates == 0 { 0 } else { nearest(boardings * days_a_year * season, dates * 100) }
    Line { day, dates, boardings, days_a_year, season, annual }
  })
}

// A trip with the boardings that it's given.
pub data Ride { trip: Trip, own: Int = 0, borrowed: Int = 0 }

pub fn Ride.total(self) -> Int { @trip.boardings() + @own + @borrowed }

// The boardings on each trip, for checking the months. Routes have to be numbers.
pub fn modeled_rides(trips: [Trip], method: Method) -> List<Ride> {
  var rides = trips.filter(trip => trip.outcome != :uncounted).map(trip => Ride { trip })
  uncounted = trips.filter(trip => trip.outcome == :uncounted).sorted_by(trip => {
    (Int(trip.slot.day), trip.id.date.year, trip.id.date.month, route_number(trip))
  })

  for home, members in uncounted.group_by(trip => path(trip, method.levels)) {
    (estimate, is_own) = modeled_estimate(home, members.size, trips, method)
    var left_over = 0
    for trip in members {
      share = (estimate + left_over) / members.size
      left_over = (estimate + left_over) % members.size
      rides.push(if is_own { Ride { trip, own: share } } else { Ride { trip, borrowed: share } })
    }
  }

  rides
}

fn modeled_estimate(home: [Text], uncounted: Int, trips: [Trip], method: Method) -> (Int, Bool) {
  for depth in reverse 0..=home.size {
    sample =
      trips.filter(it => it.is_counted() and path(it, method.levels).starts_with(home[..depth]))
    if sample.size < method.minimum { continue }
    return (nearest(uncounted * sample.sum(it => it.boardings()), sample.size), depth == home.size)
  }

  (0, false)
}

pub fn route_number(trip: Trip) -> Int { trip.slot.route.to_int() else panic("it's a number") }

pub fn month_of(ride: Ride) -> Text { "{ride.trip.id.date}"[..7] }
