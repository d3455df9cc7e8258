// The dates that the trips cover, and whether those are a whole year.
import time
import ./calendar { Extent }
import ./scopes { Scope }
import ./trips { Day, Trip, has_one_day_a_date }

// The dates that have trips, in order. A date whose trips were all canceled is among `dates`, or
// scaling would fill it with an average day's riders, but it isn't `served`.
pub data Coverage { dates: List<(time.Date, Day)>, served: List<(time.Date, Day)> }

pub fn Coverage.of(trips: [Trip]) -> Coverage {
  proved require has_one_day_a_date(trips)
  claim are_dates_of(result.dates, trips)
  claim are_dates_of(result.served, trips.filter(trip => trip.outcome is not :canceled))

  served = dates_of(trips.filter(trip => trip.outcome is not :canceled))
  Coverage { dates: dates_of(trips), served }
}

fn dates_of(trips: [Trip]) -> List<(time.Date, Day)> {
  proved require has_one_day_a_date(trips)
  claim are_dates_of(result, trips)

  Map.of(trips, trip => (trip.id.date, trip.slot.day)).into_list().sorted_by(((date, _)) => date)
}

pub fn Coverage.span(self) -> (time.Date, time.Date)? {
  ((try @dates.first()).0, (try @dates.last()).0)
}

// The whole system's dates in a scope's month and of its kind of day, whatever its route.
pub fn Coverage.dates_in(self, scope: Scope) -> Int {
  claim result == dates_held(scope, @dates)

  @dates.count(((date, day)) => {
    (scope.day is none or scope.day == day)
      and (scope.month is none or scope.month == date.year_month())
  })
}

// If every trip ran within one year, scaling them down loses riders that the year really had.
pub fn Coverage.is_within_a_year(self) -> Bool {
  @served.is_empty() or time.days_between(@served[0].0, @served[@served.size - 1].0) < 366
}

// Trips that are a whole year need no scaling.
pub fn Coverage.is_whole_year(self, extent: Extent) -> Bool {
  claim result == is_taken_whole(extent, @served)

  match extent {
    :by_dates => @looks_like_a_year()
    :whole_year => true
    :part_year => false
  }
}

// An agency may not run on weekends or holidays, so this allows short gaps, but not so many that a
// weekly sample would pass.
// Canceled dates have no say, since switching the scaling on or off could add riders.
fn Coverage.looks_like_a_year(self) -> Bool {
  claim result == is_a_year(@served)

  if @served.size < 240 { return false }
  for at in 1..@served.size {
    if time.days_between(@served[at - 1].0, @served[at].0) > 7 { return false }
  }

  360 <= time.days_between(@served[0].0, @served[@served.size - 1].0) + 1 <= 366
}

// The rest of this file is what those claims go by.

// Each date of a trip is there once, in order and with its kind of day, and no other date is.
pub spec fn are_dates_of(dates: [(time.Date, Day)], trips: [Trip]) -> Bool {
  dates.strictly_sorted((earlier, later) => earlier.0 < later.0)
    and (every trip in trips { dates.has((trip.id.date, trip.slot.day)) })
    and every entry in dates {
      any trip in trips { entry == (trip.id.date, trip.slot.day) }
    }
}

pub spec fn dates_on(day: Day, dates: [(time.Date, Day)]) -> Int { dates.count(it => it.1 == day) }

pub spec fn dates_held(scope: Scope, dates: [(time.Date, Day)]) -> Int {
  dates.count(
    it => (scope.day is none or scope.day == it.1)
      and (scope.month is none or scope.month == it.0.year_month())
  )
}

pub spec fn is_taken_whole(extent: Extent, served: [(time.Date, Day)]) -> Bool {
  extent == :whole_year or (extent == :by_dates and is_a_year(served))
}

// At least 240 dates, spanning 360 to 366 days, with at most a week from one to the next.
spec fn is_a_year(dates: [(time.Date, Day)]) -> Bool {
  dates.size >= 240
    and dates[dates.size - 1].0.day_number() - dates[0].0.day_number() + 1 is 360..=366
    and every at in 1..dates.size { dates[at].0.day_number() <= dates[at - 1].0.day_number() + 7 }
}
