// Scales the dates that the trips cover to a year, one kind of day at a time.
import fields
import json { Json }
import time
import ./census { Census }
import ./expansion { Group, keeps_counts }
import ./scopes { Scope }
import ./shares { estimated_on }
import ./trips { Day, Trip, has_one_day_a_date }

pub type DayCount = Int where 0 <= it <= 366, "Enter from 0 to 366 days."

// How many days a year run each schedule. The default moves eleven holidays to Sunday's.
pub data Calendar { weekdays: DayCount = 250, saturdays: DayCount = 52, sundays: DayCount = 63 }
pub Calendar is Json

pub fn Calendar.days(self, day: Day) -> DayCount {
  match day {
    :weekday => @weekdays
    :saturday => @saturdays
    :sunday => @sundays
  }
}

pub fn Calendar.set_days(edit self, day: Day, count: DayCount) {
  match day {
    :weekday => @weekdays = count
    :saturday => @saturdays = count
    :sunday => @sundays = count
  }
}

// The dates that have trips, in order. A date whose trips were all canceled is still one of them,
// or scaling would fill it with an average day's riders.
pub data Coverage { dates: List<(time.Date, Day)> }

pub fn Coverage.of(trips: [Trip]) -> Coverage {
  proved require has_one_day_a_date(trips)
  claim are_dates_of(result.dates, trips)

  dates = Map.of(trips, trip => (trip.id.date, trip.slot.day)).into_list()
  Coverage { dates: dates.sorted_by(((date, _)) => date) }
}

// Each date of a trip is there once, in order and with its kind of day, and no other date is.
pub spec fn are_dates_of(dates: [(time.Date, Day)], trips: [Trip]) -> Bool {
  dates.strictly_sorted((earlier, later) => earlier.0 < later.0)
    and (every trip in trips { dates.has((trip.id.date, trip.slot.day)) })
    and every entry in dates {
      any trip in trips { entry == (trip.id.date, trip.slot.day) }
    }
}

pub fn Coverage.span(self) -> (time.Date, time.Date)? {
  ((try @dates.first()).0, (try @dates.last()).0)
}

// Trips that cover a year need no scaling. An agency may not run on weekends or holidays, so this
// allows short gaps, but not so many that a weekly sample would pass.
pub fn Coverage.is_whole_year(self) -> Bool {
  claim result == is_a_year(@dates)

  (first, last) = @span() else return false
  for at in 1..@dates.size {
    if time.days_between(@dates[at - 1].0, @dates[at].0) > 7 { return false }
  }

  360 <= time.days_between(first, last) + 1 <= 366 and @dates.size >= 240
}

// At least 240 dates, spanning 360 to 366 days, with at most a week from one to the next.
pub spec fn is_a_year(dates: [(time.Date, Day)]) -> Bool {
  dates.size >= 240
    and dates[dates.size - 1].0.day_number() - dates[0].0.day_number() + 1 is 360..=366
    and every at in 1..dates.size { dates[at].0.day_number() <= dates[at - 1].0.day_number() + 7 }
}

// How one kind of day gets from the boardings in the data to its part of the year.
pub data Line { key day: Day, dates: Int, boardings: Int, days_a_year: Int, annual: Int }
pub Line is fields.Fields

pub fn lines(
  census: Census,
  groups: [Group],
  coverage: Coverage,
  calendar: Calendar,
) -> List<Line> {
  proved require every group in groups { keeps_counts(group, census.trips) }

  is_whole_year = coverage.is_whole_year()
  Day.all.map(day => {
    dates = coverage.dates.count(((_, kind)) => kind == day)
    estimated = groups.sum(group => estimated_on(day, group, census))
    boardings = census.tally(Scope { day }).boardings + estimated
    days_a_year: Int = if is_whole_year { dates } else { calendar.days(day) }
    Line { day, dates, boardings, days_a_year, annual: scale(boardings, dates, days_a_year) }
  })
}

// To the nearest boarding. A kind of day that has no dates adds nothing to the year.
pub fn scale(boardings: Int, dates: Int, days_a_year: Int) -> Int {
  // A year's own figure comes through exactly.
  claim if boardings >= 0 and days_a_year == dates and dates > 0 { result == boardings }

  if dates == 0 { 0 } else { (2 * boardings * days_a_year + dates) / (2 * dates) }
}
