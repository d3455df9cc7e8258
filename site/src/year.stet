// Scales the dates that the trips cover to a year, one kind of day at a time.
import fields
import json { Json }
import time
import ./census { Census }
import ./expansion { Group, all_boardings, keeps_counts }
import ./rounding { divide_rounded, is_rounded }
import ./scopes { Scope }
import ./shares { estimated_on, share_on, uncounted_on }
import ./tallies { boardings_in }
import ./trips { Day, Trip, has_one_day_a_date }

pub type DayCount = Int where 0 <= it <= 366, "Enter from 0 to 366 days."

// An average day of the year, as a percentage of one on the trips' dates.
pub type Season = Int where 50 <= it <= 200, "Enter from 50 to 200 percent."

// How much of a year the analyst says that the trips are.
pub table Extent | label: Str {
  by_dates       | "Go by the dates"
  whole_year     | "A whole year"
  part_year      | "Part of a year"
}

pub Extent is Json

// How many days a year run each schedule, whether the trips are scaled to them, and how they're
// then adjusted for the season. The default moves eleven holidays to Sunday's.
pub data Calendar {
  weekdays: DayCount = 250,
  saturdays: DayCount = 52,
  sundays: DayCount = 63,
  extent: Extent = :by_dates,
  season: Season = 100,
}

pub Calendar is Json

pub fn Calendar.days(self, day: Day) -> DayCount {
  match day {
    :weekday => @weekdays
    :saturday => @saturdays
    :sunday => @sundays
  }
}

pub fn Calendar.set_days(edit self, day: Day, count: DayCount) {
  match day {
    :weekday => @weekdays = count
    :saturday => @saturdays = count
    :sunday => @sundays = count
  }
}

// The dates that have trips, in order. A date whose trips were all canceled is among `dates`, or
// scaling would fill it with an average day's riders, but it isn't `served`.
pub data Coverage { dates: List<(time.Date, Day)>, served: List<(time.Date, Day)> }

pub fn Coverage.of(trips: [Trip]) -> Coverage {
  proved require has_one_day_a_date(trips)
  claim are_dates_of(result.dates, trips)
  claim are_dates_of(result.served, trips.filter(trip => trip.outcome is not :canceled))

  served = dates_of(trips.filter(trip => trip.outcome is not :canceled))
  Coverage { dates: dates_of(trips), served }
}

fn dates_of(trips: [Trip]) -> List<(time.Date, Day)> {
  proved require has_one_day_a_date(trips)
  claim are_dates_of(result, trips)

  Map.of(trips, trip => (trip.id.date, trip.slot.day)).into_list().sorted_by(((date, _)) => date)
}

// Each date of a trip is there once, in order and with its kind of day, and no other date is.
pub spec fn are_dates_of(dates: [(time.Date, Day)], trips: [Trip]) -> Bool {
  dates.strictly_sorted((earlier, later) => earlier.0 < later.0)
    and (every trip in trips { dates.has((trip.id.date, trip.slot.day)) })
    and every entry in dates {
      any trip in trips { entry == (trip.id.date, trip.slot.day) }
    }
}

pub fn Coverage.span(self) -> (time.Date, time.Date)? {
  ((try @dates.first()).0, (try @dates.last()).0)
}

// If every trip ran within one year, scaling them down loses riders that the year really had.
pub fn Coverage.is_within_a_year(self) -> Bool {
  @served.is_empty() or time.days_between(@served[0].0, @served[@served.size - 1].0) < 366
}

// Trips that are a whole year need no scaling.
pub fn Coverage.is_whole_year(self, extent: Extent) -> Bool {
  claim result == is_taken_whole(extent, @served)

  match extent {
    :by_dates => @looks_like_a_year()
    :whole_year => true
    :part_year => false
  }
}

pub spec fn is_taken_whole(extent: Extent, served: [(time.Date, Day)]) -> Bool {
  extent == :whole_year or (extent == :by_dates and is_a_year(served))
}

// An agency may not run on weekends or holidays, so this allows short gaps, but not so many that a
// weekly sample would pass.
// Canceled dates have no say, since switching the scaling on or off could add riders.
fn Coverage.looks_like_a_year(self) -> Bool {
  claim result == is_a_year(@served)

  if @served.size < 240 { return false }
  for at in 1..@served.size {
    if time.days_between(@served[at - 1].0, @served[at].0) > 7 { return false }
  }

  360 <= time.days_between(@served[0].0, @served[@served.size - 1].0) + 1 <= 366
}

// At least 240 dates, spanning 360 to 366 days, with at most a week from one to the next.
spec fn is_a_year(dates: [(time.Date, Day)]) -> Bool {
  dates.size >= 240
    and dates[dates.size - 1].0.day_number() - dates[0].0.day_number() + 1 is 360..=366
    and every at in 1..dates.size { dates[at].0.day_number() <= dates[at - 1].0.day_number() + 7 }
}

// How one kind of day gets from the boardings in the data to its part of the year.
pub data Line {
  key day: Day,
  dates: Size,
  boardings: Int,
  days_a_year: Size,
  season: Season,
  annual: Int,
}

pub Line is fields.Fields

pub fn lines(
  census: Census,
  groups: [Group],
  coverage: Coverage,
  calendar: Calendar,
) -> List<Line> {
  proved require every group in groups { keeps_counts(group, census.trips) }
  proved require are_dates_of(coverage.dates, census.trips)
  claim are_lines_of(result, groups, census.trips, coverage, calendar)

  is_whole_year = coverage.is_whole_year(calendar.extent)

  // A whole year has every season, and adjusting it could give less than was counted.
  season: Season = if is_whole_year { 100 } else { calendar.season }
  Day.all.map(day => {
    dates = coverage.dates.count(((_, kind)) => kind == day)
    boardings = total_on(day, groups, census)
    days_a_year: Size = if is_whole_year { dates } else { calendar.days(day) }
    proof boardings_have_a_date(day, groups, census.trips, coverage.dates)
    annual = annualize(boardings, dates, days_a_year, season)
    Line { day, dates, boardings, days_a_year, season, annual }
  })
}

fn total_on(day: Day, groups: [Group], census: Census) -> Int {
  proved require every group in groups { keeps_counts(group, census.trips) }
  claim result == boardings_on(day, groups, census.trips)

  census.tally(Scope { day }).boardings + groups.sum(group => estimated_on(day, group, census))
}

// What a group's estimate comes to in a year.
pub fn annual_estimate(group: Group, census: Census, year_lines: [Line]) -> Int {
  proved require keeps_counts(group, census.trips)
  claim result == estimated_a_year(group, census.trips, year_lines)

  year_lines.sum(line => annual_share(group, census, line))
}

fn annual_share(group: Group, census: Census, line: Line) -> Int {
  proved require keeps_counts(group, census.trips)
  claim result == scaled_share(share_on(line.day, group, census.trips), line)

  proof shares.shares_are_fair(line.day, group, census.trips)
  annualize(estimated_on(line.day, group, census), line.dates, line.days_a_year, line.season)
}

// Each kind of day's share is scaled as its line is. Half a boarding or more is rounded up.
pub spec fn estimated_a_year(group: Group, trips: [Trip], year_lines: [Line]) -> Int {
  year_lines.sum(line => scaled_share(share_on(line.day, group, trips), line))
}

spec fn scaled_share(share: Int, line: Line) -> Int {
  if line.dates == 0 { return 0 }

  (product, divisor) = (share * line.days_a_year * line.season, 100 * line.dates)
  product / divisor + Int(2 * (product % divisor) >= divisor)
}

// Scales and adjusts in one division, so that the figure is rounded just once. A kind of day that
// has no dates adds nothing to the year.
pub fn annualize(boardings: Int, dates: Int, days_a_year: Int, season: Season) -> Int {
  claim if dates == 0 { result == 0 }
  claim if boardings >= 0 and days_a_year >= 0 and dates > 0 {
    is_rounded(result, boardings * days_a_year * season, 100 * dates)
  }

  // A year's own figure comes through exactly.
  claim if boardings >= 0 and days_a_year == dates and dates > 0 and season == 100 {
    result == boardings
  }

  if dates == 0 {
    0
  } else {
    divide_rounded(boardings * days_a_year * season, 100 * dates)
  }
}

// There's a line for each kind of day, which has its average date times its days in a year,
// adjusted for the season.
pub spec fn are_lines_of(
  found: [Line],
  groups: [Group],
  trips: [Trip],
  coverage: Coverage,
  calendar: Calendar,
) -> Bool {
  found.size == 3 and every at, line in found {
    Int(line.day) == at and is_line_of(line, groups, trips, coverage, calendar)
  }
}

spec fn is_line_of(
  line: Line,
  groups: [Group],
  trips: [Trip],
  coverage: Coverage,
  calendar: Calendar,
) -> Bool {
  is_whole = is_taken_whole(calendar.extent, coverage.served)
  line.boardings == boardings_on(line.day, groups, trips)
    and line.dates == dates_on(line.day, coverage.dates)
    and line.days_a_year == (if is_whole { line.dates } else { days_on(line.day, calendar) })
    and line.season == (if is_whole { 100 } else { calendar.season })
    and is_scaled(line)
}

// Boardings are never dropped for want of a date to divide them by.
pub spec fn is_scaled(line: Line) -> Bool {
  if line.dates == 0 { return line.boardings == 0 and line.annual == 0 }
  line.boardings >= 0
    and is_rounded(line.annual, line.boardings * line.days_a_year * line.season, 100 * line.dates)
}

pub spec fn boardings_on(day: Day, groups: [Group], trips: [Trip]) -> Int {
  boardings_in(trips, Scope { day }) + groups.sum(group => share_on(day, group, trips))
}

pub spec fn dates_on(day: Day, dates: [(time.Date, Day)]) -> Int { dates.count(it => it.1 == day) }

spec fn days_on(day: Day, calendar: Calendar) -> Int {
  [calendar.weekdays, calendar.saturdays, calendar.sundays][Int(day)]
}

proof fn boardings_have_a_date(
  day: Day,
  groups: [Group],
  trips: [Trip],
  dates: [(time.Date, Day)],
) {
  require every group in groups { keeps_counts(group, trips) }
  require are_dates_of(dates, trips)
  claim boardings_on(day, groups, trips) >= 0
  claim if dates_on(day, dates) == 0 { boardings_on(day, groups, trips) == 0 }

  if dates_on(day, dates) == 0 {
    prove every trip in trips { trip.slot.day != day }
    prove every group in groups { share_on(day, group, trips) == 0 }
  }
}

pub proof fn lines_add_up(
  found: [Line],
  groups: [Group],
  trips: [Trip],
  coverage: Coverage,
  calendar: Calendar,
) {
  require every group in groups { keeps_counts(group, trips) }
  require are_lines_of(found, groups, trips, coverage, calendar)
  claim found.sum(line => line.boardings) == all_boardings(groups, trips)
  claim if is_taken_whole(calendar.extent, coverage.served) {
    found.sum(line => line.annual) == all_boardings(groups, trips)
  }

  days_add_up(groups, trips)
  prove found[0].day == :weekday and found[1].day == :saturday and found[2].day == :sunday
  prove every line in found {
    if is_taken_whole(calendar.extent, coverage.served) { line.annual == line.boardings }
  }
}

proof fn days_add_up(groups: [Group], trips: [Trip]) {
  require every group in groups { keeps_counts(group, trips) }
  claim boardings_on(:weekday, groups, trips)
      + boardings_on(:saturday, groups, trips)
      + boardings_on(:sunday, groups, trips)
    == all_boardings(groups, trips)
}

pub proof fn whole_year_keeps_estimate(
  group: Group,
  found: [Line],
  trips: [Trip],
  dates: [(time.Date, Day)],
) {
  require keeps_counts(group, trips) and are_dates_of(dates, trips)
  require found.size == 3 and every at, line in found {
    Int(line.day) == at
      and line.dates == dates_on(line.day, dates)
      and line.days_a_year == line.dates
      and line.season == 100
  }

  claim estimated_a_year(group, trips, found) == group.estimated

  prove every line in found {
    scaled_share(share_on(line.day, group, trips), line) == share_on(line.day, group, trips)
  } by {
    shares.shares_are_fair(line.day, group, trips)
    if line.dates == 0 {
      prove every trip in trips { trip.slot.day != line.day }
    }
  }

  prove found[0].day == :weekday and found[1].day == :saturday and found[2].day == :sunday
}
