// Scales the dates that the trips cover to a year, one kind of day at a time.
import fields
import time
import ./calendar { Calendar, Season }
import ./census { Census }
import ./coverage { Coverage, are_dates_of, dates_on, is_taken_whole }
import ./expansion { Group, all_boardings, keeps_counts }
import ./rounding { divide_rounded, is_rounded }
import ./scopes { Scope }
import ./shares { estimated_on, share_on }
import ./tallies { boardings_in }
import ./trips { Day, Trip }

// How one kind of day gets from the boardings in the data to its part of the year.
pub data Line {
  key day: Day,
  dates: Size,
  boardings: Int,
  days_a_year: Size,
  season: Season,
  annual: Int,
}

pub Line is fields.Fields

pub fn lines(
  census: Census,
  groups: [Group],
  coverage: Coverage,
  calendar: Calendar,
) -> List<Line> {
  proved require every group in groups { keeps_counts(group, census.trips) }
  proved require are_dates_of(coverage.dates, census.trips)
  claim are_lines_of(result, groups, census.trips, coverage, calendar)

  is_whole_year = coverage.is_whole_year(calendar.extent)

  // A whole year has every season, and adjusting it could give less than was counted.
  season: Season = if is_whole_year { 100 } else { calendar.season }
  Day.all.map(day => {
    dates = coverage.dates.count(((_, kind)) => kind == day)
    boardings = total_on(day, groups, census)
    days_a_year: Size = if is_whole_year { dates } else { calendar.days(day) }
    proof boardings_have_a_date(day, groups, census.trips, coverage.dates)
    annual = annualize(boardings, dates, days_a_year, season)
    Line { day, dates, boardings, days_a_year, season, annual }
  })
}

fn total_on(day: Day, groups: [Group], census: Census) -> Int {
  proved require every group in groups { keeps_counts(group, census.trips) }
  claim result == boardings_on(day, groups, census.trips)

  census.tally(Scope { day }).boardings + groups.sum(group => estimated_on(day, group, census))
}

// Scales and adjusts in one division, so that the figure is rounded just once. A kind of day that
// has no dates adds nothing to the year.
pub fn annualize(boardings: Int, dates: Int, days_a_year: Int, season: Season) -> Int {
  claim if dates == 0 { result == 0 }
  claim if boardings >= 0 and days_a_year >= 0 and dates > 0 {
    is_rounded(result, boardings * days_a_year * season, 100 * dates)
  }

  // A year's own figure comes through exactly.
  claim if boardings >= 0 and days_a_year == dates and dates > 0 and season == 100 {
    result == boardings
  }

  if dates == 0 {
    0
  } else {
    divide_rounded(boardings * days_a_year * season, 100 * dates)
  }
}

// The rest of this file is what those claims go by, and what follows from them.

// There's a line for each kind of day, which has its average date times its days in a year,
// adjusted for the season.
pub spec fn are_lines_of(
  found: [Line],
  groups: [Group],
  trips: [Trip],
  coverage: Coverage,
  calendar: Calendar,
) -> Bool {
  found.size == 3 and every at, line in found {
    Int(line.day) == at and is_line_of(line, groups, trips, coverage, calendar)
  }
}

spec fn is_line_of(
  line: Line,
  groups: [Group],
  trips: [Trip],
  coverage: Coverage,
  calendar: Calendar,
) -> Bool {
  is_whole = is_taken_whole(calendar.extent, coverage.served)
  line.boardings == boardings_on(line.day, groups, trips)
    and line.dates == dates_on(line.day, coverage.dates)
    and line.days_a_year == (if is_whole { line.dates } else { days_on(line.day, calendar) })
    and line.season == (if is_whole { 100 } else { calendar.season })
    and is_scaled(line)
}

// Boardings are never dropped for want of a date to divide them by.
pub spec fn is_scaled(line: Line) -> Bool {
  if line.dates == 0 { return line.boardings == 0 and line.annual == 0 }
  line.boardings >= 0
    and is_rounded(line.annual, line.boardings * line.days_a_year * line.season, 100 * line.dates)
}

pub spec fn boardings_on(day: Day, groups: [Group], trips: [Trip]) -> Int {
  boardings_in(trips, Scope { day }) + groups.sum(group => share_on(day, group, trips))
}

spec fn days_on(day: Day, calendar: Calendar) -> Int {
  [calendar.weekdays, calendar.saturdays, calendar.sundays][Int(day)]
}

proof fn boardings_have_a_date(
  day: Day,
  groups: [Group],
  trips: [Trip],
  dates: [(time.Date, Day)],
) {
  require every group in groups { keeps_counts(group, trips) }
  require are_dates_of(dates, trips)
  claim boardings_on(day, groups, trips) >= 0
  claim if dates_on(day, dates) == 0 { boardings_on(day, groups, trips) == 0 }

  if dates_on(day, dates) == 0 {
    prove every trip in trips { trip.slot.day != day }
    prove every group in groups { share_on(day, group, trips) == 0 }
  }
}

pub proof fn lines_add_up(
  found: [Line],
  groups: [Group],
  trips: [Trip],
  coverage: Coverage,
  calendar: Calendar,
) {
  require every group in groups { keeps_counts(group, trips) }
  require are_lines_of(found, groups, trips, coverage, calendar)
  claim found.sum(line => line.boardings) == all_boardings(groups, trips)
  claim if is_taken_whole(calendar.extent, coverage.served) {
    found.sum(line => line.annual) == all_boardings(groups, trips)
  }

  days_add_up(groups, trips)
  prove found[0].day == :weekday and found[1].day == :saturday and found[2].day == :sunday
  prove every line in found {
    if is_taken_whole(calendar.extent, coverage.served) { line.annual == line.boardings }
  }
}

proof fn days_add_up(groups: [Group], trips: [Trip]) {
  require every group in groups { keeps_counts(group, trips) }
  claim boardings_on(:weekday, groups, trips)
      + boardings_on(:saturday, groups, trips)
      + boardings_on(:sunday, groups, trips)
    == all_boardings(groups, trips)
}
