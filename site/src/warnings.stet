// Decides when each warning about the figures is due. The views only have the words.
import time
import ./calendar { Calendar, Extent }
import ./census { Census }
import ./coverage { Coverage }
import ./expansion { Group, Method, is_expansion }
import ./figures { Figures }
import ./scopes { Level, Scope }
import ./study { Study }
import ./trips { Trip }
import ./year { Line }

// These show above every tab, from views/cautions.stet.

// Not even the whole system has enough counts.
pub fn leaves_out_trips(figures: Figures) -> Bool { figures.unestimated_trips > 0 }

// The kinds of day that the calendar runs, but that no trip is listed on.
pub fn missing_days(lines: [Line], calendar: Calendar) -> List<Line> {
  lines.filter(line => line.dates == 0 and calendar.days(line.day) > 0)
}

pub fn is_short_year(coverage: Coverage, extent: Extent) -> Bool {
  coverage.is_whole_year(extent) and coverage.dates.size < 365
}

pub fn is_long_year(coverage: Coverage, extent: Extent) -> Bool {
  coverage.is_whole_year(extent) and not coverage.is_within_a_year()
}

// The lines that have more dates than the calendar has days. Several years are meant to.
pub fn scaled_down(lines: [Line], coverage: Coverage) -> List<Line> {
  if not coverage.is_within_a_year() { return [] }
  lines.filter(line => line.days_a_year < line.dates)
}

// The lines that the season takes below the boardings that they already have.
pub fn adjusted_down(lines: [Line], coverage: Coverage) -> List<Line> {
  if not coverage.is_within_a_year() { return [] }
  lines.filter(line => line.season < 100 and line.annual < line.boardings)
}

// A wholly canceled date lowers the average day, which a whole year doesn't go by.
pub fn dates_lowering_average(study: Study, extent: Extent) -> List<time.Date> {
  if study.coverage.is_whole_year(extent) { [] } else { study.canceled_dates() }
}

// This shows under Year, from views/year_table.stet.

// The days in a calendar that's in use, if they aren't a year's.
pub fn odd_calendar_days(coverage: Coverage, calendar: Calendar) -> Int? {
  days = calendar.weekdays + calendar.saturdays + calendar.sundays
  if coverage.is_whole_year(calendar.extent) or days is 365..=366 { none } else { days }
}

// These show under Months, from views/months.stet.

// Whether the table tells apart months, or routes, that the estimates don't.
pub fn shares_averages(level: Level, census: Census, groups: [Group], levels: [Level]) -> Bool {
  not levels.has(level)
    and groups.any(group => group.source() is not none)
    and ran_in_several(level, census)
}

fn ran_in_several(level: Level, census: Census) -> Bool {
  claim if level == :month and not result { ran_in_one_month(Scope {}, census.trips) }

  served = census.divide([level]).filter(scope => census.tally(scope).operated() > 0)
  prove every trip in census.trips {
    if trip.is_operated() {
      any scope in served { scope.holds(trip.slot) }
    }
  }

  served.size > 1
}

// With Month in the nesting, the estimates of the groups whose lenders ran trips in several months.
// It's none if there's no such group, which isn't the same as borrowing 0.
pub fn borrowed_across_months(census: Census, groups: [Group], levels: [Level]) -> Int? {
  if not levels.has(:month) { return none }
  borrowers = groups.filter(group => borrows_across_months(group, census))
  if borrowers.is_empty() { none } else { borrowers.sum(group => group.estimated) }
}

// A lender ran trips in its borrower's month, so it's enough to ask whether it ran any others.
fn borrows_across_months(group: Group, census: Census) -> Bool {
  claim if not result and group.basis is :borrowed(lender) and group.scope.month is not none {
    lender.month is not none or ran_in_one_month(lender, census.trips)
  }

  :borrowed(lender) = group.basis else return false
  that_month = Scope { ..lender, month: group.scope.month }
  census.tally(lender).operated() > census.tally(that_month).operated()
}

// The rest of this file is what those claims go by, and what follows from them.

spec fn ran_in_one_month(scope: Scope, trips: [Trip]) -> Bool {
  every trip in trips {
    every other in trips {
      if trip.is_operated()
          and other.is_operated()
          and scope.holds(trip.slot)
          and scope.holds(other.slot) {
        trip.slot.month == other.slot.month
      }
    }
  }
}

// Unless there's a warning, no trip is estimated from a count that was taken in another month.
pub proof fn months_share_no_average_unwarned(
  census: Census,
  groups: [Group],
  method: Method,
  group: Group,
  uncounted: Trip,
  counted: Trip,
) {
  require is_expansion(groups, census.trips, method) and groups.has(group)
  require census.trips.has(uncounted) and uncounted.outcome is :uncounted
  require census.trips.has(counted) and counted.outcome is :counted(_)
  require group.scope.holds(uncounted.slot)
  require group.source() is some(source) and source.holds(counted.slot)
  claim if shares_averages(:month, census, groups, method.levels) returns false
      and borrowed_across_months(census, groups, method.levels) returns none {
    counted.slot.month == uncounted.slot.month
  }
}
