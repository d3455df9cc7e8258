// A set of trips, and all that one method makes of it.
import time
import ./calendar { Calendar, Season }
import ./census { Census }
import ./coverage { Coverage, are_dates_of, is_taken_whole }
import ./expansion { Group, Method, Minimum, all_boardings, expand, is_expansion }
import ./figures { Figures }
import ./nesting
import ./rounding { is_rounded }
import ./scopes { Level, Scope }
import ./tallies { boardings_in, canceled_in, counted_in, uncounted_in }
import ./trips { Trip, has_one_day_a_date }
import ./year

pub type Study { pub readonly census: Census, pub readonly coverage: Coverage }
  claim are_dates_of(@coverage.dates, @census.trips)
  claim are_dates_of(@coverage.served, @census.trips.filter(it => it.outcome is not :canceled))

pub fn Study.new(take trips: List<Trip>) -> Study {
  proved require has_one_day_a_date(trips)
  claim result.census.trips == trips

  coverage = Coverage.of(trips)
  Study { census: Census(trips), coverage }
}

// The dates whose trips were all canceled, earliest first.
pub fn Study.canceled_dates(self) -> List<time.Date> {
  claim result.strictly_sorted((earlier, later) => earlier < later)
  claim every date: time.Date { result.has(date) == is_wholly_canceled(date, @census.trips) }

  served = Set.of(@coverage.served.map(((date, _)) => date))
  @coverage.dates.map(((date, _)) => date).filter(date => not served.has(date))
}

spec fn is_wholly_canceled(date: time.Date, trips: [Trip]) -> Bool {
  (any trip in trips { trip.id.date == date })
    and every trip in trips { trip.id.date != date or trip.outcome is :canceled }
}

pub data Estimate { groups: List<Group>, figures: Figures, lines: List<year.Line> }

pub fn Estimate.annual(self) -> Int { @lines.sum(line => line.annual) }

// The percentage that the annual figure was adjusted by, which every line shares.
pub fn Estimate.season(self) -> Season { @lines[0].season }

pub fn Study.estimate(self, method: Method, calendar: Calendar) -> Estimate {
  spec trips = @census.trips
  claim is_expansion(result.groups, trips, method)
  claim is_headline(result.figures, result.groups, trips)
  claim if result.figures.total() returns total { total == all_boardings(result.groups, trips) }

  // Uncounted trips are left out just when the whole system is too thin, and the warning has each.
  claim result.figures.unestimated_trips
    == if counted_in(trips, Scope {}) < method.minimum { uncounted_in(trips, Scope {}) } else { 0 }

  // The Year lines hold those same boardings.
  claim year.are_lines_of(result.lines, result.groups, trips, @coverage, calendar)
  claim result.lines.sum(line => line.boardings) == all_boardings(result.groups, trips)

  // The annual figure adds up the scaled lines. A whole year isn't scaled, whatever its days.
  claim if result.annual() returns annual {
    annual == result.lines.sum(line => line.annual)
      and if is_taken_whole(calendar.extent, @coverage.served) {
        annual == all_boardings(result.groups, trips)
      }
  }

  // A season of 100 changes nothing, so each line is only scaled by the calendar.
  claim if calendar.season == 100 {
    every line in result.lines {
      line.dates == 0 or is_rounded(line.annual, line.boardings * line.days_a_year, line.dates)
    }
  }

  // The percentage that the headline gives is the one that every line was adjusted by.
  claim if result.season() returns season {
    every line in result.lines { line.season == season }
  }

  // An analyst who says that it's a whole year never gets less than was counted.
  claim if calendar.extent == :whole_year and result.annual() returns annual {
    annual >= boardings_in(trips, Scope {})
  }

  groups = expand(@census, method)
  (figures, lines) = (Figures.of(groups), year.lines(@census, groups, @coverage, calendar))
  proof all_or_none_are_estimated(groups, trips, method)
  proof year.lines_add_up(lines, groups, trips, @coverage, calendar)
  Estimate { groups, figures, lines }
}

// The headline has each counted boarding, each estimate and each trip once, under the right label.
spec fn is_headline(figures: Figures, groups: [Group], trips: [Trip]) -> Bool {
  figures.counted == boardings_in(trips, Scope {})
    and figures.own + figures.borrowed == groups.sum(group => group.estimated)
    and figures.borrowed == groups.filter(it => it.basis is :borrowed(_)).sum(it => it.estimated)
    and figures.counted_trips == counted_in(trips, Scope {})
    and figures.operated_trips == counted_in(trips, Scope {}) + uncounted_in(trips, Scope {})
    and figures.canceled_trips == canceled_in(trips, Scope {})
}

proof fn all_or_none_are_estimated(groups: [Group], trips: [Trip], method: Method) {
  require is_expansion(groups, trips, method)
  claim every group in groups {
    (group.basis is :unsupported)
      == (group.tally.uncounted > 0 and counted_in(trips, Scope {}) < method.minimum)
  } by {
    prove group.scope.widened_to(method.levels[..0]) == Scope {}
  }
}

// One nesting's result, without its groups.
pub data Alternative { levels: List<Level>, annual: Int, figures: Figures }

pub fn Study.alternatives(
  self,
  minimum: Minimum,
  calendar: Calendar,
  month_depth: Size?,
) -> List<Alternative> {
  nesting.compared(month_depth).map(levels => {
    estimate = @estimate(Method { levels, minimum }, calendar)
    Alternative { levels, annual: estimate.annual(), figures: estimate.figures }
  })
}
