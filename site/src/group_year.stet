// What one group's estimate comes to in a year, which the ranked list goes by.
import time
import ./census { Census }
import ./coverage { are_dates_of, dates_on }
import ./expansion { Group, keeps_counts }
import ./shares { estimated_on, share_on }
import ./trips { Day, Trip }
import ./year { Line, annualize }

pub fn annual_estimate(group: Group, census: Census, year_lines: [Line]) -> Int {
  proved require keeps_counts(group, census.trips)
  claim result == estimated_a_year(group, census.trips, year_lines)

  year_lines.sum(line => group_share(group, census, line))
}

fn group_share(group: Group, census: Census, line: Line) -> Int {
  proved require keeps_counts(group, census.trips)
  claim result == scaled_share(share_on(line.day, group, census.trips), line)

  proof shares.shares_are_fair(line.day, group, census.trips)
  annualize(estimated_on(line.day, group, census), line.dates, line.days_a_year, line.season)
}

// The rest of this file is what those claims go by, and what follows from them.

// Each kind of day's share is scaled as its line is. Half a boarding or more is rounded up.
pub spec fn estimated_a_year(group: Group, trips: [Trip], year_lines: [Line]) -> Int {
  year_lines.sum(line => scaled_share(share_on(line.day, group, trips), line))
}

spec fn scaled_share(share: Int, line: Line) -> Int {
  if line.dates == 0 { return 0 }

  (product, divisor) = (share * line.days_a_year * line.season, 100 * line.dates)
  product / divisor + Int(2 * (product % divisor) >= divisor)
}

pub proof fn whole_year_keeps_estimate(
  group: Group,
  found: [Line],
  trips: [Trip],
  dates: [(time.Date, Day)],
) {
  require keeps_counts(group, trips) and are_dates_of(dates, trips)
  require found.size == 3 and every at, line in found {
    Int(line.day) == at
      and line.dates == dates_on(line.day, dates)
      and line.days_a_year == line.dates
      and line.season == 100
  }

  claim estimated_a_year(group, trips, found) == group.estimated

  prove every line in found {
    scaled_share(share_on(line.day, group, trips), line) == share_on(line.day, group, trips)
  } by {
    shares.shares_are_fair(line.day, group, trips)
    if line.dates == 0 {
      prove every trip in trips { trip.slot.day != line.day }
    }
  }

  prove found[0].day == :weekday and found[1].day == :saturday and found[2].day == :sunday
}
