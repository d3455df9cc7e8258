// What the analyst says about the year, which is saved with the other choices.
import json { Json }
import ./trips { Day }

pub type DayCount = Int where 0 <= it <= 366

// An average day of the year, as a percentage of one on the trips' dates. `SeasonField` gives
// these limits in its refusal.
pub type Season = Int where 50 <= it <= 200

// How much of a year the analyst says that the trips are.
pub table Extent | label: Str {
  by_dates       | "Go by the dates"
  whole_year     | "A whole year"
  part_year      | "Part of a year"
}

pub Extent is Json

// How many days a year run each schedule, whether the trips are scaled to them, and how they're
// then adjusted for the season. The default moves eleven holidays to Sunday's.
pub data Calendar {
  weekdays: DayCount = 250,
  saturdays: DayCount = 52,
  sundays: DayCount = 63,
  extent: Extent = :by_dates,
  season: Season = 100,
}

pub Calendar is Json

pub fn Calendar.days(self, day: Day) -> DayCount {
  match day {
    :weekday => @weekdays
    :saturday => @saturdays
    :sunday => @sundays
  }
}

pub fn Calendar.set_days(edit self, day: Day, count: DayCount) {
  match day {
    :weekday => @weekdays = count
    :saturday => @saturdays = count
    :sunday => @sundays = count
  }
}
