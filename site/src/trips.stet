// What's known about one trip on one date.
import time

// The schedule that a date ran. A holiday usually runs Sunday's.
pub table Day | label: Str       | plural: Str {
  weekday     | "Weekday"        | "Weekdays"
  saturday    | "Saturday"       | "Saturdays"
  sunday      | "Sunday/holiday" | "Sundays and holidays"
}

pub fn month_name(month: time.YearMonth) -> Text {
  "{time.month_names[month.month - 1].first_bytes(3)} {month.year}"
}

// All that a trip can be grouped by.
pub data Slot { service: Text, route: Text, day: Day, period: Text, month: time.YearMonth }

// The limit is far above what any bus carries, and keeps every sum from overflowing.
pub type Boardings = Int where 0 <= it <= 99_999

// A canceled trip has nowhere to hold boardings.
pub type Outcome = counted(Boardings) | uncounted | canceled

// A schedule uses the same names every day, so it takes the date to tell trips apart.
pub data TripId { date: time.Date, name: Text }

pub fn TripId.describe(self) -> Text { "Trip {@name} on {@date}" }

// A trip's month is that of its date, whatever its start time.
pub data Trip { id: TripId, slot: Slot, outcome: Outcome } where slot.month == id.date.year_month()

// A date runs one schedule, so no two of its trips have different kinds of day.
pub spec fn has_one_day_a_date(trips: [Trip]) -> Bool {
  every trip in trips {
    every other in trips {
      trip.id.date != other.id.date or trip.slot.day == other.slot.day
    }
  }
}

pub fn Trip.is_counted(self) -> Bool { @outcome is :counted(_) }

pub fn Trip.is_operated(self) -> Bool { @outcome != :canceled }

pub fn Trip.boardings(self) -> Int {
  if @outcome is :counted(boardings) { boardings } else { 0 }
}
