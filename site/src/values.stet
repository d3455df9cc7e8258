// Reads the value in one cell. Each function gives none for text that it would have to guess at.
import time
import ./spelling { simplify }
import ./trips { Boardings, Day }

// The year has to come first, since Canada writes 03/04 both ways round.
pub fn read_date(text: Str) -> time.Date? {
  if text.size == 8 and text.parse_digits(10) is some(digits) {
    return time.Date.of(digits / 10_000, digits / 100 % 100, digits % 100)
  }

  time.Date.parse(text.replace("/", "-"))
}

pub fn usual_day(date: time.Date) -> Day {
  match date.weekday() {
    6 => :saturday
    7 => :sunday
    else => :weekday
  }
}

pub fn read_day(text: Str) -> Day? {
  match simplify(text) {
    "weekday" | "weekdays" | "wkdy" | "wk" | "semaine" => :weekday
    "monday" | "tuesday" | "wednesday" | "thursday" | "friday" => :weekday
    "mon" | "tue" | "wed" | "thu" | "fri" => :weekday
    "lundi" | "mardi" | "mercredi" | "jeudi" | "vendredi" => :weekday
    "saturday" | "sat" | "samedi" => :saturday
    "sunday" | "sun" | "holiday" | "sundayholiday" | "dimanche" | "ferie" => :sunday
    else => none
  }
}

// Whether a status says that its trip was canceled.
pub fn read_status(text: Str) -> Bool? {
  if text.is_empty() { return false }
  match simplify(text) {
    "operated" | "ran" | "completed" | "ok" | "effectue" => false
    "canceled" | "cancelled" | "missed" | "annule" => true
    else => none
  }
}

pub fn read_yes_or_no(text: Str) -> Bool? {
  if text.is_empty() { return false }
  match simplify(text) {
    "no" | "n" | "false" | "0" | "non" => false
    "yes" | "y" | "true" | "1" | "oui" => true
    else => none
  }
}

// Programs that keep counts as floats write 12 as 12.0.
pub fn read_boardings(text: Str) -> Boardings? {
  Boardings.of(try (text.strip_suffix(".0") else text).parse_digits(10))
}

pub table Period | label: Str {
  early          | "Early"
  am_peak        | "AM peak"
  midday         | "Midday"
  pm_peak        | "PM peak"
  evening        | "Evening"
  night          | "Night"
}

pub table period_at(hour: Int) -> Period {
  4..=5   => :early
  6..=8   => :am_peak
  9..=14  => :midday
  15..=17 => :pm_peak
  18..=21 => :evening
  else    => :night
}

// The period of a start time. A schedule writes half past one the next morning as 25:30.
pub fn read_start(text: Str) -> Period? {
  parts = text.split(':').list()
  if parts.size is not 2..=3 { return none }
  for part in parts[1..] {
    if part.size != 2 or try part.parse_digits(10) > 59 { return none }
  }

  hour = try parts[0].parse_digits(10)
  if hour < 48 { period_at(hour) } else { none }
}
