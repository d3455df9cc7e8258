test "dates are read only with the year first" {
  expect read_date(each("2026-10-03", "2026/10/03", "20261003")) == time.Date.of(2026, 10, 3)
  expect read_date(each("03/10/2026", "2026-02-30", "20261303", "")) is none
}

test "a date's day follows the week" {
  week = List.filled_by(7, number => time.Date.of(2026, 10, 5 + number) else panic("that's a date"))
  expect week.map(usual_day)
    == [:weekday, :weekday, :weekday, :weekday, :weekday, :saturday, :sunday]
}

test "a start time falls in one period" {
  starts = [
    "3:59", "04:00", "5:59", "6:00", "08:59:59", "9:00", "14:59", "15:00", "17:59", "18:00",
    "21:59", "22:00", "25:30",
  ]
  expect starts.map(start => read_start(start)?.name else "?").map(name => "{name}").join(" ")
    == "night early early am_peak am_peak midday midday pm_peak pm_peak evening evening night night"
  expect read_start(each("7", "7:5", "7:60", "7:30 PM", "48:00", "-1:00", "")) is none
}

// A start past midnight ends its service day, even where the clock would say Early.
expect read_start(each("24:00", "28:30", "47:59")) == :night

expect read_day("Férié") == :sunday and read_day("SAT") == :saturday and read_day("Weekend") is none
expect read_status("Cancelled") == true and read_status("") == false and read_status("?") is none

expect read_yes_or_no("TRUE") == true
  and read_yes_or_no("0") == false
  and read_yes_or_no("2") is none

expect read_boardings("0") == 0 and read_boardings("12.0") == 12
expect ["-1", "12.5", "1.000", "100000", "n/a"].all(text => read_boardings(text) is none)
