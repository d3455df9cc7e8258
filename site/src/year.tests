import ./calendar { Extent }
import ./expansion { Method, expand }
import ./fixtures { DrawnTrip, nesting_for, route_on, trip_on, slot, town, trips_from, year_round }
import ./nesting
import ./scopes { Level }

fn lines_for(trips: [Trip], levels: [Level], calendar: Calendar = Calendar {}) -> List<Line> {
  census = Census(trips)
  lines(census, expand(census, Method { levels, minimum: 3 }), Coverage.of(trips), calendar)
}

// One trip of ten boardings on each of these days of 2026, which are numbered from 0.
fn daily(days: Size, runs: fn(Int) -> Bool) -> List<Trip> {
  List.filled_by(days, number => number).filter(number => runs(number)).map(number => {
    date = time.Date.of(2026, 1, 1)?.plus_days(number) else panic("that's a date")
    trip_on(date, slot("Local", "1", :weekday, "Midday"), :counted(10))
  })
}

test "each kind of day is scaled by itself" {
  expect lines_for(town(), nesting.standard) == [
    Line {
      day: :weekday,
      dates: 1,
      boardings: 724,
      days_a_year: 250,
      season: 100,
      annual: 181_000,
    },
    Line { day: :saturday, dates: 1, boardings: 56, days_a_year: 52, season: 100, annual: 2912 },
    Line { day: :sunday, dates: 0, boardings: 0, days_a_year: 63, season: 100, annual: 0 },
  ]
}

test "a group that mixes days gives each day its own trips' estimate" {
  expect lines_for(town(), []).map(line => line.boardings) == [218 + 14 * 34, 20 + 34, 0]
}

test "a whole year isn't scaled, even if it has no weekends" {
  expect lines_for(daily(365, _ => true).reversed(), [])[0].annual == 3650
  expect lines_for(daily(365, number => number % 7 < 5), [])[0].annual == 2610
}

test "a sample from across a year is scaled, and so are two years" {
  expect lines_for(daily(365, number => number % 7 == 0), [])[0].annual == 2500
  expect lines_for(daily(365, number => number / 30 != 6), [])[0].annual == 2500
  expect lines_for(daily(730, _ => true), [])[0].annual == 2500
}

// Ten boardings a day come to 2,500 whenever they're scaled.
fn annual_of(trips: [Trip]) -> Int { lines_for(trips, []).sum(line => line.annual) }

test "a whole year spans 360 to 366 days" {
  expect [359, 360, 366, 367].map(days => annual_of(daily(days, _ => true)))
    == [2500, 3600, 3660, 2500]
}

test "a whole year has at least 240 dates" {
  var trips = daily(360, number => number % 3 != 1)
  expect trips.size == 240 and annual_of(trips) == 2400
  trips.remove(100)
  expect annual_of(trips) == 2500
}

test "a whole year has at most a week between dates, even its first two or its last two" {
  for from in [0, 180, 357] {
    expect annual_of(daily(365, number => not (from < number < from + 7))) == 3590
  }

  for from in [0, 180, 356] {
    expect annual_of(daily(365, number => not (from < number < from + 8))) == 2500
  }
}

test "many trips on too few dates aren't a whole year" {
  trips = daily(365, number => number % 2 == 0)
  expect annual_of(trips + trips) == 2 * 2500
}

test "a date that was canceled outright isn't given riders" {
  var trips = daily(2, _ => true)
  trips[1].outcome = :canceled
  expect lines_for(trips, [])[0].annual == 1250
}

test "a canceled date neither completes a whole year nor runs past one" {
  for (days, without, with_it) in [(360, 2500, 2493), (367, 3660, 3660)] {
    var trips = daily(days, _ => true)
    trips[days - 1].outcome = :canceled
    expect (annual_of(trips[..days - 1]), annual_of(trips)) == (without, with_it)
  }
}

test "one canceled trip after a whole year adds no riders" {
  trips = year_round(:counted(10)).filter(trip => trip.id.date.day % 3 != 0)
  canceled = trip_on(time.Date { year: 2027, month: 1, day: 4 }, trips[0].slot, :canceled)
  expect (annual_of(trips), annual_of(trips + [canceled])) == (2460, 2460)
}

test "a month's strike gets no riders, if its trips are listed as canceled" {
  var trips = year_round(:counted(10))
  for number in 100..130 { trips[number].outcome = :canceled }

  // It took 20 weekdays, 5 Saturdays and 5 Sundays.
  expect lines_for(trips, []).map(line => (line.boardings, line.dates, line.annual))
    == [(2410, 261, 2308), (470, 52, 470), (470, 52, 569)]

  own_calendar = Calendar { weekdays: 261, saturdays: 52, sundays: 52 }
  expect lines_for(trips, [], calendar: own_calendar).sum(line => line.annual) == 3350
}

test "the days add up to the outline's total" (drawn: List<DrawnTrip>, pick: u16) {
  (trips, levels) = (trips_from(drawn), nesting_for(pick))
  total = expand(Census(trips), Method { levels, minimum: 3 }).sum(group => group.total())
  expect lines_for(trips, levels).sum(line => line.boardings) == total
}

fn annual_at(season: Season, trips: [Trip], extent: Extent = :by_dates) -> Int {
  lines_for(trips, [], calendar: Calendar { extent, season }).sum(line => line.annual)
}

test "the season multiplies the year, and a half goes up" {
  seasons: List<Season> = [100, 80, 77, 50, 200]
  expect seasons.map(season => annual_at(season, route_on("2026-10-05", "7", [101])))
    == [25_250, 20_200, 19_443, 12_625, 50_500]
}

test "an adjusted line is rounded just once" {
  trips = route_on("2026-10-05", "7", [1])
    + route_on("2026-10-06", "7", [1])
    + route_on("2026-10-07", "7", [2])
  expect (annual_at(100, trips), annual_at(200, trips)) == (333, 667)
}

test "a whole year isn't adjusted, unless it's called part of one" {
  trips = year_round(:counted(10))
  for (season, adjusted) in [(Season(80), 2920), (Season(200), 7300)] {
    expect Extent.all.map(extent => annual_at(season, trips, extent: extent))
      == [3650, 3650, adjusted]
  }
}
