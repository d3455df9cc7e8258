// Four weeks of a made-up agency. As at many real ones, its counters are on the newer buses, which
// mostly run the busy routes at busy times. So an average of all its counts is far too high.
import random
import time
import ./reading { Tables }
import ./trips { Day }
import ./values { Period }
import ./year { Line }

pub const agency = "Port Aurora Transit"

const first_date = time.Date { year: 2026, month: 9, day: 28 }
const last_date = time.Date { year: 2026, month: 10, day: 25 }
const thanksgiving = time.Date { year: 2026, month: 10, day: 12 }

// `headway` is the minutes between trips, and `fitted` is the share of its buses with a counter.
table Route  | title: Str       | service: Str | headway: Int | riders: F64 | fitted: F64 {
  king       | "1 King"         | "Frequent"   | 24           | 52.0        | 0.5
  university | "2 University"   | "Frequent"   | 30           | 63.0        | 0.42
  harbour    | "7 Harbour"      | "Local"      | 40           | 29.0        | 0.16
  portage    | "9 Portage"      | "Local"      | 45           | 22.0        | 0.1
  tamarack   | "12 Tamarack"    | "Local"      | 50           | 15.0        | 0.05
  mill       | "15 Mill Road"   | "Local"      | 60           | 12.0        | 0.02
  airport    | "40 Airport"     | "Express"    | 60           | 24.0        | 0.2
  lakeshore  | "44 Lakeshore"   | "Express"    | 30           | 34.0        | 0.07
  village    | "81 Old Village" | "Community"  | 60           | 8.0         | 0.06
  loon       | "83 Loon Lake"   | "Community"  | 90           | 5.0         | 0.0
}

table runs(route: Route, day: Day, period: Period) -> Bool {
  :lakeshore                       | :weekday | :am_peak or :pm_peak => true
  :lakeshore                       | _        | _                    => false
  :village or :loon                | :sunday  | _                    => false
  :village or :loon                | _        | :evening             => false
  :king or :university or :airport | _        | _                    => true
  _                                | _        | :early or :night     => false
  _                                | _        | _                    => true
}

table demand(day: Day, period: Period) -> F64 {
  :weekday  | :am_peak            => 1.3
  :weekday  | :midday             => 0.95
  :weekday  | :pm_peak            => 1.45
  :weekday  | :evening            => 0.6
  :saturday | :midday or :pm_peak => 0.8
  :sunday   | :midday or :pm_peak => 0.6
  _         | :early or :night    => 0.28
  _         | _                   => 0.4
}

// How often the buses with counters are out, compared with a weekday's peak.
table availability(day: Day, period: Period) -> F64 {
  _        | :early or :night     => 0.2
  _        | :evening             => 0.4
  :weekday | :am_peak or :pm_peak => 1.0
  _        | _                    => 0.7
}

// `carried` has the boardings on every trip, counted or not, which no real agency knows.
pub type Sample { pub readonly tables: Tables, carried: Map<Day, Int> = Map() }

pub fn Sample.new() -> Sample {
  var rng = random.new(1867)
  var sample = Sample {
    tables: Tables {
      operated: "date,trip,service type,route,day type,start,status\n",
      counted: "date,trip,boardings\n",
    },
  }

  for date in first_date.through(last_date) {
    for route in Route.all {
      for minute in 5 * 60..24 * 60 by route.headway {
        sample.add_trip(date, route, minute, edit rng)
      }
    }
  }

  sample
}

fn Sample.add_trip(edit self, date: time.Date, route: Route, minute: Int, edit rng: random.Rng) {
  (day, period) = (day_of(date), values.period_at(minute / 60))
  if not runs(route, day, period) { return }

  start = "{(minute / 60).zero_pad(2)}:{(minute % 60).zero_pad(2)}"
  trip = "{date},{route.title.cut(' ').0}-{start.replace(":", "")}"
  is_canceled = rng.chance(0.015)
  status = if is_canceled { "Canceled" } else { "Operated" }
  @tables.operated.add("{trip},{route.service},{route.title},{day.label},{start},{status}\n")
  if is_canceled { return }

  expected = route.riders * demand(day, period)
  boardings = (expected * (1.0 + 0.25 * rng.normal())).round().to_int_clamped(0, 200)
  @carried.get_or_insert(day, 0) += boardings
  if rng.chance(route.fitted * availability(day, period)) {
    @tables.counted.add("{trip},{boardings}\n")
  }
}

fn day_of(date: time.Date) -> Day {
  if date == thanksgiving { :sunday } else { values.usual_day(date) }
}

// The annual figure that a counter on every bus would have given, scaled as the sample's lines are.
pub fn Sample.true_annual(self, lines: [Line]) -> Int {
  lines.sum(line => year.annualize(@carried[line.day], line.dates, line.days_a_year, line.season))
}
