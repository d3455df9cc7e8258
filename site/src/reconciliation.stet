// Proves that the Months tab agrees with the counts, the headline and the Year lines. None of this
// runs.
import ./calendar { Calendar }
import ./census { is_division }
import ./coverage { Coverage }
import ./details { Detail, details }
import ./expansion { Method }
import ./figures { Figures }
import ./portions {
  Portion, Portions, borrowed_in, go_to_uncounted_trips, is_ridership_of, own_in, total_in,
}
import ./report { Report, Row, is_report_of, is_row_of }
import ./rounding { handed_out, share_at }
import ./route_year { route_share, weights_on }
import ./scopes { Scope }
import ./study { Study }
import ./tallies { boardings_in, uncounted_in }
import ./trips { Day, Slot, Trip }
import ./year { Line, is_scaled }

// The details add up to the headline's three kinds of boardings, and to each Year line.
pub proof fn details_add_up(study: Study, method: Method, calendar: Calendar) {
  claim if study.estimate(method, calendar) returns estimate
      and Portions.of(study.census, method) returns portions
      and details(study, portions) returns found {
    found.sum(it => Int(it.ridership.tally.boardings)) == estimate.figures.counted
      and found.sum(it => it.ridership.own) == estimate.figures.own
      and found.sum(it => it.ridership.borrowed) == estimate.figures.borrowed
      and every line in estimate.lines { detailed_on(line.day, found) == line.boardings }
  }

  if study.estimate(method, calendar) returns estimate
      and Portions.of(study.census, method) returns portions
      and details(study, portions) returns found {
    portions_agree(study, method, calendar)
    kinds_add_up(found, study.census.trips, portions.all)
    prove every line in estimate.lines { detailed_on(line.day, found) == line.boardings } by {
      day_of_details_adds_up(line.day, found, study.census.trips, portions.all)
    }
  }
}

spec fn detailed_on(day: Day, found: [Detail]) -> Int {
  found.sum(it => if it.scope.day == day {
    it.ridership.tally.boardings + it.ridership.own + it.ridership.borrowed
  } else {
    0
  })
}

// The table of boardings adds up across and down, and its bars to the headline.
pub proof fn table_adds_up(study: Study, method: Method, calendar: Calendar) {
  claim if study.estimate(method, calendar) returns estimate
      and Portions.of(study.census, method) returns portions
      and Report.of(study, portions, estimate.lines, :boardings) returns report {
    adds_up_to(estimate.figures, report)
  }

  if study.estimate(method, calendar) returns estimate
      and Portions.of(study.census, method) returns portions
      and Report.of(study, portions, estimate.lines, :boardings) returns report {
    portions_agree(study, method, calendar)
    report_adds_up(estimate.figures, report, study.census.trips, study.coverage, portions.all)
  }
}

spec fn adds_up_to(figures: Figures, report: Report) -> Bool {
  (report.system.total else 0) == figures.counted + figures.own + figures.borrowed
    and report.routes.sum(row => row.total else 0) == (report.system.total else 0)
    and adds_up_across(report.system)
    and (every row in report.routes { adds_up_across(row) })
    and (every at, figure in report.system.months {
      report.routes.sum(row => month_of(row, at)) == (figure else 0)
    })
    and report.months.sum(it => Int(it.ridership.tally.boardings)) == figures.counted
    and report.months.sum(it => it.ridership.own) == figures.own
    and report.months.sum(it => it.ridership.borrowed) == figures.borrowed
}

spec fn adds_up_across(row: Row) -> Bool {
  row.months.sum(figure => figure else 0) == (row.total else 0)
}

spec fn month_of(row: Row, at: Int) -> Int {
  if 0 <= at < row.months.size { row.months[at] else 0 } else { 0 }
}

// The routes' years add up to the annual figure.
pub proof fn years_add_up(study: Study, method: Method, calendar: Calendar) {
  claim if study.estimate(method, calendar) returns estimate
      and estimate.annual() returns annual
      and Portions.of(study.census, method) returns portions
      and Report.of(study, portions, estimate.lines, :boardings) returns report {
    report.system.annual == annual and report.routes.sum(row => row.annual) == annual
  }

  if study.estimate(method, calendar) returns estimate
      and Portions.of(study.census, method) returns portions
      and Report.of(study, portions, estimate.lines, :boardings) returns report {
    portions_agree(study, method, calendar)
    lines_are_shared(report.routes, estimate.lines, study.census.trips, portions.all)
  }
}

// A route's month never has fewer boardings than were counted on it, and has just those if it has
// no uncounted trips.
pub proof fn months_keep_their_counts(study: Study, method: Method, lines: [Line]) {
  spec trips = study.census.trips
  claim if Portions.of(study.census, method) returns portions
      and Report.of(study, portions, lines, :boardings) returns report {
    every row in report.routes {
      every at, month in report.months {
        scope = Scope { route: row.scope.route, month: month.scope.month }
        month_of(row, at) >= boardings_in(trips, scope)
          and (uncounted_in(trips, scope) > 0 or month_of(row, at) == boardings_in(trips, scope))
      }
    }
  }

  if Portions.of(study.census, method) returns portions {
    prove every scope: Scope { total_covers_counts(scope, trips, portions.all) } by {
      scope_covers_its_counts(scope, trips, portions.all)
    }
  }
}

// The rest of this file is the steps of those four proofs.

spec fn total_covers_counts(scope: Scope, trips: [Trip], portions: [Portion]) -> Bool {
  (total, counted) = (total_in(scope, trips, portions), boardings_in(trips, scope))
  total >= counted >= 0
    and (uncounted_in(trips, scope) > 0 or total == counted)
    and (total == 0 or any trip in trips { scope.holds(trip.slot) })
}

proof fn scope_covers_its_counts(scope: Scope, trips: [Trip], portions: [Portion]) {
  require go_to_uncounted_trips(portions, trips)
  claim total_covers_counts(scope, trips, portions)
}

proof fn portions_agree(study: Study, method: Method, calendar: Calendar) {
  spec trips = study.census.trips
  claim if study.estimate(method, calendar) returns estimate
      and Portions.of(study.census, method) returns portions {
    go_to_uncounted_trips(portions.all, trips)
      and figures_match_portions(estimate.figures, trips, portions.all)
      and lines_match_portions(estimate.lines, trips, portions.all)
  }

  if study.estimate(method, calendar) returns estimate {
    sum_same(
      estimate.groups,
      it => if it.basis is :own { 0 } else { it.estimated },
      it => if it.basis is :borrowed(_) { it.estimated } else { 0 },
    )
  }
}

spec fn figures_match_portions(figures: Figures, trips: [Trip], portions: [Portion]) -> Bool {
  figures.counted == boardings_in(trips, Scope {})
    and figures.own == own_in(portions, Scope {})
    and figures.borrowed == borrowed_in(portions, Scope {})
}

spec fn lines_match_portions(lines: [Line], trips: [Trip], portions: [Portion]) -> Bool {
  every line in lines {
    is_scaled(line) and line.boardings == total_in(Scope { day: line.day }, trips, portions)
  }
}

spec fn boardings_of(trip: Trip) -> Int {
  if trip.outcome is :counted(n) { Int(n) } else { 0 }
}

spec fn is_in_one_part(parts: [Scope], slot: Slot) -> Bool {
  parts.count(it => it.holds(slot)) == 1
}

// `within` narrows a part to the trips that it shares with the whole.
proof fn scopes_add_up(
  parts: [Scope],
  whole: Scope,
  within: fn(Scope) -> Scope,
  trips: [Trip],
  portions: [Portion],
) {
  require go_to_uncounted_trips(portions, trips)
  require every trip in trips { is_in_one_part(parts, trip.slot) }
  require every part in parts {
    every slot: Slot {
      within(part).holds(slot) == (part.holds(slot) and whole.holds(slot))
    }
  }

  claim parts.sum(it => boardings_in(trips, within(it))) == boardings_in(trips, whole) by {
    prove every part in parts {
      boardings_in(trips, within(part)) == trips.sum(it => if part.holds(it.slot) {
        if whole.holds(it.slot) { boardings_of(it) } else { 0 }
      } else {
        0
      })
    } by {
      prove every trip in trips {
        within(part).holds(trip.slot) == (part.holds(trip.slot) and whole.holds(trip.slot))
      }
    }

    items_add_up(
      parts,
      trips,
      it => it.slot,
      it => if whole.holds(it.slot) { boardings_of(it) } else { 0 },
      it => boardings_in(trips, within(it)),
    )
  }

  claim parts.sum(it => own_in(portions, within(it))) == own_in(portions, whole) by {
    items_add_up(
      parts,
      portions,
      it => it.slot,
      it => if whole.holds(it.slot) { it.estimated.own } else { 0 },
      it => own_in(portions, within(it)),
    )
  }

  claim parts.sum(it => borrowed_in(portions, within(it))) == borrowed_in(portions, whole) by {
    items_add_up(
      parts,
      portions,
      it => it.slot,
      it => if whole.holds(it.slot) { it.estimated.borrowed } else { 0 },
      it => borrowed_in(portions, within(it)),
    )
  }
}

proof fn totals_add_up(
  parts: [Scope],
  whole: Scope,
  within: fn(Scope) -> Scope,
  trips: [Trip],
  portions: [Portion],
) {
  require go_to_uncounted_trips(portions, trips)
  require every trip in trips { is_in_one_part(parts, trip.slot) }
  require every part in parts {
    every slot: Slot {
      within(part).holds(slot) == (part.holds(slot) and whole.holds(slot))
    }
  }

  claim parts.sum(it => total_in(within(it), trips, portions)) == total_in(whole, trips, portions)

  scopes_add_up(parts, whole, within, trips, portions)
}

proof fn items_add_up<T: Exact>(
  parts: [Scope],
  items: [T],
  slot_of: fn(T) -> Slot,
  of_item: fn(T) -> Int,
  of_part: fn(Scope) -> Int,
) {
  require every item in items { is_in_one_part(parts, slot_of(item)) }
  require every part in parts {
    of_part(part) == items.sum(item => if part.holds(slot_of(item)) { of_item(item) } else { 0 })
  }

  claim parts.sum(of_part) == items.sum(of_item)

  sum_by_rows_or_columns(
    parts,
    items,
    (part, item) => if part.holds(slot_of(item)) { of_item(item) } else { 0 },
    of_part,
    of_item,
  )
}

proof fn kinds_add_up(found: [Detail], trips: [Trip], portions: [Portion]) {
  require go_to_uncounted_trips(portions, trips)
  require is_division(found.map(it => it.scope), [:month, :route, :day], trips)
  require every detail in found {
    is_ridership_of(detail.ridership, detail.scope, trips, portions)
  }

  claim found.sum(it => Int(it.ridership.tally.boardings)) == boardings_in(trips, Scope {})
  claim found.sum(it => it.ridership.own) == own_in(portions, Scope {})
  claim found.sum(it => it.ridership.borrowed) == borrowed_in(portions, Scope {})

  scopes_add_up(found.map(it => it.scope), Scope {}, it => it, trips, portions)
}

proof fn day_of_details_adds_up(day: Day, found: [Detail], trips: [Trip], portions: [Portion]) {
  require go_to_uncounted_trips(portions, trips)
  require is_division(found.map(it => it.scope), [:month, :route, :day], trips)
  require every detail in found {
    is_ridership_of(detail.ridership, detail.scope, trips, portions)
  }

  claim detailed_on(day, found) == total_in(Scope { day }, trips, portions)

  parts = found.map(it => it.scope)
  items_add_up(
    parts,
    trips,
    it => it.slot,
    it => if it.slot.day == day { boardings_of(it) } else { 0 },
    it => if it.day == day { boardings_in(trips, it) } else { 0 },
  )
  items_add_up(
    parts,
    portions,
    it => it.slot,
    it => if it.slot.day == day { it.estimated.own } else { 0 },
    it => if it.day == day { own_in(portions, it) } else { 0 },
  )
  items_add_up(
    parts,
    portions,
    it => it.slot,
    it => if it.slot.day == day { it.estimated.borrowed } else { 0 },
    it => if it.day == day { borrowed_in(portions, it) } else { 0 },
  )
  prove detailed_on(day, found)
    == parts.sum(it => if it.day == day { total_in(it, trips, portions) } else { 0 })
  prove boardings_in(trips, Scope { day })
    == parts.sum(it => if it.day == day { boardings_in(trips, it) } else { 0 })
  prove own_in(portions, Scope { day })
    == parts.sum(it => if it.day == day { own_in(portions, it) } else { 0 })
  prove borrowed_in(portions, Scope { day })
    == parts.sum(it => if it.day == day { borrowed_in(portions, it) } else { 0 })
}

proof fn report_adds_up(
  figures: Figures,
  report: Report,
  trips: [Trip],
  coverage: Coverage,
  portions: [Portion],
) {
  require go_to_uncounted_trips(portions, trips)
    and figures_match_portions(figures, trips, portions)
  require report.measure == :boardings and is_report_of(report, trips, coverage, portions)
  claim adds_up_to(figures, report)

  (months, routes) = (report.months.map(it => it.scope), report.routes.map(it => it.scope))
  row_adds_up(report.system, months, trips, coverage, portions)
  prove every row in report.routes {
    has_totals(row, months, trips, portions) and adds_up_across(row)
  } by {
    row_adds_up(row, months, trips, coverage, portions)
  }

  prove report.routes.sum(row => row.total else 0) == (report.system.total else 0) by {
    totals_add_up(routes, Scope {}, it => Scope { route: it.route }, trips, portions)
  }

  prove every at, figure in report.system.months {
    report.routes.sum(row => month_of(row, at)) == (figure else 0)
  } by {
    month = months[at].month
    totals_add_up(routes, Scope { month }, it => Scope { route: it.route, month }, trips, portions)
  }

  scopes_add_up(months, Scope {}, it => it, trips, portions)
}

spec fn has_totals(row: Row, months: [Scope], trips: [Trip], portions: [Portion]) -> Bool {
  route = row.scope.route
  (row.total else 0) == total_in(Scope { route }, trips, portions)
    and row.months.size == months.size
    and every at, it in months {
      month_of(row, at) == total_in(Scope { route, month: it.month }, trips, portions)
    }
}

proof fn row_adds_up(
  row: Row,
  months: [Scope],
  trips: [Trip],
  coverage: Coverage,
  portions: [Portion],
) {
  require go_to_uncounted_trips(portions, trips) and is_division(months, [:month], trips)
  require is_row_of(row, months, none, trips, coverage, portions)
  claim has_totals(row, months, trips, portions) and adds_up_across(row)

  route = row.scope.route
  prove every at, it in months {
    month_of(row, at) == total_in(Scope { route, month: it.month }, trips, portions)
  } by {
    scope_covers_its_counts(Scope { route, month: it.month }, trips, portions)
  }

  totals_add_up(months, Scope { route }, it => Scope { route, month: it.month }, trips, portions)
}

proof fn lines_are_shared(rows: [Row], lines: [Line], trips: [Trip], portions: [Portion]) {
  spec routes = rows.map(it => it.scope)

  require go_to_uncounted_trips(portions, trips) and lines_match_portions(lines, trips, portions)
  require is_division(routes, [:route], trips)
  require every at, row in rows {
    row.annual == lines.sum(line => route_share(at, routes, line, trips, portions))
  }

  claim rows.sum(row => row.annual) == lines.sum(line => line.annual)

  places = range_list(0, rows.size)
  prove every line in lines {
    line.annual == places.sum(at => route_share(at, routes, line, trips, portions))
  } by {
    line_is_shared(line, routes, trips, portions)
  }

  sum_by_rows_or_columns(
    places,
    lines,
    (at, line) => route_share(at, routes, line, trips, portions),
    at => lines.sum(line => route_share(at, routes, line, trips, portions)),
    line => line.annual,
  )
}

proof fn line_is_shared(line: Line, routes: [Scope], trips: [Trip], portions: [Portion]) {
  require go_to_uncounted_trips(portions, trips) and is_division(routes, [:route], trips)
  require is_scaled(line) and line.boardings == total_in(Scope { day: line.day }, trips, portions)
  claim line.annual
    == range_list(0, routes.size).sum(at => route_share(at, routes, line, trips, portions))

  weights = weights_on(line.day, routes, trips, portions)
  totals_add_up(
    routes,
    Scope { day: line.day },
    it => Scope { route: it.route, day: line.day },
    trips,
    portions,
  )

  // The routes' boardings are all of the line's, so the last running total is its whole figure.
  prove weights.sum() == line.boardings
  shares_add_up(
    routes.size,
    line.annual,
    weights,
    at => route_share(at, routes, line, trips, portions),
  )
}

proof fn shares_add_up(taken: Int, boardings: Int, weights: [Int], share: fn(Int) -> Int) {
  require 0 <= taken <= weights.size
  require every at in 0..weights.size { share(at) == share_at(at, boardings, weights) }
  claim range_list(0, taken).sum(share) == handed_out(taken, boardings, weights)

  if taken > 0 { shares_add_up(taken - 1, boardings, weights, share) }
}
