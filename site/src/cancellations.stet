// Proves that canceled trips add nothing, by comparing any two sets of trips that differ only in
// their canceled ones. None of this runs.
import time
import ./calendar { Calendar }
import ./census { Census }
import ./coverage { are_dates_of, dates_on }
import ./expansion {
  Group, Method, canceled_trips_add_nothing, expand, has_right_basis, is_expansion, keeps_counts,
}
import ./rounding { is_rounded }
import ./scopes { Scope }
import ./shares { share_on, uncounted_on }
import ./study { Study }
import ./tallies { boardings_in, counted_in, uncounted_in }
import ./trips { Day, Trip }
import ./year { Line, boardings_on, is_scaled }

spec fn operate_alike(trips: [Trip], others: [Trip]) -> Bool {
  trips.filter(trip => trip.outcome is not :canceled)
    == others.filter(trip => trip.outcome is not :canceled)
}

// The two are the same but for how many of their trips were canceled.
spec fn are_twins(group: Group, other: Group) -> Bool {
  group.scope == other.scope
    and group.basis == other.basis
    and group.estimated == other.estimated
    and group.tally.boardings == other.tally.boardings
    and group.tally.counted == other.tally.counted
    and group.tally.uncounted == other.tally.uncounted
}

// All of its trips were canceled.
spec fn is_idle(group: Group) -> Bool {
  group.tally.counted == 0
    and group.tally.uncounted == 0
    and group.tally.boardings == 0
    and group.estimated == 0
    and group.basis == :complete
}

// Each group that ran a trip comes out the same, and any other has no boardings.
pub proof fn cancellations_change_no_group(census: Census, other: Census, method: Method) {
  require operate_alike(census.trips, other.trips)
  claim if expand(census, method) returns groups and expand(other, method) returns others {
    are_matched(groups, others)
  }

  if expand(census, method) returns groups and expand(other, method) returns others {
    groups_are_matched(groups, others, census.trips, other.trips, method)
  }
}

// The dates that they fall on are the only way that canceled trips reach the annual figure.
pub proof fn cancellations_only_add_dates(
  study: Study,
  other: Study,
  method: Method,
  calendar: Calendar,
) {
  require operate_alike(study.census.trips, other.census.trips)

  spec trips = study.census.trips
  spec other_trips = other.census.trips
  claim if study.estimate(method, calendar) returns ours
      and other.estimate(method, calendar) returns theirs {
    ours.figures.counted == theirs.figures.counted
      and ours.figures.own == theirs.figures.own
      and ours.figures.borrowed == theirs.figures.borrowed
      and (every at, line in ours.lines { line.boardings == theirs.lines[at].boardings })
      and if has_dates_of(trips, other_trips) and has_dates_of(other_trips, trips) {
        ours.lines == theirs.lines
      }
  }

  if study.estimate(method, calendar) returns ours
      and other.estimate(method, calendar) returns theirs {
    // The groups pair off both ways, so whatever is added up over them is the same.
    groups_are_matched(ours.groups, theirs.groups, trips, other_trips, method)
    groups_are_matched(theirs.groups, ours.groups, other_trips, trips, method)
    estimates_are_alike(ours.groups, theirs.groups)
    prove every at, line in ours.lines { line.boardings == theirs.lines[at].boardings } by {
      days_are_alike(line.day, ours.groups, theirs.groups, trips, other_trips)
    }

    if has_dates_of(trips, other_trips) and has_dates_of(other_trips, trips) {
      dates_are_alike(study.coverage.dates, other.coverage.dates, trips, other_trips)
      same_dates_are_served(study, other)
      prove every at, line in ours.lines { line == theirs.lines[at] } by {
        scales_alike(line, theirs.lines[at])
      }
    }
  }
}

// Listing more canceled dates never adds riders to the year.
pub proof fn canceled_dates_add_no_riders(
  study: Study,
  longer: Study,
  method: Method,
  calendar: Calendar,
) {
  require operate_alike(study.census.trips, longer.census.trips)
  require has_dates_of(longer.census.trips, study.census.trips)
  claim if study.estimate(method, calendar) returns ours
      and longer.estimate(method, calendar) returns theirs {
    every at, line in ours.lines { theirs.lines[at].annual <= line.annual }
  }

  if study.estimate(method, calendar) returns ours
      and longer.estimate(method, calendar) returns theirs {
    cancellations_only_add_dates(study, longer, method, calendar)
    same_dates_are_served(study, longer)
    prove every entry in study.coverage.dates { longer.coverage.dates.has(entry) }
    prove every at, line in ours.lines { theirs.lines[at].annual <= line.annual } by {
      has_no_fewer_dates(line.day, study.coverage.dates, longer.coverage.dates)
      more_dates_scale_lower(line, theirs.lines[at])
    }
  }
}

spec fn has_dates_of(trips: [Trip], others: [Trip]) -> Bool {
  every other in others {
    any trip in trips {
      trip.id.date == other.id.date and trip.slot.day == other.slot.day
    }
  }
}

spec fn are_matched(groups: [Group], others: [Group]) -> Bool {
  every group in groups {
    is_idle(group) or others.count(other => are_twins(group, other)) == 1
  }
}

// The rest of this file is the steps of those three proofs.

spec fn tally_alike(trips: [Trip], others: [Trip]) -> Bool {
  every scope: Scope {
    counted_in(trips, scope) == counted_in(others, scope)
      and uncounted_in(trips, scope) == uncounted_in(others, scope)
      and boardings_in(trips, scope) == boardings_in(others, scope)
  }
}

proof fn tallies_are_alike(trips: [Trip], others: [Trip]) {
  require operate_alike(trips, others)
  claim tally_alike(trips, others)

  prove every scope: Scope {
    counted_in(trips, scope) == counted_in(others, scope)
      and uncounted_in(trips, scope) == uncounted_in(others, scope)
      and boardings_in(trips, scope) == boardings_in(others, scope)
  } by {
    canceled_trips_add_nothing(trips, scope)
    canceled_trips_add_nothing(others, scope)
  }
}

proof fn groups_are_matched(
  groups: [Group],
  others: [Group],
  trips: [Trip],
  other_trips: [Trip],
  method: Method,
) {
  require operate_alike(trips, other_trips)
  require is_expansion(groups, trips, method) and is_expansion(others, other_trips, method)
  claim are_matched(groups, others)

  prove every group in groups {
    is_idle(group) or others.count(other => are_twins(group, other)) == 1
  } by {
    has_one_twin(group, others, trips, other_trips, method)
  }
}

// A group's twin is the one that holds any of its operated trips.
proof fn has_one_twin(
  group: Group,
  others: [Group],
  trips: [Trip],
  other_trips: [Trip],
  method: Method,
) {
  require operate_alike(trips, other_trips) and is_expansion(others, other_trips, method)
  require group.scope.is_divided_by(method.levels)
  require keeps_counts(group, trips) and has_right_basis(group, trips, method)
  claim is_idle(group) or others.count(other => are_twins(group, other)) == 1

  tallies_are_alike(trips, other_trips)
  if trips.first_where(it => group.scope.holds(it.slot) and it.outcome is not :canceled)
      is some(trip) {
    prove other_trips.has(trip)
    prove every other in others { are_twins(group, other) == other.scope.holds(trip.slot) } by {
      if other.scope.holds(trip.slot) {
        scope_fixes_group(group, other, trips, other_trips, method)
      }
    }
  } else {
    prove uncounted_in(trips, group.scope) == 0  // None of its trips ran, so it's idle.
  }
}

proof fn scope_fixes_group(
  group: Group,
  other: Group,
  trips: [Trip],
  other_trips: [Trip],
  method: Method,
) {
  require tally_alike(trips, other_trips) and group.scope == other.scope
  require keeps_counts(group, trips) and has_right_basis(group, trips, method)
  require keeps_counts(other, other_trips) and has_right_basis(other, other_trips, method)
  claim are_twins(group, other)

  prove group.basis == other.basis

  if group.source() is some(source) {
    rounding_is_unique(
      group.estimated,
      other.estimated,
      uncounted_in(trips, group.scope) * boardings_in(trips, source),
      counted_in(trips, source),
    )
  }
}

proof fn rounding_is_unique(whole: Int, other: Int, numerator: Int, denominator: Int) {
  require is_rounded(whole, numerator, denominator) and is_rounded(other, numerator, denominator)
  claim whole == other
}

proof fn estimates_are_alike(groups: [Group], others: [Group]) {
  require are_matched(groups, others) and are_matched(others, groups)
  claim groups.sum(group => group.estimated) == others.sum(group => group.estimated)
  claim groups.filter(it => it.basis is :borrowed(_)).sum(it => it.estimated)
    == others.filter(it => it.basis is :borrowed(_)).sum(it => it.estimated)

  twins_add_up_alike(groups, others, group => group.estimated)
  twins_add_up_alike(groups, others, it => if it.basis is :borrowed(_) { it.estimated } else { 0 })
}

proof fn days_are_alike(
  day: Day,
  groups: [Group],
  others: [Group],
  trips: [Trip],
  other_trips: [Trip],
) {
  require operate_alike(trips, other_trips)
  require are_matched(groups, others) and are_matched(others, groups)
  claim boardings_on(day, groups, trips) == boardings_on(day, others, other_trips)

  tallies_are_alike(trips, other_trips)
  twins_add_up_alike(groups, others, group => share_on(day, group, trips))
  prove every other in others {
    share_on(day, other, trips) == share_on(day, other, other_trips)
  } by {
    uncounted_are_alike(:weekday, other.scope, trips, other_trips)
    uncounted_are_alike(:saturday, other.scope, trips, other_trips)  // Sunday gets what's left.
  }
}

proof fn uncounted_are_alike(day: Day, scope: Scope, trips: [Trip], others: [Trip]) {
  require operate_alike(trips, others)
  claim uncounted_on(day, trips, scope) == uncounted_on(day, others, scope)

  prove uncounted_on(day, trips.filter(trip => trip.outcome is not :canceled), scope)
    == uncounted_on(day, trips, scope)
  prove uncounted_on(day, others.filter(trip => trip.outcome is not :canceled), scope)
    == uncounted_on(day, others, scope)
}

// Each sum is the sum over the pairs of twins.
proof fn twins_add_up_alike(groups: [Group], others: [Group], amount: fn(Group) -> Int) {
  require are_matched(groups, others) and are_matched(others, groups)
  require every group in groups {
    if is_idle(group) { amount(group) == 0 }
  }

  require every other in others {
    if is_idle(other) { amount(other) == 0 }
  }

  require every group in groups {
    every other in others {
      if are_twins(group, other) { amount(group) == amount(other) }
    }
  }

  claim groups.sum(amount) == others.sum(amount)

  prove every other in others {
    amount(other) == groups.sum(group => if are_twins(group, other) { amount(group) } else { 0 })
  } by {
    is_added_once_a_group(groups, group => are_twins(other, group), amount(other))
    sum_same(
      groups,
      group => if are_twins(other, group) { amount(other) } else { 0 },
      group => if are_twins(group, other) { amount(group) } else { 0 },
    )
  }

  sum_by_rows_or_columns(
    groups,
    others,
    (group, other) => if are_twins(group, other) { amount(group) } else { 0 },
    amount,
    amount,
  )
}

proof fn is_added_once_a_group(groups: [Group], is_home: fn(Group) -> Bool, amount: Int) {
  claim groups.sum(group => if is_home(group) { amount } else { 0 })
    == groups.count(is_home) * amount
}

proof fn dates_are_alike(
  dates: [(time.Date, Day)],
  others: [(time.Date, Day)],
  trips: [Trip],
  other_trips: [Trip],
) {
  require are_dates_of(dates, trips) and are_dates_of(others, other_trips)
  require has_dates_of(trips, other_trips) and has_dates_of(other_trips, trips)
  claim identical(dates, others)

  same_members_sorted(dates, others, (earlier, later) => earlier.0 < later.0)
}

proof fn same_dates_are_served(study: Study, other: Study) {
  require operate_alike(study.census.trips, other.census.trips)
  claim identical(study.coverage.served, other.coverage.served)

  same_members_sorted(
    study.coverage.served,
    other.coverage.served,
    (earlier, later) => earlier.0 < later.0,
  )
}

proof fn scales_alike(line: Line, other: Line) {
  require is_scaled(line) and is_scaled(other)
  require line.boardings == other.boardings and line.days_a_year == other.days_a_year
  require line.dates == other.dates and line.season == other.season
  claim line.annual == other.annual
}

proof fn has_no_fewer_dates(day: Day, dates: [(time.Date, Day)], more: [(time.Date, Day)]) {
  require dates.strictly_sorted((earlier, later) => earlier.0 < later.0)
  require every entry in dates { more.has(entry) }
  claim dates_on(day, dates) <= dates_on(day, more)

  if dates.last() is some(last) and more.find(last) is some(at) {
    has_no_fewer_dates(day, dates[..dates.size - 1], more.without(at))
  }
}

proof fn more_dates_scale_lower(line: Line, longer: Line) {
  require is_scaled(line) and is_scaled(longer) and line.boardings == longer.boardings
  require 0 <= line.dates <= longer.dates and line.season == longer.season
  require (line.days_a_year >= 0 and line.days_a_year == longer.days_a_year)
    or (line.days_a_year == line.dates and longer.days_a_year == longer.dates)
  claim longer.annual <= line.annual
}
