// Proves that canceled trips add nothing, by comparing any two sets of trips that differ only in
// their canceled ones. None of this runs.
import ./census { Census }
import ./expansion {
  Group, Method, all_boardings, canceled_trips_add_nothing, expand, has_right_basis, is_expansion,
  is_rounded, keeps_counts,
}
import ./scopes { Scope }
import ./tallies { boardings_in, counted_in, uncounted_in }
import ./trips { Trip }

spec fn operate_alike(trips: [Trip], others: [Trip]) -> Bool {
  trips.filter(trip => trip.outcome is not :canceled)
    == others.filter(trip => trip.outcome is not :canceled)
}

// The two are the same but for how many of their trips were canceled.
spec fn are_twins(group: Group, other: Group) -> Bool {
  group.scope == other.scope
    and group.basis == other.basis
    and group.estimated == other.estimated
    and group.tally.boardings == other.tally.boardings
    and group.tally.counted == other.tally.counted
    and group.tally.uncounted == other.tally.uncounted
}

// All of its trips were canceled.
spec fn is_idle(group: Group) -> Bool {
  group.tally.counted == 0
    and group.tally.uncounted == 0
    and group.tally.boardings == 0
    and group.estimated == 0
    and group.basis == :complete
}

pub proof fn cancellations_change_no_group(census: Census, other: Census, method: Method) {
  require operate_alike(census.trips, other.trips)
  claim if expand(census, method) returns groups and expand(other, method) returns others {
    are_matched(groups, others)
  }

  if expand(census, method) returns groups and expand(other, method) returns others {
    tallies_are_alike(census.trips, other.trips)
    groups_are_matched(groups, others, census.trips, other.trips, method)
  }
}

spec fn are_matched(groups: [Group], others: [Group]) -> Bool {
  every group in groups {
    is_idle(group) or others.count(other => are_twins(group, other)) == 1
  }
}

spec fn tally_alike(trips: [Trip], others: [Trip]) -> Bool {
  every scope: Scope {
    counted_in(trips, scope) == counted_in(others, scope)
      and uncounted_in(trips, scope) == uncounted_in(others, scope)
      and boardings_in(trips, scope) == boardings_in(others, scope)
  }
}

proof fn tallies_are_alike(trips: [Trip], others: [Trip]) {
  require operate_alike(trips, others)
  claim tally_alike(trips, others)

  prove every scope: Scope {
    counted_in(trips, scope) == counted_in(others, scope)
      and uncounted_in(trips, scope) == uncounted_in(others, scope)
      and boardings_in(trips, scope) == boardings_in(others, scope)
  } by {
    canceled_trips_add_nothing(trips, scope)
    canceled_trips_add_nothing(others, scope)
  }
}

proof fn groups_are_matched(
  groups: [Group],
  others: [Group],
  trips: [Trip],
  other_trips: [Trip],
  method: Method,
) {
  require operate_alike(trips, other_trips)
  require is_expansion(groups, trips, method) and is_expansion(others, other_trips, method)
  claim are_matched(groups, others)

  prove every group in groups {
    is_idle(group) or others.count(other => are_twins(group, other)) == 1
  } by {
    has_one_twin(group, others, trips, other_trips, method)
  }
}

// A group's twin is the one that holds any of its operated trips.
proof fn has_one_twin(
  group: Group,
  others: [Group],
  trips: [Trip],
  other_trips: [Trip],
  method: Method,
) {
  require operate_alike(trips, other_trips) and is_expansion(others, other_trips, method)
  require group.scope.is_divided_by(method.levels)
  require keeps_counts(group, trips) and has_right_basis(group, trips, method)
  claim is_idle(group) or others.count(other => are_twins(group, other)) == 1

  tallies_are_alike(trips, other_trips)
  if trips.first_where(it => group.scope.holds(it.slot) and it.outcome is not :canceled)
      is some(trip) {
    prove trips.filter(it => it.outcome is not :canceled).has(trip)
    prove other_trips.has(trip)
    prove every other in others { are_twins(group, other) == other.scope.holds(trip.slot) } by {
      if other.scope.holds(trip.slot) {
        prove other.scope == group.scope
        scope_fixes_group(group, other, trips, other_trips, method)
      }
    }

    count_same(others, other => are_twins(group, other), other => other.scope.holds(trip.slot))
  } else {
    prove counted_in(trips, group.scope) == 0
    prove uncounted_in(trips, group.scope) == 0
    prove boardings_in(trips, group.scope) == 0
  }
}

proof fn scope_fixes_group(
  group: Group,
  other: Group,
  trips: [Trip],
  other_trips: [Trip],
  method: Method,
) {
  require tally_alike(trips, other_trips) and group.scope == other.scope
  require keeps_counts(group, trips) and has_right_basis(group, trips, method)
  require keeps_counts(other, other_trips) and has_right_basis(other, other_trips, method)
  claim are_twins(group, other)

  prove group.basis == other.basis by { cases group.basis }

  if group.source() is some(source) {
    rounding_is_unique(
      group.estimated,
      other.estimated,
      uncounted_in(trips, group.scope) * boardings_in(trips, source),
      counted_in(trips, source),
    )
  }
}

proof fn rounding_is_unique(whole: Int, other: Int, numerator: Int, denominator: Int) {
  require is_rounded(whole, numerator, denominator) and is_rounded(other, numerator, denominator)
  claim whole == other
}
