// Expands partial counts into totals. The page's three rules are claimed here.
import ./census { Census }
import ./rounding { divide_rounded, is_rounded }
import ./scopes { Level, Scope }
import ./tallies { Tally, boardings_in, canceled_in, counted_in, is_tally_of, uncounted_in }
import ./trips { Trip }

// How many counted trips a group needs before its average is trusted.
pub type Minimum = Int where it >= 1

pub data Method { levels: List<Level>, minimum: Minimum }

// Where a group's estimate comes from. A `complete` group has no uncounted trips. An `unsupported`
// one gets no estimate, because not even the whole system has enough counts.
pub type Basis = complete | own | borrowed(lender: Scope) | unsupported

// A bottom-level group. `estimated` is the boardings on its uncounted trips alone.
pub data Group { scope: Scope, tally: Tally, basis: Basis, estimated: Int }

pub fn Group.total(self) -> Int { @tally.boardings + @estimated }

// The group whose average this one uses.
pub fn Group.source(self) -> Scope? {
  match @basis {
    :own => @scope
    :borrowed(lender) => lender
    :complete | :unsupported => none
  }
}

pub fn expand(census: Census, method: Method) -> List<Group> {
  // Every trip belongs to exactly one bottom-level group.
  claim every trip in census.trips { result.count(group => group.scope.holds(trip.slot)) == 1 }
  claim every group in result { group.scope.is_divided_by(method.levels) }
  claim every group in result { keeps_counts(group, census.trips) }
  claim every group in result { has_right_basis(group, census.trips, method) }

  // However the trips are grouped, no counted boarding or trip is lost or added twice.
  claim result.sum(group => Int(group.tally.boardings)) == boardings_in(census.trips, Scope {})
  claim result.sum(group => Int(group.tally.counted)) == counted_in(census.trips, Scope {})
  claim result.sum(group => Int(group.tally.uncounted)) == uncounted_in(census.trips, Scope {})
  claim result.sum(group => Int(group.tally.canceled)) == canceled_in(census.trips, Scope {})

  groups = census.divide(method.levels).map(scope => estimate(census, scope, method))
  proof tallies_add_up(groups, census.trips)
  groups
}

fn estimate(census: Census, scope: Scope, method: Method) -> Group {
  claim result.scope == scope
  claim keeps_counts(result, census.trips)
  claim has_right_basis(result, census.trips, method)

  tally = census.tally(scope)
  if tally.uncounted == 0 {
    return Group { scope, tally, basis: :complete, estimated: 0 }
  }

  if tally.counted >= method.minimum {
    return Group { scope, tally, basis: :own, estimated: at_average(tally.uncounted, tally) }
  }

  lender = nearest_lender(census, scope, method)
    else return Group { scope, tally, basis: :unsupported, estimated: 0 }
  estimated = at_average(tally.uncounted, census.tally(lender))
  Group { scope, tally, basis: :borrowed(lender), estimated }
}

fn nearest_lender(census: Census, scope: Scope, method: Method) -> Scope? {
  claim match result {
    some(lender) => is_nearest_lender(lender, scope, census.trips, method)
    none => are_thin_from(0, scope, census.trips, method)
  }

  for depth in reverse 0..method.levels.size {
    // Every ancestor that the climb has passed was too thin.
    invariant are_thin_from(depth + 1, scope, census.trips, method)

    ancestor = scope.widened_to(method.levels[..depth])
    if census.tally(ancestor).counted >= method.minimum {
      proof lender_is_nearest(depth, scope, census.trips, method)
      return ancestor
    }
  }

  none
}

// The boardings on this many trips at the sample's average, to the nearest whole boarding.
fn at_average(trips: Size, sample: Tally) -> Int {
  require sample.counted > 0
  claim result >= 0 and is_rounded(result, trips * sample.boardings, sample.counted)

  divide_rounded(trips * sample.boardings, sample.counted)
}

// The rules that `expand` claims, under one name for the claims that build on them.
pub spec fn is_expansion(groups: [Group], trips: [Trip], method: Method) -> Bool {
  (every trip in trips { groups.count(group => group.scope.holds(trip.slot)) == 1 })
    and every group in groups {
      group.scope.is_divided_by(method.levels)
        and keeps_counts(group, trips)
        and has_right_basis(group, trips, method)
    }
}

// Each counted boarding and each group's estimate, once.
pub spec fn all_boardings(groups: [Group], trips: [Trip]) -> Int {
  boardings_in(trips, Scope {}) + groups.sum(group => group.estimated)
}

// Counted boardings are never replaced: a group's total is all of them, plus its estimate.
pub spec fn keeps_counts(group: Group, trips: [Trip]) -> Bool {
  is_tally_of(group.tally, trips, group.scope)
    and group.estimated >= 0
    and (group.estimated == 0 or uncounted_in(trips, group.scope) > 0)
}

pub spec fn has_right_basis(group: Group, trips: [Trip], method: Method) -> Bool {
  is_needed = uncounted_in(trips, group.scope) > 0
  is_thin = counted_in(trips, group.scope) < method.minimum
  match group.basis {
    :complete => not is_needed
    :own => is_needed and not is_thin and uses_average_of(group.scope, group, trips)
    :borrowed(lender) => is_needed
      and is_thin
      and is_nearest_lender(lender, group.scope, trips, method)
      and uses_average_of(lender, group, trips)
    :unsupported => is_needed
      and is_thin
      and are_thin_from(0, group.scope, trips, method)
      and group.estimated == 0
  }
}

// The lender is an ancestor with enough counts, and no ancestor below it has enough.
spec fn is_nearest_lender(lender: Scope, scope: Scope, trips: [Trip], method: Method) -> Bool {
  counted_in(trips, lender) >= method.minimum and any depth in 0..method.levels.size {
    lender == scope.widened_to(method.levels[..depth])
      and are_thin_from(depth + 1, scope, trips, method)
  }
}

proof fn lender_is_nearest(depth: Size, scope: Scope, trips: [Trip], method: Method) {
  require depth < method.levels.size and are_thin_from(depth + 1, scope, trips, method)

  spec lender = scope.widened_to(method.levels[..depth])

  require counted_in(trips, lender) >= method.minimum

  claim is_nearest_lender(lender, scope, trips, method)
}

spec fn are_thin_from(top: Int, scope: Scope, trips: [Trip], method: Method) -> Bool {
  every depth in 0..method.levels.size {
    depth < top or counted_in(trips, scope.widened_to(method.levels[..depth])) < method.minimum
  }
}

spec fn uses_average_of(source: Scope, group: Group, trips: [Trip]) -> Bool {
  boardings = uncounted_in(trips, group.scope) * boardings_in(trips, source)
  is_rounded(group.estimated, boardings, counted_in(trips, source))
}

// The claims above fix a group's basis and total by three figures, and canceled trips are in none.
// cancellations.stet carries this through to the results.
pub proof fn canceled_trips_add_nothing(trips: [Trip], scope: Scope) {
  spec operated = trips.filter(trip => trip.outcome is not :canceled)
  claim counted_in(operated, scope) == counted_in(trips, scope)
  claim uncounted_in(operated, scope) == uncounted_in(trips, scope)
  claim boardings_in(operated, scope) == boardings_in(trips, scope)
}

proof fn tallies_add_up(groups: [Group], trips: [Trip]) {
  require every trip in trips { groups.count(group => group.scope.holds(trip.slot)) == 1 }
  require every group in groups { keeps_counts(group, trips) }
  claim groups.sum(group => Int(group.tally.boardings)) == boardings_in(trips, Scope {}) by {
    adds_up(groups, trips, group => Int(group.tally.boardings), trip => trip.boardings())
  }

  claim groups.sum(group => Int(group.tally.counted)) == counted_in(trips, Scope {}) by {
    adds_up(groups, trips, group => Int(group.tally.counted), trip => Int(trip.is_counted()))
  }

  claim groups.sum(group => Int(group.tally.uncounted)) == uncounted_in(trips, Scope {}) by {
    adds_up(groups, trips, it => Int(it.tally.uncounted), trip => Int(trip.outcome is :uncounted))
  }

  claim groups.sum(group => Int(group.tally.canceled)) == canceled_in(trips, Scope {}) by {
    adds_up(groups, trips, it => Int(it.tally.canceled), trip => Int(trip.outcome is :canceled))
  }
}

// Adding up by group gives the same as adding up by trip, since each trip is in one group.
proof fn adds_up(
  groups: [Group],
  trips: [Trip],
  of_group: fn(Group) -> Int,
  of_trip: fn(Trip) -> Int,
) {
  require every trip in trips { groups.count(group => group.scope.holds(trip.slot)) == 1 }
  require every group in groups {
    of_group(group)
      == trips.sum(trip => if group.scope.holds(trip.slot) { of_trip(trip) } else { 0 })
  }

  claim groups.sum(of_group) == trips.sum(of_trip)

  sum_by_rows_or_columns(
    groups,
    trips,
    (group, trip) => if group.scope.holds(trip.slot) { of_trip(trip) } else { 0 },
    of_group,
    of_trip,
  )
}
