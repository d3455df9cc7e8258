// Decides when the Months tab warns that averages are shared. Its view has the words.
import ./census { Census }
import ./expansion { Group, Method, is_expansion }
import ./scopes { Level, Scope }
import ./trips { Trip }

// Whether the table tells apart months, or routes, that the estimates don't.
pub fn shares_averages(level: Level, census: Census, groups: [Group], levels: [Level]) -> Bool {
  not levels.has(level)
    and groups.any(group => group.source() is not none)
    and ran_in_several(level, census)
}

fn ran_in_several(level: Level, census: Census) -> Bool {
  claim if level == :month and not result { ran_in_one_month(Scope {}, census.trips) }

  served = census.divide([level]).filter(scope => census.tally(scope).operated() > 0)
  prove every trip in census.trips {
    if trip.is_operated() {
      any scope in served { scope.holds(trip.slot) }
    }
  }

  served.size > 1
}

// With Month in the nesting, the estimates of the groups whose lenders ran trips in several months.
// It's none if there's no such group, which isn't the same as borrowing 0.
pub fn borrowed_across_months(census: Census, groups: [Group], levels: [Level]) -> Int? {
  if not levels.has(:month) { return none }
  borrowers = groups.filter(group => borrows_across_months(group, census))
  if borrowers.is_empty() { none } else { borrowers.sum(group => group.estimated) }
}

// A lender ran trips in its borrower's month, so it's enough to ask whether it ran any others.
fn borrows_across_months(group: Group, census: Census) -> Bool {
  claim if not result and group.basis is :borrowed(lender) and group.scope.month is not none {
    lender.month is not none or ran_in_one_month(lender, census.trips)
  }

  :borrowed(lender) = group.basis else return false
  that_month = Scope { ..lender, month: group.scope.month }
  census.tally(lender).operated() > census.tally(that_month).operated()
}

// The rest of this file is what those claims go by, and what follows from them.

spec fn ran_in_one_month(scope: Scope, trips: [Trip]) -> Bool {
  every trip in trips {
    every other in trips {
      if trip.is_operated()
          and other.is_operated()
          and scope.holds(trip.slot)
          and scope.holds(other.slot) {
        trip.slot.month == other.slot.month
      }
    }
  }
}

// Unless there's a warning, no trip is estimated from a count that was taken in another month.
pub proof fn months_share_no_average_unwarned(
  census: Census,
  groups: [Group],
  method: Method,
  group: Group,
  uncounted: Trip,
  counted: Trip,
) {
  require is_expansion(groups, census.trips, method) and groups.has(group)
  require census.trips.has(uncounted) and uncounted.outcome is :uncounted
  require census.trips.has(counted) and counted.outcome is :counted(_)
  require group.scope.holds(uncounted.slot)
  require group.source() is some(source) and source.holds(counted.slot)
  claim if shares_averages(:month, census, groups, method.levels) returns false
      and borrowed_across_months(census, groups, method.levels) returns none {
    counted.slot.month == uncounted.slot.month
  }
}
