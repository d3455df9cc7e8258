// Which kind of day gets a group's estimate.
import ./census { Census }
import ./expansion { Group, keeps_counts }
import ./rounding { share_by_weight }
import ./scopes { Scope }
import ./tallies { uncounted_in }
import ./trips { Day, Trip }

// A group that mixes days shares out its estimate by their uncounted trips.
pub fn estimated_on(day: Day, group: Group, census: Census) -> Int {
  proved require keeps_counts(group, census.trips)
  claim result == share_on(day, group, census.trips)

  proof days_divide_the_trips(census.trips, group.scope)
  if group.scope.day is some(only) {
    return if only == day { group.estimated } else { 0 }
  }

  if group.tally.uncounted == 0 { return 0 }

  trips = Day.all.map(each => Int(census.tally(Scope { ..group.scope, day: each }).uncounted))
  prove trips[0] == uncounted_on(:weekday, census.trips, group.scope)
  prove trips[1] == uncounted_on(:saturday, census.trips, group.scope)
  prove trips[2] == uncounted_on(:sunday, census.trips, group.scope)
  prove trips[..1].sum() == trips[0]
  prove trips[..2].sum() == trips[0] + trips[1]
  prove trips[..3].sum() == group.tally.uncounted
  share_by_weight(group.estimated, trips)[Int(day)]
}

pub spec fn share_on(day: Day, group: Group, trips: [Trip]) -> Int {
  all = uncounted_in(trips, group.scope)
  if all == 0 { return 0 }

  weekdays = uncounted_on(:weekday, trips, group.scope)
  saturdays = uncounted_on(:saturday, trips, group.scope)
  to_friday = group.estimated * weekdays / all
  to_saturday = group.estimated * (weekdays + saturdays) / all
  match day {
    :weekday => to_friday
    :saturday => to_saturday - to_friday
    :sunday => group.estimated - to_saturday
  }
}

pub spec fn uncounted_on(day: Day, trips: [Trip], scope: Scope) -> Int {
  trips.count(it => scope.holds(it.slot) and it.slot.day == day and it.outcome is :uncounted)
}

// Each kind of day is less than one boarding from its exact part of the estimate, and one that has
// no uncounted trips gets nothing.
pub proof fn shares_are_fair(day: Day, group: Group, trips: [Trip]) {
  require keeps_counts(group, trips)

  spec all = uncounted_in(trips, group.scope)
  spec own = uncounted_on(day, trips, group.scope)
  spec share = share_on(day, group, trips)
  claim if own == 0 { share == 0 } else { -all < share * all - group.estimated * own < all }

  claim share >= 0

  days_divide_the_trips(trips, group.scope)
}

proof fn days_divide_the_trips(trips: [Trip], scope: Scope) {
  claim uncounted_in(trips, scope)
    == uncounted_on(:weekday, trips, scope)
      + uncounted_on(:saturday, trips, scope)
      + uncounted_on(:sunday, trips, scope)
  claim every day: Day {
    if scope.day is none {
      uncounted_on(day, trips, scope) == uncounted_in(trips, Scope { ..scope, day })
    }
  }
}
