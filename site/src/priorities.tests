import ./census { Census }
import ./expansion { Method, expand }
import ./fixtures { Drawn, slot, town, trips_from, trips_in }
import ./nesting
import ./scopes { Scope }
import ./trips { Boardings, Trip }

// The ferry borrows less than the town's larger groups do, but is only one count short.
fn needs(ranking: Ranking) -> List<Need> {
  trips = town() + trips_in(slot("Ferry", "F", :weekday, "Midday"), [34, 34], 3)
  rank(expand(Census(trips), Method { levels: nesting.standard, minimum: 3 }), 3, ranking)
}

test "groups are ranked by what they borrow, in all or for each count" {
  expect needs(:in_all).map(need => (need.group.estimated, need.counts))
    == [(150, 2), (136, 2), (120, 2), (102, 1), (36, 1)]
  expect needs(:per_count).map(need => need.group.estimated) == [102, 150, 136, 120, 36]
}

test "plans add up from the top of the list" {
  expect plans(needs(:in_all)).map(plan => (plan.counts, plan.replaced))
    == [(0, 0), (2, 150), (4, 286), (6, 406), (7, 508), (8, 544)]
}

// They borrow 1.0250 and 1.0256 boardings for each count that they need.
test "groups that differ by under a thousandth of a boarding a count are still in order" {
  trips = trips_in(slot("Local", "1", :weekday, "Night"), [], 40)
    + trips_in(slot("Local", "2", :weekday, "Night"), [], 39)
    + trips_in(slot("Local", "3", :weekday, "Night"), List.filled(39, Boardings(1)) + [2], 0)
  groups = expand(Census(trips), Method { levels: [:route], minimum: 40 })
  expect rank(groups, 40, :per_count).map(need => (need.group.estimated, need.counts))
    == [(40, 39), (41, 40)]
}

fn count_one_more(edit trips: List<Trip>, scope: Scope) {
  at = trips.find_where(trip => scope.holds(trip.slot) and trip.outcome == :uncounted)
    else panic("a plan asks for more counts than there are trips")
  trips[at].outcome = :counted(7)
}

fn borrowers(trips: [Trip], method: Method) -> List<Scope> {
  expand(Census(trips), method).filter(it => it.basis is :borrowed(_)).map(it => it.scope)
}

test "each group stops borrowing at the last count that the list asks for" (
  drawn: List<Drawn>,
  pick: u8,
  ranking: Ranking,
) {
  var trips = trips_from(drawn) + town()
  method = Method { levels: nesting.all[pick % 65], minimum: 3 }
  for need in rank(expand(Census(trips), method), 3, ranking) {
    for _ in 1..need.counts { count_one_more(edit trips, need.group.scope) }
    expect borrowers(trips, method).has(need.group.scope)
    count_one_more(edit trips, need.group.scope)
    expect not borrowers(trips, method).has(need.group.scope)
  }

  expect borrowers(trips, method).is_empty()
}
