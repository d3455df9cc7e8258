import ./census { Census }
import ./expansion { expand }
import ./fixtures { DrawnTrip, nesting_for, slot, town, trips_from, trips_in }
import ./nesting
import ./scopes { Scope }
import ./trips { Boardings, Trip }

const unscaled = Calendar { extent: :whole_year }

// The ferry borrows less than the town's larger groups do, but is only one count short.
fn needs(ranking: Ranking, calendar: Calendar = Calendar {}) -> List<Need> {
  trips = town() + trips_in(slot("Ferry", "F", :weekday, "Midday"), [34, 34], 3)
  rank(Study(trips), Method { levels: nesting.standard, minimum: 3 }, calendar, ranking)
}

test "groups are ranked by what they borrow, in all or for each count" {
  expect needs(:in_all).map(need => (need.group.estimated, need.counts))
    == [(150, 2), (136, 2), (120, 2), (102, 1), (36, 1)]
  expect needs(:per_count).map(need => need.group.estimated) == [102, 150, 136, 120, 36]
}

test "plans add up from the top of the list" {
  expect plans(needs(:in_all)).map(plan => plan.replaced)
    == [0, 37_500, 71_500, 101_500, 127_000, 128_872]
  expect plans(needs(:in_all, calendar: unscaled)).map(plan => (plan.counts, plan.replaced))
    == [(0, 0), (2, 150), (4, 286), (6, 406), (7, 508), (8, 544)]
}

// They borrow 1.0250 and 1.0256 boardings for each count that they need.
test "groups that differ by under a thousandth of a boarding a count are still in order" {
  trips = trips_in(slot("Local", "1", :weekday, "Night"), [], 40)
    + trips_in(slot("Local", "2", :weekday, "Night"), [], 39)
    + trips_in(slot("Local", "3", :weekday, "Night"), List.filled(39, Boardings(1)) + [2], 0)
  found = rank(Study(trips), Method { levels: [:route], minimum: 40 }, unscaled, :per_count)
  expect found.map(need => (need.annual, need.counts)) == [(40, 39), (41, 40)]
}

test "groups that tie for the year stay in the order of their first trips" (ranking: Ranking) {
  trips = trips_in(slot("Local", "1", :weekday, "Night"), [], 1)
    + trips_in(slot("Local", "2", :saturday, "Night"), [], 5)
    + trips_in(slot("Local", "3", :weekday, "Night"), [10], 0)
  (method, calendar) = (Method { levels: [:route], minimum: 1 }, Calendar { saturdays: 50 })
  expect rank(Study(trips), method, calendar, ranking).map(it => (it.group.estimated, it.annual))
    == [(10, 2500), (50, 2500)]
  expect rank(Study(trips.reversed()), method, calendar, ranking).map(it => it.group.estimated)
    == [50, 10]
}

fn count_one_more(edit trips: List<Trip>, scope: Scope) {
  at = trips.find_where(trip => scope.holds(trip.slot) and trip.outcome == :uncounted)
    else panic("a plan asks for more counts than there are trips")
  trips[at].outcome = :counted(7)
}

fn borrowers(trips: [Trip], method: Method) -> List<Scope> {
  expand(Census(trips), method).filter(it => it.basis is :borrowed(_)).map(it => it.scope)
}

test "each group stops borrowing at the last count that the list asks for" (
  drawn: List<DrawnTrip>,
  pick: u16,
  ranking: Ranking,
) {
  var trips = trips_from(drawn) + town()
  method = Method { levels: nesting_for(pick), minimum: 3 }
  for need in rank(Study(trips), method, Calendar {}, ranking) {
    for _ in 1..need.counts { count_one_more(edit trips, need.group.scope) }
    expect borrowers(trips, method).has(need.group.scope)
    count_one_more(edit trips, need.group.scope)
    expect not borrowers(trips, method).has(need.group.scope)
  }

  expect borrowers(trips, method).is_empty()
}
