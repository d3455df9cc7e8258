import ./census { Census }
import ./expansion { Method, expand }
import ./fixtures { slot, town, trips_in }
import ./nesting

// The ferry borrows less than the town's larger groups do, but is only one count short.
fn needs(ranking: Ranking) -> List<Need> {
  trips = town() + trips_in(slot("Ferry", "F", :weekday, "Midday"), [34, 34], 3)
  rank(expand(Census(trips), Method { levels: nesting.standard, minimum: 3 }), 3, ranking)
}

test "groups are ranked by what they borrow, in all or for each count" {
  expect needs(:in_all).map(need => (need.group.estimated, need.counts))
    == [(150, 2), (136, 2), (120, 2), (102, 1), (36, 1)]
  expect needs(:per_count).map(need => need.group.estimated) == [102, 150, 136, 120, 36]
}

test "plans add up from the top of the list" {
  expect plans(needs(:in_all)).map(plan => (plan.counts, plan.replaced))
    == [(0, 0), (2, 150), (4, 286), (6, 406), (7, 508), (8, 544)]
}
