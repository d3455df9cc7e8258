import ./calendar { Calendar }
import ./census { Census }
import ./expansion { Method, expand }
import ./fixtures { DrawnTrip, nesting_for, town, trips_from }
import ./outline { nodes_of }
import ./priorities { Ranking, rank }
import ./slow_model { path }
import ./study { Study }
import ./trips { Trip }

fn rows_of(file: Str) -> List<List<Text>> { csv.rows(file, ',')[1..] }

// What a reader of the file would work out from a row's first cells and the trips.
fn expected_basis(home: [Text], trips: [Trip], method: Method) -> Text {
  held = trips.filter(trip => path(trip, method.levels) == home)
  if held.all(trip => trip.outcome == :canceled) { return "All canceled" }
  if held.all(trip => trip.outcome != :uncounted) { return "All counted" }
  for depth in reverse 0..=home.size {
    under = trips.filter(trip => path(trip, method.levels).starts_with(home[..depth]))
    if under.count(trip => trip.is_counted()) < method.minimum { continue }
    if depth == home.size { return "Own average" }
    if depth == 0 { return "Borrows from Whole system" }
    return "Borrows from {home[..depth].join(" › ")}"
  }

  "Not estimated"
}

test "the groups' file has each trip once, and names each lender" (
  drawn: List<DrawnTrip>,
  pick: u16,
) {
  (trips, levels) = (trips_from(drawn), nesting_for(pick))
  method = Method { levels, minimum: each(1, 2, 4) }
  groups = expand(Census(trips), method)
  rows = rows_of(groups_csv(nodes_of(groups, levels).filter_map(node => node.group), levels))
  for trip in trips {
    expect rows.count(cells => cells.starts_with(path(trip, levels))) == 1
  }

  for cells in rows {
    home = cells[..levels.size]
    held = trips.filter(trip => path(trip, levels) == home)
    (operated, counted) = (held.count(it => it.is_operated()), held.count(it => it.is_counted()))
    boardings = held.sum(trip => trip.boardings())
    estimated = groups.filter(it => it.scope.holds(held[0].slot)).sum(it => it.estimated)
    expect cells[levels.size..].join(",")
      == "{operated},{counted},{held.size - operated},{boardings},{estimated},"
        + "{boardings + estimated},{expected_basis(home, trips, method)}"
  }
}

test "the ranked list's file is in order, and names each lender" (
  drawn: List<DrawnTrip>,
  pick: u16,
  ranking: Ranking,
) {
  (trips, levels) = (trips_from(drawn) + town(), nesting_for(pick))
  method = Method { levels, minimum: 3 }
  needs = rank(Study(trips), method, Calendar {}, ranking)
  rows = rows_of(needs_csv(needs, levels))
  expect rows.size == needs.size
  for at, need in needs {
    trip = trips.first_where(it => need.group.scope.holds(it.slot)) else panic("it has a trip")
    home = path(trip, levels)
    expect rows[at].join(",")
      == "{home.join(",")},{at + 1},{need.group.estimated},{need.annual},{need.counts},"
        + expected_basis(home, trips, method)
  }
}
