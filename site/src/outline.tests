import ./census { Census }
import ./expansion { Method, expand }
import ./fixtures { DrawnTrip, nesting_for, route_on, slot, trips_from, trips_in }
import ./trips { Trip }

fn nodes_for(trips: [Trip], levels: [Level]) -> List<Node> {
  nodes_of(expand(Census(trips), Method { levels, minimum: 2 }), levels)
}

test "routes, days and periods are in their natural order" {
  trips = trips_in(slot("Local", "12", :sunday, "Evening"), [], 1)
    + trips_in(slot("Local", "9", :saturday, "Midday"), [], 1)
    + trips_in(slot("Local", "100", :weekday, "Early"), [], 1)
  names = [Level.route, Level.day, Level.period].map(level => {
    nodes_for(trips, [level])[1..].map(node => nesting.name_of(node.scope, [level])).join(", ")
  })

  expect names == ["9, 12, 100", "Weekday, Saturday, Sunday/holiday", "Early, Midday, Evening"]
}

test "months are in order of time, and the same month of two years is two groups" {
  dates = ["2027-01-04", "2026-10-01", "2026-04-01", "2026-01-31", "2026-01-01", "2025-12-31"]
  nodes = nodes_for(dates.flat_map(date => route_on(date, "7", [1])), [:month])
  expect nodes[1..].map(node => nesting.name_of(node.scope, [:month]))
    == ["Dec 2025", "Jan 2026", "Apr 2026", "Oct 2026", "Jan 2027"]
}

test "each line has its own trips, and is the sum of those under it" (
  drawn: List<DrawnTrip>,
  pick: u16,
) {
  trips = trips_from(drawn)
  nodes = nodes_for(trips, nesting_for(pick))
  expect Set.of(nodes.map(node => node.id)).size == nodes.size
  for node in nodes {
    held = trips.filter(trip => node.scope.holds(trip.slot))
    expect node.figures.operated_trips == held.count(trip => trip.is_operated())
    expect node.figures.counted == held.sum(trip => trip.boardings())
    below = nodes.filter(other => other.parent_id == node.id).sum(other => other.figures.total())
    expect node.figures.total() == (node.group?.total() else below)
  }
}
