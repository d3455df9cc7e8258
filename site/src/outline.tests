import ./census { Census }
import ./expansion { Method, expand }
import ./fixtures { Drawn, slot, trips_from, trips_in }
import ./trips { Trip }

fn nodes_for(trips: [Trip], levels: [Level]) -> List<Node> {
  nodes_of(expand(Census(trips), Method { levels, minimum: 2 }), levels)
}

test "routes, days and periods are in their natural order" {
  trips = trips_in(slot("Local", "12", :sunday, "Evening"), [], 1)
    + trips_in(slot("Local", "9", :saturday, "Midday"), [], 1)
    + trips_in(slot("Local", "100", :weekday, "Early"), [], 1)
  names = [Level.route, Level.day, Level.period].map(level => {
    nodes_for(trips, [level])[1..].map(node => nesting.name_of(node.scope, [level])).join(", ")
  })

  expect names == ["9, 12, 100", "Weekday, Saturday, Sunday/holiday", "Early, Midday, Evening"]
}

test "each line has its own trips, and is the sum of those under it" (
  drawn: List<Drawn>,
  pick: u8,
) {
  trips = trips_from(drawn)
  nodes = nodes_for(trips, nesting.all[pick % 65])
  expect Set.of(nodes.map(node => node.id)).size == nodes.size
  for node in nodes {
    held = trips.filter(trip => node.scope.holds(trip.slot))
    expect node.figures.operated_trips == held.count(trip => trip.is_operated())
    expect node.figures.counted == held.sum(trip => trip.boardings())
    below = nodes.filter(other => other.parent_id == node.id).sum(other => other.figures.total())
    expect node.figures.total() == (node.group?.total() else below)
  }
}
