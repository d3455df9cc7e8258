// Shares the annual figure among the routes, for "A year" on the Months tab.
import ./census { Census }
import ./portions { Portion, Portions, total_in }
import ./rounding { share_at, share_by_weight }
import ./scopes { Scope }
import ./trips { Day, Trip }
import ./year { Line }

// Each route's part of the annual figure.
pub fn route_years(
  routes: [Scope],
  lines: [Line],
  census: Census,
  portions: Portions,
) -> List<Int> {
  claim result.size == routes.size and every at, found in result {
    found == lines.sum(line => route_share(at, routes, line, census.trips, portions.all))
  }

  by_line = lines.map(line => share_line(line, routes, census, portions))
  List.filled_by(routes.size, at => by_line.sum(shares => shares[at]))
}

fn share_line(line: Line, routes: [Scope], census: Census, portions: Portions) -> List<Int> {
  claim result.size == routes.size and every at, share in result {
    share == route_share(at, routes, line, census.trips, portions.all)
  }

  weights =
    routes.map(it => portions.ridership(census, Scope { route: it.route, day: line.day }).total())
  prove identical(weights, weights_on(line.day, routes, census.trips, portions.all))
  share_by_weight(line.annual, weights)
}

// The rest of this file is what those claims go by.

// A route's share of a Year line goes by its boardings on that kind of day.
pub spec fn route_share(
  at: Int,
  routes: [Scope],
  line: Line,
  trips: [Trip],
  portions: [Portion],
) -> Int {
  weights = weights_on(line.day, routes, trips, portions)
  if 0 <= at < routes.size { share_at(at, line.annual, weights) } else { 0 }
}

pub spec fn weights_on(day: Day, routes: [Scope], trips: [Trip], portions: [Portion]) -> [Int] {
  routes.map(it => total_in(Scope { route: it.route, day }, trips, portions))
}
