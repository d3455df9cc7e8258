// Tallies the trips once for every scope, so that regrouping never has to read them again.
import ./scopes { Level, Scope, scopes_holding }
import ./tallies { Cell, Tally, cells_of, is_sum_of, is_tally_of }
import ./trips { Trip }

// `divisions` lists the scopes by the levels that they're divided by. Most scopes have a month, and
// a nesting without Month shouldn't have to look through those.
pub type Census {
  pub readonly trips: List<Trip>,
  tallies: Map<Scope, Tally>,
  divisions: Map<Division, List<Scope>>,
}
  claim every scope: Scope {
    is_tally_of(@tallies.get(scope) else Tally {}, @trips, scope)
  }
  claim every division: Division {
    (@divisions.get(division) else []) == @tallies.keys().filter(it => Division.of(it) == division)
  }

// Which levels the trips are divided by, in no order.
data Division { service: Bool, route: Bool, day: Bool, period: Bool, month: Bool }

fn Division.of(scope: Scope) -> Division {
  Division {
    service: scope.service is not none,
    route: scope.route is not none,
    day: scope.day is not none,
    period: scope.period is not none,
    month: scope.month is not none,
  }
}

fn Division.by(levels: [Level]) -> Division {
  claim every scope: Scope {
    (Division.of(scope) == result) == scope.is_divided_by(levels)
  }

  Division {
    service: levels.has(:service),
    route: levels.has(:route),
    day: levels.has(:day),
    period: levels.has(:period),
    month: levels.has(:month),
  }
}

pub fn Census.new(take trips: List<Trip>) -> Census {
  claim result.trips == trips

  tallies = roll_up(cells_of(trips))
  Census { trips, divisions: tallies.keys().group_by(Division.of), tallies }
}

fn roll_up(cells: [Cell]) -> Map<Scope, Tally> {
  claim every scope: Scope { is_sum_of(result.get(scope) else Tally {}, cells, scope) }

  var tallies = Map<Scope, Tally>()
  for cell in cells { add_cell(edit tallies, cell) }

  tallies
}

spec fn is_added(after: Tally?, before: Tally?, added: Tally) -> Bool {
  (now, was) = (after else Tally {}, before else Tally {})
  now.counted == was.counted + added.counted
    and now.uncounted == was.uncounted + added.uncounted
    and now.canceled == was.canceled + added.canceled
    and now.boardings == was.boardings + added.boardings
}

fn add_cell(edit tallies: Map<Scope, Tally>, cell: Cell) {
  claim every scope: Scope {
    added = if scope.holds(cell.slot) { cell.tally } else { Tally {} }
    is_added(tallies.get(scope), (old tallies).get(scope), added)
  }

  holders = scopes_holding(cell.slot)
  for holder in holders {
    invariant every scope: Scope {
      added = if scope.holds(cell.slot) and not _rest.has(scope) { cell.tally } else { Tally {} }
      is_added(tallies.get(scope), (old tallies).get(scope), added)
    }

    tallies.get_or_insert(holder, Tally {}).add(cell.tally)
  }
}

pub fn Census.tally(self, scope: Scope) -> Tally {
  claim is_tally_of(result, @trips, scope)

  @tallies.get(scope) else Tally {}
}

// The groups that the trips fall into when they're divided by these levels.
pub fn Census.divide(self, levels: [Level]) -> List<Scope> {
  claim every trip in @trips { result.count(scope => scope.holds(trip.slot)) == 1 }
  claim every scope in result { scope.is_divided_by(levels) }

  found: List<Scope> = @divisions.get(Division.by(levels)) else []
  prove every trip in @trips { found.count(scope => scope.holds(trip.slot)) == 1 } by {
    has_one_home(self, trip, levels)
  }

  found
}

// Only one scope of a division can hold a trip. Its tally isn't empty, so it's among the keys.
proof fn has_one_home(census: Census, trip: Trip, levels: [Level]) {
  require census.trips.has(trip)
  claim census.tallies.keys()
      .filter(scope => scope.is_divided_by(levels))
      .count(scope => scope.holds(trip.slot))
    == 1

  home = Scope.of(trip.slot).widened_to(levels)
  keys = census.tallies.keys()
  found = keys.filter(scope => scope.is_divided_by(levels))
  prove home.holds(trip.slot) and home.is_divided_by(levels)
  prove not is_tally_of(Tally {}, census.trips, home)
  prove keys.count(scope => scope == home) == 1
  count_same(found, scope => scope.holds(trip.slot), scope => scope == home)
}
