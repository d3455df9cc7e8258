// Tallies the trips once for every scope, so that regrouping never has to read them again.
import ./scopes { Level, Scope }
import ./tallies { Cell, Tally, agree, cells_of, is_sum_of, is_tally_of }
import ./trips { Trip }

// `divisions` lists the scopes by the levels that they're divided by. Most scopes have a month, and
// a nesting without Month shouldn't have to look through those.
pub type Census {
  pub readonly trips: List<Trip>,
  pub readonly cells: List<Cell>,
  tallies: Map<Scope, Tally>,
  divisions: Map<Division, List<Scope>>,
}
  claim every scope: Scope {
    is_tally_of(@tallies.get(scope) else Tally {}, @trips, scope)
  }
  claim every scope: Scope { agree(@cells, @trips, scope) }
  claim every division: Division {
    (@divisions.get(division) else []) == @tallies.keys().filter(it => Division.of(it) == division)
  }

// Which levels the trips are divided by, in no order.
data Division { service: Bool, route: Bool, day: Bool, period: Bool, month: Bool }

fn Division.of(scope: Scope) -> Division {
  Division {
    service: scope.service is not none,
    route: scope.route is not none,
    day: scope.day is not none,
    period: scope.period is not none,
    month: scope.month is not none,
  }
}

fn Division.by(levels: [Level]) -> Division {
  claim every scope: Scope {
    (Division.of(scope) == result) == scope.is_divided_by(levels)
  }

  Division {
    service: levels.has(:service),
    route: levels.has(:route),
    day: levels.has(:day),
    period: levels.has(:period),
    month: levels.has(:month),
  }
}

pub fn Census.new(take trips: List<Trip>) -> Census {
  claim result.trips == trips

  cells = cells_of(trips)
  tallies = roll_up(cells)
  Census { trips, cells, divisions: tallies.keys().group_by(Division.of), tallies }
}

// Going a level at a time takes far fewer steps than adding each cell to its 32 scopes.
fn roll_up(cells: [Cell]) -> Map<Scope, Tally> {
  claim every scope: Scope { is_sum_of(result.get(scope) else Tally {}, cells, scope) }

  var tallies = Map<Scope, Tally>()
  for at, cell in cells {
    invariant is_rolled_up(tallies, cells[..at], Level.all.size)

    tallies.get_or_insert(Scope.of(cell.slot), Tally {}).add(cell.tally)
  }

  for kept, level in reverse Level.all {
    invariant is_rolled_up(tallies, cells, kept)

    spec narrow = tallies
    add_wider_scopes(edit tallies, level)
    proof level_is_rolled_up(narrow, tallies, cells, level)
  }

  tallies
}

fn add_wider_scopes(edit tallies: Map<Scope, Tally>, level: Level) {
  proved require every scope, _ in tallies { has_first_levels(scope, Int(level) + 1) }
  claim is_widened(tallies, old tallies, (old tallies).keys(), level)

  (scopes, parts) = (tallies.keys(), tallies.values())
  for at, scope in scopes {
    invariant is_widened(tallies, old tallies, scopes[..at], level)

    tallies.get_or_insert(scope.without(level), Tally {}).add(parts[at])
  }
}

pub fn Census.tally(self, scope: Scope) -> Tally {
  claim is_tally_of(result, @trips, scope)

  @tallies.get(scope) else Tally {}
}

// The groups that the trips fall into when they're divided by these levels.
pub fn Census.divide(self, levels: [Level]) -> List<Scope> {
  claim every trip in @trips { result.count(scope => scope.holds(trip.slot)) == 1 }
  claim every scope in result { scope.is_divided_by(levels) }

  found: List<Scope> = @divisions.get(Division.by(levels)) else []
  prove every trip in @trips { found.count(scope => scope.holds(trip.slot)) == 1 } by {
    has_one_home(self, trip, levels)
  }

  found
}

// What `divide` claims, under one name for the claims that build on it.
pub spec fn is_division(scopes: [Scope], levels: [Level], trips: [Trip]) -> Bool {
  (every scope in scopes { scope.is_divided_by(levels) })
    and every trip in trips { scopes.count(scope => scope.holds(trip.slot)) == 1 }
}

// Only one scope of a division can hold a trip. Its tally isn't empty, so it's among the keys.
proof fn has_one_home(census: Census, trip: Trip, levels: [Level]) {
  require census.trips.has(trip)
  claim census.tallies.keys()
      .filter(scope => scope.is_divided_by(levels))
      .count(scope => scope.holds(trip.slot))
    == 1

  home = Scope.of(trip.slot).widened_to(levels)
  keys = census.tallies.keys()
  found = keys.filter(scope => scope.is_divided_by(levels))
  prove home.holds(trip.slot) and home.is_divided_by(levels)
  prove not is_tally_of(Tally {}, census.trips, home)
  prove keys.count(scope => scope == home) == 1
  count_same(found, scope => scope.holds(trip.slot), scope => scope == home)
}

// The rest of this file is the proof of `roll_up`.

// It has the tallies of just those scopes that are divided by the first few levels, at least.
spec fn is_rolled_up(tallies: Map<Scope, Tally>, cells: [Cell], kept: Int) -> Bool {
  every scope: Scope {
    if has_first_levels(scope, kept) {
      is_sum_of(tallies.get(scope) else Tally {}, cells, scope)
    } else {
      not tallies.has(scope)
    }
  }
}

spec fn has_first_levels(scope: Scope, kept: Int) -> Bool {
  (kept < 1 or scope.service is not none)
    and (kept < 2 or scope.route is not none)
    and (kept < 3 or scope.day is not none)
    and (kept < 4 or scope.period is not none)
    and (kept < 5 or scope.month is not none)
}

// The narrow tallies are as they were, and these scopes have been added to the ones without
// `level`.
spec fn is_widened(
  tallies: Map<Scope, Tally>,
  narrow: Map<Scope, Tally>,
  scopes: [Scope],
  level: Level,
) -> Bool {
  every wider: Scope {
    if has_first_levels(wider, Int(level) + 1) {
      tallies.get(wider) == narrow.get(wider)
    } else if has_first_levels(wider, Int(level)) {
      is_sum_of_parts(tallies.get(wider) else Tally {}, narrow, scopes, level, wider)
    } else {
      not tallies.has(wider)
    }
  }
}

spec fn is_sum_of_parts(
  tally: Tally,
  narrow: Map<Scope, Tally>,
  scopes: [Scope],
  level: Level,
  wider: Scope,
) -> Bool {
  tally.counted == scopes.sum(it => Int(part_of(wider, level, it, narrow).counted))
    and tally.uncounted == scopes.sum(it => Int(part_of(wider, level, it, narrow).uncounted))
    and tally.canceled == scopes.sum(it => Int(part_of(wider, level, it, narrow).canceled))
    and tally.boardings == scopes.sum(it => Int(part_of(wider, level, it, narrow).boardings))
}

// What one scope adds to a wider one.
spec fn part_of(wider: Scope, level: Level, scope: Scope, narrow: Map<Scope, Tally>) -> Tally {
  if scope.without(level) == wider { narrow.get(scope) else Tally {} } else { Tally {} }
}

proof fn level_is_rolled_up(
  narrow: Map<Scope, Tally>,
  tallies: Map<Scope, Tally>,
  cells: [Cell],
  level: Level,
) {
  require is_rolled_up(narrow, cells, Int(level) + 1)
  require is_widened(tallies, narrow, narrow.keys(), level)
  claim is_rolled_up(tallies, cells, Int(level))

  prove every wider: Scope {
    if has_first_levels(wider, Int(level)) and not has_first_levels(wider, Int(level) + 1) {
      is_sum_of(tallies.get(wider) else Tally {}, cells, wider)
    }
  } by {
    parts_add_up(narrow, cells, level, wider, it => Int(it.counted))
    parts_add_up(narrow, cells, level, wider, it => Int(it.uncounted))
    parts_add_up(narrow, cells, level, wider, it => Int(it.canceled))
    parts_add_up(narrow, cells, level, wider, it => Int(it.boardings))
  }
}

// Each of a wider scope's cells is in just one of the scopes that were added up for it.
proof fn parts_add_up(
  narrow: Map<Scope, Tally>,
  cells: [Cell],
  level: Level,
  wider: Scope,
  amount: fn(Tally) -> Int,
) {
  require has_first_levels(wider, Int(level)) and not has_first_levels(wider, Int(level) + 1)
  require every scope, _ in narrow { has_first_levels(scope, Int(level) + 1) }
  require amount(Tally {}) == 0 and every cell in cells { amount(cell.tally) >= 0 }
  require every scope: Scope {
    if has_first_levels(scope, Int(level) + 1) {
      amount(narrow.get(scope) else Tally {})
        == cells.sum(cell => if scope.holds(cell.slot) { amount(cell.tally) } else { 0 })
    }
  }

  claim narrow.keys().sum(it => amount(part_of(wider, level, it, narrow)))
    == cells.sum(cell => if wider.holds(cell.slot) { amount(cell.tally) } else { 0 })

  scopes = narrow.keys()
  prove every cell in cells {
    (if wider.holds(cell.slot) { amount(cell.tally) } else { 0 })
      == scopes.sum(it => if it.without(level) == wider and it.holds(cell.slot) {
        amount(cell.tally)
      } else {
        0
      })
  } by {
    if wider.holds(cell.slot) and amount(cell.tally) > 0 {
      home = match level {
        :service => Scope { ..wider, service: cell.slot.service }
        :route => Scope { ..wider, route: cell.slot.route }
        :day => Scope { ..wider, day: cell.slot.day }
        :period => Scope { ..wider, period: cell.slot.period }
        :month => Scope { ..wider, month: cell.slot.month }
      }

      prove scopes.count(it => it == home) == 1
      sum_same(
        scopes,
        it => if it.without(level) == wider and it.holds(cell.slot) {
          amount(cell.tally)
        } else {
          0
        },
        it => if it == home { amount(cell.tally) } else { 0 },
      )
    }
  }

  sum_by_rows_or_columns(
    scopes,
    cells,
    (it, cell) => if it.without(level) == wider and it.holds(cell.slot) {
      amount(cell.tally)
    } else {
      0
    },
    it => amount(part_of(wider, level, it, narrow)),
    cell => if wider.holds(cell.slot) { amount(cell.tally) } else { 0 },
  )
}
