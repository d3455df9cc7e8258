// Counting trips by their outcome.
import ./scopes { Scope }
import ./trips { Outcome, Slot, Trip }

// How many trips had each outcome, and the boardings on those that were counted.
pub data Tally { counted: Size = 0, uncounted: Size = 0, canceled: Size = 0, boardings: Size = 0 }

pub fn Tally.operated(self) -> Int { @counted + @uncounted }

// This is only for showing. Estimates are worked out in whole numbers.
pub fn Tally.average(self) -> F64? {
  if @counted == 0 { none } else { F64(@boardings) / F64(@counted) }
}

fn Tally.of(outcome: Outcome) -> Tally {
  match outcome {
    :counted(boardings) => Tally { counted: 1, boardings }
    :uncounted => Tally { uncounted: 1 }
    :canceled => Tally { canceled: 1 }
  }
}

pub fn Tally.add(edit self, other: Tally) {
  @counted += other.counted
  @uncounted += other.uncounted
  @canceled += other.canceled
  @boardings += other.boardings
}

// The claims go by these four, which read the trips themselves.
pub spec fn counted_in(trips: [Trip], scope: Scope) -> Int {
  trips.count(trip => scope.holds(trip.slot) and trip.outcome is :counted(_))
}

pub spec fn uncounted_in(trips: [Trip], scope: Scope) -> Int {
  trips.count(trip => scope.holds(trip.slot) and trip.outcome is :uncounted)
}

pub spec fn canceled_in(trips: [Trip], scope: Scope) -> Int {
  trips.count(trip => scope.holds(trip.slot) and trip.outcome is :canceled)
}

pub spec fn boardings_in(trips: [Trip], scope: Scope) -> Int {
  trips.sum(trip => if scope.holds(trip.slot) and trip.outcome is :counted(n) { Int(n) } else { 0 })
}

pub spec fn is_tally_of(tally: Tally, trips: [Trip], scope: Scope) -> Bool {
  tally.counted == counted_in(trips, scope)
    and tally.uncounted == uncounted_in(trips, scope)
    and tally.canceled == canceled_in(trips, scope)
    and tally.boardings == boardings_in(trips, scope)
}

// The trips that share a slot, which no nesting can tell apart.
pub data Cell { slot: Slot, tally: Tally }

pub spec fn is_sum_of(tally: Tally, cells: [Cell], scope: Scope) -> Bool {
  tally.counted == counted_over(cells, scope)
    and tally.uncounted == uncounted_over(cells, scope)
    and tally.canceled == canceled_over(cells, scope)
    and tally.boardings == boardings_over(cells, scope)
}

pub spec fn counted_over(cells: [Cell], scope: Scope) -> Int {
  cells.sum(cell => if scope.holds(cell.slot) { Int(cell.tally.counted) } else { 0 })
}

pub spec fn uncounted_over(cells: [Cell], scope: Scope) -> Int {
  cells.sum(cell => if scope.holds(cell.slot) { Int(cell.tally.uncounted) } else { 0 })
}

pub spec fn canceled_over(cells: [Cell], scope: Scope) -> Int {
  cells.sum(cell => if scope.holds(cell.slot) { Int(cell.tally.canceled) } else { 0 })
}

pub spec fn boardings_over(cells: [Cell], scope: Scope) -> Int {
  cells.sum(cell => if scope.holds(cell.slot) { Int(cell.tally.boardings) } else { 0 })
}

pub fn cells_of(trips: [Trip]) -> List<Cell> {
  claim every scope: Scope { agree(result, trips, scope) }

  var cells = Map<Slot, Cell>()
  for at, trip in trips {
    invariant every slot, cell in cells { cell.slot == slot }
    invariant every scope: Scope { agree(cells.values(), trips[..at], scope) }

    edit cell = cells.get_or_insert(trip.slot, Cell { slot: trip.slot, tally: Tally {} })
    cell.tally.add(Tally.of(trip.outcome))
  }

  cells.values()
}

// Adding up a scope's cells gives what counting its trips does.
pub spec fn agree(cells: [Cell], trips: [Trip], scope: Scope) -> Bool {
  counted_over(cells, scope) == counted_in(trips, scope)
    and uncounted_over(cells, scope) == uncounted_in(trips, scope)
    and canceled_over(cells, scope) == canceled_in(trips, scope)
    and boardings_over(cells, scope) == boardings_in(trips, scope)
}
