// Which month and route gets a group's estimate.
import ./census { Census }
import ./expansion { Group, Method, expand, keeps_counts }
import ./outline { in_order }
import ./rounding { share_by_weight }
import ./scopes { Level, Scope }
import ./shares { share_on, uncounted_on }
import ./tallies { Cell, Tally, boardings_in, is_tally_of, uncounted_in, uncounted_over }
import ./trips { Day, Slot, Trip }

pub data Estimated { own: Int = 0, borrowed: Int = 0 }

// What the uncounted trips in one slot get of their group's estimate.
pub data Portion { slot: Slot, estimated: Estimated }

// The portions are added up by route, month and kind of day, and by any of those.
pub type Portions { pub readonly all: List<Portion>, sums: Map<Scope, Estimated> }
  claim are_sums_of(@sums, @all)
  claim every portion in @all {
    portion.estimated.own >= 0 and portion.estimated.borrowed >= 0
  }

pub fn Portions.of(census: Census, method: Method) -> Portions {
  claim go_to_uncounted_trips(result.all, census.trips)
  claim if expand(census, method) returns groups {
    is_sharing(result.all, groups, census.trips)
      and stay_in_their_groups(result.all, groups, method.levels)
  }

  all = share_out(census, expand(census, method), method.levels)
  var sums = Map<Scope, Estimated>()
  for at, portion in all {
    invariant are_sums_of(sums, all[..at])

    add_portion(edit sums, portion)
  }

  Portions { all, sums }
}

// The portions have each estimate once, under its own label, and each kind of day has what its Year
// line does.
pub spec fn is_sharing(portions: [Portion], groups: [Group], trips: [Trip]) -> Bool {
  go_to_uncounted_trips(portions, trips)
    and own_in(portions, Scope {})
      == groups.sum(it => if it.basis is :own { it.estimated } else { 0 })
    and borrowed_in(portions, Scope {})
      == groups.sum(it => if it.basis is :own { 0 } else { it.estimated })
    and every day: Day {
      own_in(portions, Scope { day }) + borrowed_in(portions, Scope { day })
        == groups.sum(it => share_on(day, it, trips))
    }
}

// No group's trips get any of another's estimate, so under Month, July gets none of October's.
pub spec fn stay_in_their_groups(portions: [Portion], groups: [Group], levels: [Level]) -> Bool {
  every scope: Scope {
    if scope.is_divided_by(levels) {
      own_in(portions, scope) + borrowed_in(portions, scope)
        == groups.sum(it => if it.scope == scope { it.estimated } else { 0 })
    }
  }
}

pub spec fn go_to_uncounted_trips(portions: [Portion], trips: [Trip]) -> Bool {
  every portion in portions {
    portion.estimated.own >= 0
      and portion.estimated.borrowed >= 0
      and any trip in trips { trip.slot == portion.slot and trip.outcome is :uncounted }
  }
}

pub spec fn own_in(portions: [Portion], scope: Scope) -> Int {
  portions.sum(it => if scope.holds(it.slot) { it.estimated.own } else { 0 })
}

pub spec fn borrowed_in(portions: [Portion], scope: Scope) -> Int {
  portions.sum(it => if scope.holds(it.slot) { it.estimated.borrowed } else { 0 })
}

pub spec fn total_in(scope: Scope, trips: [Trip], portions: [Portion]) -> Int {
  boardings_in(trips, scope) + own_in(portions, scope) + borrowed_in(portions, scope)
}

fn share_out(census: Census, groups: [Group], levels: [Level]) -> List<Portion> {
  proved require every group in groups {
    group.scope.is_divided_by(levels) and keeps_counts(group, census.trips)
  }

  claim is_sharing(result, groups, census.trips) and stay_in_their_groups(result, groups, levels)

  cells = in_sharing_order(census)
  by_group = cells.group_by(cell => Scope.of(cell.slot).widened_to(levels))
  var portions = List<Portion>()
  for at, group in groups {
    invariant is_sharing(portions, groups[..at], census.trips)
    invariant stay_in_their_groups(portions, groups[..at], levels)

    members: [Cell] = by_group.get(group.scope) else []
    prove members == cells.filter(cell => group.scope.holds(cell.slot)) by {
      filter_same(
        cells,
        it => Scope.of(it.slot).widened_to(levels) == group.scope,
        it => group.scope.holds(it.slot),
      )
    }

    found = portions_for(members, group)
    proof group_is_shared(found, group, members, cells, census.trips)
    proof group_keeps_its_portions(found, group, levels)
    portions.append(found)
  }

  portions
}

// Kind of day comes first, so that each gets just what its Year line does.
fn in_sharing_order(census: Census) -> List<Cell> {
  claim are_uncounted_cells(result, census.trips) and are_by_day(result)

  var places = Map<Text?, Int>()
  for at, scope in in_order(census.divide([:route]), :route) { places[scope.route] = at }

  census.cells
    .filter(it => it.tally.uncounted > 0)
    .sorted_by(it => (Int(it.slot.day), it.slot.month, places[some(it.slot.route)]))
}

fn portions_for(cells: [Cell], group: Group) -> List<Portion> {
  proved require are_by_day(cells) and group.estimated >= 0
  proved require uncounted_up_to(:sunday, cells) == group.tally.uncounted
  claim is_split(result, cells, group)

  shares = share_by_weight(group.estimated, cells.map(cell => Int(cell.tally.uncounted)))
  var portions = List<Portion>()
  for at, cell in cells {
    invariant is_split(portions, cells[..at], group)

    prove every last: Day {
      Int(last) < Int(cell.slot.day)
        or uncounted_up_to(last, cells[..at]) == uncounted_up_to(:sunday, cells[..at])
    }

    estimated = if group.basis is :own {
      Estimated { own: shares[at] }
    } else {
      Estimated { borrowed: shares[at] }
    }

    portions.push(Portion { slot: cell.slot, estimated })
  }

  portions
}

fn add_portion(edit sums: Map<Scope, Estimated>, portion: Portion) {
  claim every scope: Scope {
    added = if is_reported(scope) and scope.holds(portion.slot) {
      portion.estimated
    } else {
      Estimated {}
    }

    is_added(sums.get(scope), (old sums).get(scope), added)
  }

  holders = scopes_reporting(portion.slot)
  for at, holder in holders {
    invariant every scope: Scope {
      added = if holders[..at].has(scope) { portion.estimated } else { Estimated {} }
      is_added(sums.get(scope), (old sums).get(scope), added)
    }

    edit sum = sums.get_or_insert(holder, Estimated {})
    sum.own += portion.estimated.own
    sum.borrowed += portion.estimated.borrowed
  }
}

fn scopes_reporting(slot: Slot) -> List<Scope> {
  claim result.all_distinct(scope => scope)
  claim every scope: Scope {
    result.has(scope) == (is_reported(scope) and scope.holds(slot))
  }

  (route, month, day) = (slot.route, slot.month, slot.day)
  [
    Scope {}, Scope { route }, Scope { month }, Scope { route, month },
    Scope { day }, Scope { route, day }, Scope { month, day }, Scope { route, month, day },
  ]
}

// A scope's trips, and its boardings by how they're known.
pub data Ridership { tally: Tally, own: Int, borrowed: Int }

pub fn Ridership.total(self) -> Int { @tally.boardings + @own + @borrowed }

pub fn Portions.ridership(self, census: Census, scope: Scope) -> Ridership {
  proved require is_reported(scope)
  claim is_ridership_of(result, scope, census.trips, @all)

  sum = @sums.get(scope) else Estimated {}
  Ridership { tally: census.tally(scope), own: sum.own, borrowed: sum.borrowed }
}

pub spec fn is_reported(scope: Scope) -> Bool { scope.service is none and scope.period is none }

pub spec fn is_ridership_of(
  found: Ridership,
  scope: Scope,
  trips: [Trip],
  portions: [Portion],
) -> Bool {
  is_tally_of(found.tally, trips, scope)
    and found.own == own_in(portions, scope)
    and found.borrowed == borrowed_in(portions, scope)
}

// The rest of this file is the steps of those proofs.

spec fn are_sums_of(sums: Map<Scope, Estimated>, portions: [Portion]) -> Bool {
  every scope: Scope {
    sum = sums.get(scope) else Estimated {}
    if is_reported(scope) {
      sum.own == own_in(portions, scope) and sum.borrowed == borrowed_in(portions, scope)
    }
  }
}

spec fn is_added(after: Estimated?, before: Estimated?, added: Estimated) -> Bool {
  (now, was) = (after else Estimated {}, before else Estimated {})
  now.own == was.own + added.own and now.borrowed == was.borrowed + added.borrowed
}

spec fn are_uncounted_cells(cells: [Cell], trips: [Trip]) -> Bool {
  (every cell in cells { cell.tally.uncounted > 0 })
    and every scope: Scope { uncounted_over(cells, scope) == uncounted_in(trips, scope) }
}

spec fn are_by_day(cells: [Cell]) -> Bool {
  every at, cell in cells {
    every earlier in cells[..at] { Int(earlier.slot.day) <= Int(cell.slot.day) }
  }
}

spec fn uncounted_up_to(last: Day, cells: [Cell]) -> Int {
  cells.sum(it => if Int(it.slot.day) <= Int(last) { Int(it.tally.uncounted) } else { 0 })
}

spec fn given_up_to(last: Day, portions: [Portion]) -> Int {
  portions.sum(it => if Int(it.slot.day) <= Int(last) {
    it.estimated.own + it.estimated.borrowed
  } else {
    0
  })
}

spec fn part_for(uncounted: Int, group: Group) -> Int {
  if group.tally.uncounted == 0 { 0 } else { group.estimated * uncounted / group.tally.uncounted }
}

// Each cell has a portion, and at the end of each kind of day the running total is rounded down.
spec fn is_split(portions: [Portion], cells: [Cell], group: Group) -> Bool {
  portions.size == cells.size
    and (every at, portion in portions {
      (own, borrowed) = (portion.estimated.own, portion.estimated.borrowed)
      portion.slot == cells[at].slot
        and own >= 0
        and borrowed >= 0
        and if group.basis is :own { borrowed == 0 } else { own == 0 }
    })
    and every last: Day {
      given_up_to(last, portions) == part_for(uncounted_up_to(last, cells), group)
    }
}

proof fn group_is_shared(
  portions: [Portion],
  group: Group,
  members: [Cell],
  cells: [Cell],
  trips: [Trip],
) {
  require keeps_counts(group, trips) and are_uncounted_cells(cells, trips)
  require members == cells.filter(cell => group.scope.holds(cell.slot))
  require is_split(portions, members, group)
  claim go_to_uncounted_trips(portions, trips)
  claim own_in(portions, Scope {}) == if group.basis is :own { group.estimated } else { 0 }
  claim borrowed_in(portions, Scope {}) == if group.basis is :own { 0 } else { group.estimated }
  claim every day: Day {
    own_in(portions, Scope { day }) + borrowed_in(portions, Scope { day })
      == share_on(day, group, trips)
  }

  prove every cell in members {
    any trip in trips { trip.slot == cell.slot and trip.outcome is :uncounted }
  } by {
    prove uncounted_over(cells, Scope.of(cell.slot)) > 0
  }

  (weekdays, saturdays) =
    (uncounted_on(:weekday, trips, group.scope), uncounted_on(:saturday, trips, group.scope))
  day_has_its_cells(:weekday, group.scope, cells, trips)
  day_has_its_cells(:saturday, group.scope, cells, trips)
  prove uncounted_up_to(:weekday, members) == weekdays
  prove uncounted_up_to(:saturday, members) == weekdays + saturdays
  prove uncounted_up_to(:sunday, members) == uncounted_over(cells, group.scope)
  prove given_up_to(:sunday, portions) == group.estimated
  prove own_in(portions, Scope {}) + borrowed_in(portions, Scope {})
    == given_up_to(:sunday, portions)
  prove own_in(portions, Scope { day: :weekday }) + borrowed_in(portions, Scope { day: :weekday })
    == given_up_to(:weekday, portions)
  prove own_in(portions, Scope { day: :saturday }) + borrowed_in(portions, Scope { day: :saturday })
    == given_up_to(:saturday, portions) - given_up_to(:weekday, portions)
  prove own_in(portions, Scope { day: :sunday }) + borrowed_in(portions, Scope { day: :sunday })
    == given_up_to(:sunday, portions) - given_up_to(:saturday, portions)
}

proof fn group_keeps_its_portions(portions: [Portion], group: Group, levels: [Level]) {
  require group.scope.is_divided_by(levels)
    and every portion in portions { group.scope.holds(portion.slot) }
  require own_in(portions, Scope {}) + borrowed_in(portions, Scope {}) == group.estimated
  claim every scope: Scope {
    if scope.is_divided_by(levels) {
      own_in(portions, scope) + borrowed_in(portions, scope)
        == if scope == group.scope { group.estimated } else { 0 }
    }
  }
}

proof fn day_has_its_cells(day: Day, scope: Scope, cells: [Cell], trips: [Trip]) {
  require are_uncounted_cells(cells, trips)
  claim uncounted_on(day, trips, scope)
    == cells.sum(it => if scope.holds(it.slot) and it.slot.day == day {
      Int(it.tally.uncounted)
    } else {
      0
    })

  if scope.day is none or scope.day == day {
    prove uncounted_on(day, trips, scope) == uncounted_in(trips, Scope { ..scope, day })
  }
}
