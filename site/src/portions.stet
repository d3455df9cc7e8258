// Which month and route gets a group's estimate.
import ./census { Census }
import ./expansion { Group }
import ./outline { in_order }
import ./scopes { Level, Scope }
import ./shares { running_total }
import ./tallies { Cell, Tally }
import ./trips { Slot }

pub data Estimated { own: Int = 0, borrowed: Int = 0 }

// What the uncounted trips in one slot get of their group's estimate.
pub data Portion { slot: Slot, estimated: Estimated }

// The portions are added up by route, month and kind of day, and by any of those.
pub type Portions { sums: Map<Scope, Estimated> }

pub fn Portions.of(census: Census, groups: [Group], levels: [Level]) -> Portions {
  var sums = Map<Scope, Estimated>()
  for portion in share_out(census, groups, levels) { add_portion(edit sums, portion) }

  Portions { sums }
}

fn share_out(census: Census, groups: [Group], levels: [Level]) -> List<Portion> {
  by_group = in_sharing_order(census).group_by(cell => Scope.of(cell.slot).widened_to(levels))
  groups.flat_map(group => share_among(by_group.get(group.scope) else [], group))
}

// Kind of day comes first, so that each gets just what its Year line does.
fn in_sharing_order(census: Census) -> List<Cell> {
  var places = Map<Text?, Int>()
  for at, scope in in_order(census.divide([:route]), :route) { places[scope.route] = at }

  census.cells.sorted_by(it => (Int(it.slot.day), it.slot.month, places[some(it.slot.route)]))
}

fn share_among(cells: [Cell], group: Group) -> List<Portion> {
  var portions = List<Portion>(), through = 0, given = 0
  for cell in cells {
    through += cell.tally.uncounted
    share = running_total(group.estimated, through, group.tally.uncounted) - given
    given += share
    estimated = if group.basis is :own {
      Estimated { own: share }
    } else {
      Estimated { borrowed: share }
    }

    portions.push(Portion { slot: cell.slot, estimated })
  }

  portions
}

fn add_portion(edit sums: Map<Scope, Estimated>, portion: Portion) {
  slot = portion.slot
  for route in [none, some(slot.route)] {
    for month in [none, some(slot.month)] {
      for day in [none, some(slot.day)] {
        edit sum = sums.get_or_insert(Scope { route, month, day }, Estimated {})
        sum.own += portion.estimated.own
        sum.borrowed += portion.estimated.borrowed
      }
    }
  }
}

// A scope's trips, and its boardings by how they're known.
pub data Ridership { tally: Tally, own: Int, borrowed: Int }

pub fn Ridership.total(self) -> Int { @tally.boardings + @own + @borrowed }

pub fn Portions.ridership(self, census: Census, scope: Scope) -> Ridership {
  require scope.service is none and scope.period is none

  sum = @sums.get(scope) else Estimated {}
  Ridership { tally: census.tally(scope), own: sum.own, borrowed: sum.borrowed }
}
