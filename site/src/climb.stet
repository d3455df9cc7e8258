// The way from a group up to the whole system, for showing how it found its average.
import ./census { Census }
import ./expansion { Group }
import ./scopes { Level, Scope }
import ./tallies { Tally, is_tally_of }

// The climb has `passed` a stop that was too thin, and never reaches those `beyond` its source.
pub type Part = passed | source | beyond

pub data Stop { key scope: Scope, tally: Tally, part: Part }

// The whole system comes first, as it does in the outline.
pub fn stops(census: Census, group: Group, levels: [Level]) -> List<Stop> {
  claim result.size == levels.size + 1
  claim every depth, stop in result { stop.scope == group.scope.widened_to(levels[..depth]) }
  claim every stop in result { is_tally_of(stop.tally, census.trips, stop.scope) }

  // The stop that's marked is the one whose average was used.
  claim every stop in result {
    (stop.part == :source)
      == (group.basis == :borrowed(stop.scope)
        or (group.basis == :own and stop.scope == group.scope))
  }

  var found = List<Stop>()
  var is_climbing = group.basis != :complete
  for depth in reverse 0..levels.size + 1 {
    invariant found.size == levels.size + 1 - depth
    invariant every height, stop in found {
      stop.scope == group.scope.widened_to(levels[..levels.size - height])
    }

    scope = group.scope.widened_to(levels[..depth])
    part: Part = if group.source() == scope {
      :source
    } else if is_climbing {
      :passed
    } else {
      :beyond
    }

    is_climbing = part == :passed
    found.push(Stop { scope, tally: census.tally(scope), part })
  }

  found.reversed()
}
