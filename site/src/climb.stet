// The way from a group up to the whole system, for showing how it found its average.
import ./census { Census }
import ./expansion { Group }
import ./scopes { Level, Scope }
import ./tallies { Tally }

// The climb has `passed` a stop that was too thin, and never reaches those `beyond` its source.
pub type Part = passed | source | beyond

pub data Stop { key scope: Scope, tally: Tally, part: Part }

// The whole system comes first, as it does in the outline.
pub fn stops(census: Census, group: Group, levels: [Level]) -> List<Stop> {
  var found = List<Stop>()
  var is_climbing = group.basis != :complete
  for depth in reverse 0..=levels.size {
    scope = group.scope.widened_to(levels[..depth])
    part: Part = if group.source() == scope {
      :source
    } else if is_climbing {
      :passed
    } else {
      :beyond
    }

    is_climbing = part == :passed
    found.push(Stop { scope, tally: census.tally(scope), part })
  }

  found.reversed()
}
