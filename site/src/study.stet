// A set of trips, and all that one method makes of it.
import ./census { Census }
import ./expansion { Group, Method, Minimum, expand }
import ./figures { Figures }
import ./nesting
import ./scopes { Level }
import ./trips { Trip }
import ./year { Calendar, Coverage }

pub data Study { census: Census, coverage: Coverage }

pub fn Study.new(take trips: List<Trip>) -> Study {
  coverage = Coverage.of(trips)
  Study { census: Census(trips), coverage }
}

pub data Estimate { groups: List<Group>, figures: Figures, lines: List<year.Line> }

pub fn Estimate.annual(self) -> Int { @lines.sum(line => line.annual) }

pub fn Study.estimate(self, method: Method, calendar: Calendar) -> Estimate {
  groups = expand(@census, method)
  (figures, lines) = (Figures.of(groups), year.lines(@census, groups, @coverage, calendar))
  Estimate { groups, figures, lines }
}

// One nesting's result, without its groups.
pub data Alternative { levels: List<Level>, annual: Int, figures: Figures }

pub fn Study.alternatives(self, minimum: Minimum, calendar: Calendar) -> List<Alternative> {
  nesting.all.map(levels => {
    estimate = @estimate(Method { levels, minimum }, calendar)
    Alternative { levels, annual: estimate.annual(), figures: estimate.figures }
  })
}
