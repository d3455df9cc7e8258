// The order in which an outline divides the trips, outermost level first.
import ./scopes { Level, Scope }

pub const standard: List<Level> = [:service, :route, :day, :period]

// Every order of every choice of levels, shortest first. There are 65.
pub const all: List<List<Level>> = list_all()

fn list_all() -> List<List<Level>> {
  var found: List<List<Level>> = [[]]
  var next = 0
  while next < found.size {
    longer = unused(found[next]).map(level => found[next] + [level])
    found.append(longer)
    next += 1
  }

  found
}

pub fn unused(levels: [Level]) -> List<Level> { Level.all.filter(level => not levels.has(level)) }

pub fn describe(levels: [Level]) -> Text {
  if levels.is_empty() { return "No grouping" }
  levels.map(level => "{level.label}").join(" › ")
}

// A group's full name, such as "Local › 7 Harbour › Saturday".
pub fn name_of(scope: Scope, levels: [Level]) -> Text {
  if scope == Scope {} { "Whole system" } else { labels(scope, levels).join(" › ") }
}

// The last part of that name, which is all that a group needs under its parent.
pub fn short_name_of(scope: Scope, levels: [Level]) -> Text {
  labels(scope, levels).last() else name_of(scope, levels)
}

fn labels(scope: Scope, levels: [Level]) -> List<Text> {
  levels.filter_map(level => match level {
    :service => scope.service
    :route => scope.route
    :day => scope.day.map(day => "{day.label}")
    :period => scope.period
  })
}

expect all.size == 65 and Set.of(all).size == 65 and all.has(standard)
expect all.all(levels => Set.of(levels).size == levels.size)
expect describe([:day, :service]) == "Day › Service type"
expect name_of(Scope { route: "7", day: :saturday }, [:day, :route, :period]) == "Saturday › 7"
expect short_name_of(Scope { route: "7", day: :saturday }, [:day, :route, :period]) == "7"
expect short_name_of(Scope {}, standard) == "Whole system"
