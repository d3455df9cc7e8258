// The order in which an outline divides the trips, outermost level first.
import ./scopes { Level, Scope }
import ./trips { Slot, month_name }

pub const standard: List<Level> = [:service, :route, :day, :period]

// Every order of every choice of levels, shortest first. There are 326.
pub const all: List<List<Level>> = list_all()

fn list_all() -> List<List<Level>> {
  var found: List<List<Level>> = [[]]
  var next = 0
  while next < found.size {
    longer = unused(found[next]).map(level => found[next] + [level])
    found.append(longer)
    next += 1
  }

  found
}

pub fn unused(levels: [Level]) -> List<Level> { Level.all.filter(level => not levels.has(level)) }

// The 65 that the chart and Compare show, which are those of the other four levels. Given a depth
// for Month, each has it there, or last if it's too short.
pub fn compared(month_depth: Size?) -> List<List<Level>> {
  all.filter(levels => not levels.has(:month)).map(levels => {
    depth = min(month_depth else return levels, levels.size)
    levels[..depth] + [Level.month] + levels[depth..]
  })
}

pub fn describe(levels: [Level]) -> Text {
  if levels.is_empty() { return "No grouping" }
  levels.map(level => "{level.label}").join(" › ")
}

// A group's full name, such as "Local › 7 Harbour › Saturday".
pub fn name_of(scope: Scope, levels: [Level]) -> Text {
  claim every slot: Slot {
    every depth in 0..=levels.size {
      if is_on_the_way(scope, slot, levels, depth) { result == path_to(slot, levels[..depth]) }
    }
  }

  if scope == Scope {} { return "Whole system" }
  labels(scope, levels).map(text => quote_if_unclear(text)).join(" › ")
}

// A route may be called "Downtown › Airport", which mustn't read as two levels.
fn quote_if_unclear(text: Str) -> Text {
  claim result == as_written(text)

  is_unclear = text == "Whole system" or text.contains("›") or text.starts_with("“")
  if is_unclear { "“{text.replace("”", "””")}”" } else { text }
}

// The last part of that name, which is all that a group needs under its parent.
pub fn short_name_of(scope: Scope, levels: [Level]) -> Text {
  labels(scope, levels).last() else name_of(scope, levels)
}

fn labels(scope: Scope, levels: [Level]) -> List<Text> {
  claim every slot: Slot {
    every depth in 0..=levels.size {
      if is_on_the_way(scope, slot, levels, depth) { are_labels_of(result, slot, levels[..depth]) }
    }
  }

  var found = List<Text>()
  for at, level in levels {
    invariant every slot: Slot {
      every depth in 0..=levels.size {
        if is_on_the_way(scope, slot, levels, depth) {
          are_labels_of(found, slot, levels[..min(at, depth)])
        }
      }
    }

    if label(scope, level) is some(text) { found.push(text) }
  }

  found
}

fn label(scope: Scope, level: Level) -> Text? {
  match level {
    :service => scope.service
    :route => scope.route
    :day => scope.day.map(day => "{day.label}")
    :period => scope.period
    :month => scope.month.map(month => month_name(month))
  }
}

// The scope is the outline's line at this depth, on the way down to a trip's slot.
pub spec fn is_on_the_way(scope: Scope, slot: Slot, levels: [Level], depth: Int) -> Bool {
  0 <= depth <= levels.size
    and levels.all_distinct(level => level)
    and scope.holds(slot)
    and scope.is_divided_by(levels[..depth])
}

// A name as it's read from a trip itself.
pub spec fn path_to(slot: Slot, levels: [Level]) -> [u8] {
  if levels.size == 0 {
    "Whole system"
  } else {
    levels.map(level => as_written(label_at(slot, level))).join(" › ")
  }
}

spec fn as_written(text: [u8]) -> [u8] {
  opaque
  if text != "Whole system" and not text.contains("›") and not text.starts_with("“") { return text }
  "“" + text.replace("”", "””") + "”"
}

spec fn are_labels_of(found: [Text], slot: Slot, levels: [Level]) -> Bool {
  found.size == levels.size and every at, level in levels { found[at] == label_at(slot, level) }
}

spec fn label_at(slot: Slot, level: Level) -> [u8] {
  match level {
    :service => slot.service
    :route => slot.route
    :day => slot.day.label
    :period => slot.period
    :month => month_name(slot.month)
  }
}

expect all.size == 326 and Set.of(all).size == 326 and all.has(standard)
expect all.all(levels => Set.of(levels).size == levels.size)
expect describe([:day, :service]) == "Day › Service type"
expect name_of(Scope { route: "7", day: :saturday }, [:day, :route, :period]) == "Saturday › 7"
expect short_name_of(Scope { route: "7", day: :saturday }, [:day, :route, :period]) == "7"
expect short_name_of(Scope {}, standard) == "Whole system"
