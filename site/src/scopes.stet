// Every group in an outline is a scope, such as "route 7 on Saturdays".
import time
import ./trips { Day, Slot }

pub table Level | label: Str {
  service       | "Service type"
  route         | "Route"
  day           | "Day"
  period        | "Period"
  month         | "Month"
}

// A field that's none takes in every trip, so `Scope {}` is the whole system.
pub data Scope {
  service: Text? = none,
  route: Text? = none,
  day: Day? = none,
  period: Text? = none,
  month: time.YearMonth? = none,
}

pub fn Scope.of(slot: Slot) -> Scope {
  Scope {
    service: slot.service,
    route: slot.route,
    day: slot.day,
    period: slot.period,
    month: slot.month,
  }
}

pub fn Scope.holds(self, slot: Slot) -> Bool {
  (@service is none or @service == slot.service)
    and (@route is none or @route == slot.route)
    and (@day is none or @day == slot.day)
    and (@period is none or @period == slot.period)
    and (@month is none or @month == slot.month)
}

// Whether this is one of the groups that dividing the trips by just these levels gives.
pub fn Scope.is_divided_by(self, levels: [Level]) -> Bool {
  (@service is not none) == levels.has(:service)
    and (@route is not none) == levels.has(:route)
    and (@day is not none) == levels.has(:day)
    and (@period is not none) == levels.has(:period)
    and (@month is not none) == levels.has(:month)
}

// Forgets the other levels. Given the first few levels of a nesting, this is a group's ancestor.
pub fn Scope.widened_to(self, levels: [Level]) -> Scope {
  // An ancestor has every trip that its descendant has.
  claim every slot: Slot {
    if @holds(slot) { result.holds(slot) }
  }

  Scope {
    service: if levels.has(:service) { @service } else { none },
    route: if levels.has(:route) { @route } else { none },
    day: if levels.has(:day) { @day } else { none },
    period: if levels.has(:period) { @period } else { none },
    month: if levels.has(:month) { @month } else { none },
  }
}

pub fn Scope.without(self, level: Level) -> Scope {
  match level {
    :service => Scope { ..self, service: none }
    :route => Scope { ..self, route: none }
    :day => Scope { ..self, day: none }
    :period => Scope { ..self, period: none }
    :month => Scope { ..self, month: none }
  }
}

// An ancestor is divided by just the levels down to its own, so it's no wider than it should be.
pub proof fn ancestor_is_at_its_depth(scope: Scope, levels: [Level], depth: Size) {
  require scope.is_divided_by(levels) and depth <= levels.size
  claim scope.widened_to(levels[..depth]).is_divided_by(levels[..depth])
}

// Two trips share a group just when they agree at each level. The other claims call `holds` and
// `is_divided_by`, as the code does, so this is what checks those two.
pub proof fn groups_follow_the_levels(scope: Scope, levels: [Level], slot: Slot, other: Slot) {
  require scope.is_divided_by(levels) and scope.holds(slot)
  claim scope.holds(other)
    == ((slot.service == other.service or not levels.has(:service))
      and (slot.route == other.route or not levels.has(:route))
      and (slot.day == other.day or not levels.has(:day))
      and (slot.period == other.period or not levels.has(:period))
      and (slot.month == other.month or not levels.has(:month)))
}
