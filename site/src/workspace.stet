// The trips in use, and what the chosen method makes of them.
import storage
import ./choices
import ./expansion { Method }
import ./outline { nodes_of }
import ./reading { Reading, Side, Tables }
import ./sample { Sample }
import ./sheet { Remark }
import ./study { Study }

const record_key = "current"

// A year of trips is too large for a slot.
live saved = storage.records<Tables>("tables")

pub live is_loading = @saved.is_loading
pub live is_unreadable = @saved.is_unavailable or @saved.unreadable.has(record_key)
pub live own_tables: Tables? = @saved.all.get(record_key)
pub live example = Sample()

live in_use = @own_tables else @example.tables

// Reading a large year takes seconds, so tables that were just checked aren't read again.
var checked: (Tables, Reading)? = none

live reading = match @checked {
  some((tables, found)) if tables == @in_use => found
  else => Reading.of(@in_use)
}

// Tables are checked before they're saved, but perhaps by another version of the page.
pub live mistakes = @reading.mistakes

pub live notes = @reading.notes
pub live current = Study(@reading.trips)
pub live is_whole_year = @current.coverage.is_whole_year(choices.calendar.extent)
pub live method = Method { levels: choices.levels, minimum: choices.minimum }
pub live estimate = @current.estimate(@method, choices.calendar)
pub live nodes = Map.of(nodes_of(@estimate.groups, choices.levels), node => (node.id, node))

live baseline_method = Method { levels: choices.baseline, minimum: choices.minimum }
pub live baseline_annual = @current.estimate(@baseline_method, choices.calendar).annual()

// A regrouping that leaves Month where it was doesn't work these out again.
live month_depth: Size? = choices.levels.find(:month)
pub live alternatives = @current.alternatives(choices.minimum, choices.calendar, @month_depth)

pub live true_annual: Int? = if @own_tables is none {
  @example.true_annual(@estimate.lines)
} else {
  none
}

// Returns the tables' mistakes. If they have any, nothing changes.
pub fn use_tables(tables: Tables) -> List<(Side, Remark)> {
  found = Reading.of(tables)
  if not found.mistakes.is_empty() { return found.mistakes }

  @checked = (tables, found)
  if tables == @example.tables { use_sample() } else { @saved.set(record_key, tables) }
  []
}

pub fn use_sample() { @saved.remove(record_key) }
