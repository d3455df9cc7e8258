// The trips in use, and what the chosen method makes of them.
import storage
import ./choices
import ./expansion { Method }
import ./outline { nodes_of }
import ./reading { Reading, Tables }
import ./sample { Sample }
import ./study { Study }

const record_key = "current"

// A year of trips is too large for a slot.
live saved = storage.records<Tables>("tables")

pub live is_loading = @saved.is_loading
pub live own_tables: Tables? = @saved.all.get(record_key)
pub live example = Sample()

live reading = Reading.of(@own_tables else @example.tables)

pub live notes = @reading.notes
pub live current = Study(@reading.trips)
pub live method = Method { levels: choices.levels, minimum: choices.minimum }
pub live estimate = @current.estimate(@method, choices.calendar)
pub live nodes = Map.of(nodes_of(@estimate.groups, choices.levels), node => (node.id, node))

live baseline_method = Method { levels: choices.baseline, minimum: choices.minimum }
pub live baseline_annual = @current.estimate(@baseline_method, choices.calendar).annual()

pub live alternatives = @current.alternatives(choices.minimum, choices.calendar)

pub live true_annual: Int? = if @own_tables is none {
  @example.true_annual(choices.calendar)
} else {
  none
}

pub fn use_tables(tables: Tables) {
  if tables == @example.tables { use_sample() } else { @saved.set(record_key, tables) }
}

pub fn use_sample() { @saved.remove(record_key) }
