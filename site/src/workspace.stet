// The trips in use, and what the chosen method makes of them.
import storage
import ./expansion { Method }
import ./nesting
import ./reading { Reading, Tables }
import ./sample { Sample }
import ./study { Study }
import ./year { Calendar }

const record_key = "current"

// A year of trips is too large for a slot.
live saved = storage.records<Tables>("tables")

pub live is_loading = @saved.is_loading
pub live own_tables: Tables? = @saved.all.get(record_key)
pub live example = Sample()

live reading = Reading.of(@own_tables else @example.tables)

pub live notes = @reading.notes
pub live current = Study(@reading.trips)
pub live estimate = @current.estimate(Method { levels: nesting.standard, minimum: 5 }, Calendar {})

pub fn use_tables(tables: Tables) {
  if tables == @example.tables { use_sample() } else { @saved.set(record_key, tables) }
}

pub fn use_sample() { @saved.remove(record_key) }
