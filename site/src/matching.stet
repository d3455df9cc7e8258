// Joins the trips operated to the trips counted.
import ./trips { Boardings, Slot, Trip, TripId }

// One row of the trips operated.
pub data Run { id: TripId, slot: Slot, is_canceled: Bool } where slot.month == id.date.year_month()

pub fn match_counts(runs: [Run], counts: Map<TripId, Boardings>) -> List<Trip> {
  claim result.size == runs.size
  claim every at, run in runs {
    trip = result[at]
    trip.id == run.id and trip.slot == run.slot and match trip.outcome {
      :canceled => run.is_canceled
      :counted(boardings) => not run.is_canceled and counts.get(run.id) == boardings
      :uncounted => not run.is_canceled and not counts.has(run.id)
    }
  }

  runs.map(run => Trip {
    id: run.id,
    slot: run.slot,
    outcome: match counts.get(run.id) {
      _ if run.is_canceled => :canceled
      some(boardings) => :counted(boardings)
      none => :uncounted
    },
  })
}
