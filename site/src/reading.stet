// Turns the two pasted tables into trips.
import json { Json }
import ./counted { Counted }
import ./matching { match_counts }
import ./operated { Operated }
import ./sheet { Opened, Remark }
import ./trips { Trip, has_one_day_a_date }

pub data Tables { operated: Text = "", counted: Text = "" }
pub Tables is Json

pub table Side | label: Str {
  operated     | "Trips operated"
  counted      | "Trips counted"
}

// There are no trips unless there are no mistakes, since a row that's skipped would lose riders.
pub type Reading {
  pub readonly trips: List<Trip> = [],
  pub readonly mistakes: List<(Side, Remark)> = [],
  pub readonly notes: List<(Side, Remark)> = [],
}
  claim has_one_day_a_date(@trips)
  claim @trips.all_distinct(trip => trip.id)

pub fn Reading.of(tables: Tables) -> Reading {
  (operated_sheet, counted_sheet) = (Opened.of(tables.operated), Opened.of(tables.counted))
  operated = Operated.read(operated_sheet, counted_sheet.headings())
  counted = Counted.read(counted_sheet, operated_sheet.headings(), operated.runs)
  mistakes = by_side(operated.mistakes, counted.mistakes)
  if not mistakes.is_empty() { return Reading { mistakes } }

  trips = match_counts(operated.runs.values(), counted.counts)
  Reading { trips, notes: by_side(operated.notes, counted.notes) }
}

fn by_side(operated: [Remark], counted: [Remark]) -> List<(Side, Remark)> {
  operated.map(remark => (Side.operated, remark)) + counted.map(remark => (Side.counted, remark))
}
