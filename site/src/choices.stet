// What the analyst has chosen, which is kept from one visit to the next.
import json { Json }
import storage
import ./calendar { Calendar, DayCount, Extent, Season }
import ./expansion { Minimum }
import ./nesting
import ./scopes { Level }
import ./trips { Day }

type Levels = List<Level> where nesting.all.has(it)

data Choices {
  levels: Levels = nesting.standard,
  // The nesting that the annual figure is compared with.
  baseline: Levels = nesting.standard,
  minimum: Minimum = 5,
  calendar: Calendar = Calendar {},
}

Choices is Json

live saved = storage.slot("choices", Choices {})

pub live levels: List<Level> = @saved.value.levels
pub live baseline: List<Level> = @saved.value.baseline
pub live minimum: Minimum = @saved.value.minimum
pub live calendar = @saved.value.calendar

pub fn nest_by(chosen: List<Level>) { @saved.change(it => it.levels = copy chosen) }

pub fn pin_baseline() { @saved.change(it => it.baseline = copy it.levels) }

pub fn set_minimum(count: Minimum) { @saved.change(it => it.minimum = count) }

pub fn set_days(day: Day, count: DayCount) { @saved.change(it => it.calendar.set_days(day, count)) }

pub fn set_extent(extent: Extent) { @saved.change(it => it.calendar.extent = extent) }

pub fn set_season(season: Season) { @saved.change(it => it.calendar.season = season) }
