// What the annual figure leaves out, which shows above everything else. warnings.stet decides when
// each warning is due.
import ../calendar { Extent }
import ../choices
import ../reading { Side }
import ../sheet { Remark }
import ../warnings
import ../workspace

const max_dates_named = 3

pub view Cautions() {
  figures = workspace.estimate.figures

  if workspace.is_unreadable and workspace.own_tables is none {
    <p id="unreadable" class="alert danger">
      "This is the sample. Any trips that you saved in this browser couldn't be opened."
    </p>
  }
  if warnings.leaves_out_trips(figures) {
    <p id="too-thin" class="alert danger">
      "The figure leaves out {figures.unestimated_trips.with_noun("uncounted trip", "uncounted trips")}. "
      "A group needs {choices.minimum.with_noun("count", "counts")}, and the whole system has {figures.counted_trips.with_commas()}."
    </p>
  }
  <YearCautions/>
  <CanceledDates/>
  if not workspace.notes.is_empty() { <Notes notes={workspace.notes}/> }
}

view YearCautions() {
  (lines, coverage) = (workspace.estimate.lines, workspace.current.coverage)
  missing = warnings.missing_days(lines, choices.calendar)
  scaled_down = warnings.scaled_down(lines, coverage)
    .map(line => "{line.day.plural}, from {line.dates} to {line.days_a_year}")
  adjusted_down = warnings.adjusted_down(lines, coverage).map(
    line => "{line.day.plural}, from {line.boardings.with_commas()} to {line.annual.with_commas()}"
  )

  if not missing.is_empty() {
    <p id="missing-days" class="alert warning">
      "The annual figure leaves out days that your trips don't cover: "
      "{missing.map(line => "{line.day.plural}").join(", ")}."
    </p>
  }
  if warnings.is_short_year(coverage, choices.calendar.extent) {
    <p id="short-year" class="alert warning">
      "Your trips list only {coverage.dates.size.with_noun("day", "days")}, but are taken as a whole year, so the other days add nothing. "
      "To scale them, choose “{Extent.part_year.label}” under Year."
    </p>
  }
  if warnings.is_long_year(coverage, choices.calendar.extent) {
    <p id="long-year" class="alert warning">
      "Your trips span more than a year, but are taken as one, so all their days are added up. "
      "To scale them, choose “{Extent.by_dates.label}” under Year."
    </p>
  }
  if not scaled_down.is_empty() {
    <p id="scaled-down" class="alert warning">
      "Your trips have more days than the calendar, so these are scaled down: {scaled_down.join("; ")}. "
      "Mark holidays by a day type, or under Year, change the calendar or choose “{Extent.whole_year.label}”."
    </p>
  }
  if not adjusted_down.is_empty() {
    <p id="adjusted-down" class="alert warning">
      "Adjusted for the season, a year has fewer boardings than your trips already have: {adjusted_down.join("; ")}. "
      "Check the season adjustment under Year."
    </p>
  }
}

view CanceledDates() {
  dates = warnings.dates_lowering_average(workspace.current, choices.calendar.extent)

  if dates.is_empty() { return }

  <p id="canceled-dates" class="alert warning">
    "Every trip is canceled on {dates.size.with_noun("date", "dates")}, which lowers the average day: "
    {dates.first_items(max_dates_named).map(date => "{date}").join(", ")}
    if dates.size > max_dates_named { " and {(dates.size - max_dates_named).with_commas()} more" }
    "."
  </p>
}

view Notes(notes: [(Side, Remark)]) {
  <details id="notes">
    <summary>
      "Some of what you pasted wasn't used ({notes.size.with_noun("note", "notes")})"
    </summary>
    <ul>
      for at, (side, remark) in notes key at row_height 24 {
        <li><span class="muted">"{side.label}, line {remark.line}: "</span>{remark.text}</li>
      }
    </ul>
  </details>
}
