// How the dates in the data are scaled to a year, and adjusted for the season.
import extra/data_table { column }
import ../calendar { DayCount, Extent, Season }
import ../choices
import ../pressing { typed_field }
import ../warnings
import ../workspace
import ../year { Line }

pub view ExtentButtons() {
  <div class="segmented" role="group" aria-label="How much of a year your trips are">
    for extent in Extent.all {
      <button
        aria-pressed={extent == choices.calendar.extent}
        on.click={choices.set_extent(extent)}
      >
        {extent.label}
      </button>
    }
  </div>
}

pub view YearTable() {
  live columns = [
    column("day", "Schedule", sortable: false),
    column("boardings", "Boardings", sortable: false),
    column("dates", "÷ Days in the data", sortable: false),
    column("days_a_year", "× Days a year", sortable: false),
    column("season", "× Season", sortable: false),
    column("annual", "= Annual boardings", sortable: false),
  ]
  live table = data_table.table(workspace.estimate.lines, line => "{line.day.name}", @columns)

  <div class="with-aside">
    <div id="year">
      <data_table.Table table={@table} label="The year">
        view cell(line, field) {
          match field {
            "day" => "{line.day.plural}"
            "boardings" => "{line.boardings.with_commas()}"
            "dates" => "{line.dates}"
            "days_a_year" if workspace.is_whole_year => "{line.days_a_year}"
            "days_a_year" => <DaysField line={line}/>
            "season" => "{line.season}%"
            else => <b>{line.annual.with_commas()}</b>
          }
        }
      </data_table.Table>
    </div>
    <Explanation/>
  </div>
}

view DaysField(line: Line) {
  live field = typed_field<DayCount>(
    choices.calendar.days(line.day),
    on.use: choices.set_days(line.day, value),
  )

  <input
    inputmode="numeric"
    aria-label="{line.day.plural} a year"
    value={@field.shown}
    on.change={await @field.enter(value)}
  />
}

view Explanation() {
  <aside aria-label="About the year">
    <h2>"{workspace.estimate.annual().with_commas()} boardings a year"</h2>
    if choices.calendar.extent == :whole_year {
      <p>"You've said that your trips are a whole year, so nothing is scaled."</p>
    } else if workspace.is_whole_year {
      <p>"Your trips cover a whole year, so nothing is scaled."</p>
    } else {
      <p>
        "Each schedule's average day is multiplied by the days that run it. The usual calendar moves eleven holidays to Sunday's, so change it to suit your province."
      </p>
      <p class="muted">"If your trips need no scaling, choose “{Extent.whole_year.label}”."</p>
    }
    if warnings.odd_calendar_days(workspace.current.coverage, choices.calendar) is some(days) {
      <p id="odd-year" class="alert warning">
        "This calendar has {days.with_noun("day", "days")}."
      </p>
    }
    <SeasonField/>
  </aside>
}

// This reads its own text, since a field that holds a number refuses in the browser's words, and
// says nothing when it's left empty.
view SeasonField() {
  var refused: Text? = none
  live field =
    typed_field<Text>(@refused else "{choices.calendar.season}", on.use: use_or_refuse(value))

  fn use_or_refuse(text: Str) {
    if text.trim().to_int() is some(number) and Season.of(number) is some(season) {
      choices.set_season(season)
      @refused = none
    } else {
      @refused = text
    }
  }

  <div class="season">
    <div class="row">
      <label for="season">"Season adjustment"</label>
      <input
        id="season"
        inputmode="numeric"
        aria-invalid={@refused is not none}
        aria-describedby="season-notes"
        value={@field.shown}
        on.change={await @field.enter(value)}
      />
      "%"
    </div>
    <div id="season-notes">
      if @refused is not none {
        <p class="danger" role="alert">"Enter from 50 to 200 percent."</p>
      }
      <p class="muted">"80 suits dates that are a quarter busier than usual."</p>
      if workspace.is_whole_year {
        <p id="not-adjusted">
          "A whole year has every season, so it isn't adjusted. To adjust it, choose “{Extent.part_year.label}”."
        </p>
      }
    </div>
  </div>
}
