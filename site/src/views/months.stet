// Each route's ridership by month, and for a year.
import browser
import fields
import extra/data_table { column }
import ../choices
import ../details { details }
import ../exports
import ../nesting { name_of }
import ../portions { Portions }
import ../report { Measure, Report }
import ../scopes { Level }
import ../warnings { borrowed_across_months, shares_averages }
import ../workspace
import ./download_button { DownloadButton }
import ./month_bars { MonthBars }

var measure = Measure.boardings

live portions = Portions.of(workspace.current.census, workspace.method)
live report = Report.of(workspace.current, @portions, workspace.estimate.lines, @measure)

pub view MonthsButtons() {
  <select aria-label="What the table shows" value={edit @measure}>
    for choice in Measure.all { <option value={choice.name}>{choice.label}</option> }
  </select>
  <DownloadButton label="Download table" on.download={download_table()}/>
  <DownloadButton label="Download details" on.download={download_details()}/>
}

fn download_table() {
  Files.download(File([exports.report_csv(@report)], @measure.file_name))
}

fn download_details() {
  sheet = exports.details_csv(details(workspace.current, @portions))
  Files.download(File([sheet], "details-by-month.csv"))
}

pub view Months() {
  <div class="stack">
    <SharedAverages level={:month} plural="Months"/>
    <BorrowedAcrossMonths/>
    <SharedAverages level={:route} plural="Routes"/>
    <MonthBars months={@report.months}/>
    <RoutesTable/>
  </div>
}

view SharedAverages(level: Level, plural: Str) {
  if shares_averages(level, workspace.current.census, workspace.estimate.groups, choices.levels) {
    <p class="shared alert warning">
      "{plural} share their averages, so a quiet {level.name} may get a busy one's riders. "
      "Add {level.label} to the nesting."
    </p>
  }
}

view BorrowedAcrossMonths() {
  (census, groups) = (workspace.current.census, workspace.estimate.groups)
  boardings = borrowed_across_months(census, groups, choices.levels) else return

  <p class="shared alert warning">
    "Borrowed across months: {boardings.with_noun("boarding", "boardings")}, "
    "so a quiet month may get a busy one's riders."
    if choices.levels.first() != :month { " Move Month up the nesting." }
  </p>
}

data Entry { route: Text, figures: List<Text> }
Entry is fields.Fields

view RoutesTable() {
  live entries = @report.rows().map(row => Entry {
    route: name_of(row.scope, [:route]),
    figures: @report.figures(row).map(figure => figure?.with_commas() else "–"),
  })

  // A figure's column is named by its position, and a month's dates go on a line of their own.
  live headings = @report.headings().map(heading => heading.replace(" (", "\n("))
  live columns = [column("route", "Route", sortable: false)] + List.filled_by(
    @headings.size,
    at => column("{at}", @headings[at], numeric: true, has_data: false),
  )

  // One page holds most agencies. A list without pages can't fit its columns to the figures.
  var query = data_table.Query { page_size: 200 }
  live table =
    data_table.table(@entries, entry => entry.route, @columns, @query, on.query: @query = value)

  <div id="months" class="stack">
    <data_table.Table
      table={@table}
      label="{@measure.label} by route and month"
      cards={false}
      class="routes pin-first"
    >
      view cell(entry, field) {
        if field.to_int() is some(at) {
          {entry.figures.get(at) else ""}
        } else {
          <span class="route">{entry.route}</span>
        }
      }
    </data_table.Table>
    <data_table.Footer table={@table}/>
  </div>
}
