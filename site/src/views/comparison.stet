// Every nesting's annual figure, as a table.
import fields
import extra/data_table { column }
import ../choices
import ../nesting
import ../study { Alternative }
import ../wording { percent, share, signed, signed_percent }
import ../workspace

// These are what the columns sort by. `position` finds the alternative itself.
data Entry { position: Int, name: Text, annual: Int, groups: Int, borrowed: F64 }
Entry is fields.Fields

fn entry_for(option: Alternative, position: Int) -> Entry {
  Entry {
    position,
    name: nesting.describe(option.levels),
    annual: option.annual,
    groups: option.figures.groups,
    borrowed: share(option.figures.borrowed, option.figures.total()),
  }
}

pub view Comparison() {
  live options = workspace.alternatives
  live entries = List.filled_by(@options.size, at => entry_for(@options[at], at))
  live columns = [
    column("name", "Nesting", cell_class: "wrap"),
    column("annual", "Annual boardings"),
    column("shift", "Shift from baseline", numeric: true, has_data: false),
    column("groups", "Groups"),
    column("borrowed", "Borrowed"),
  ]
  live table = data_table.table(@entries, entry => entry.name, @columns)

  <div id="comparison" class="stack">
    <data_table.Table table={@table} label="Nestings">
      view cell(entry, field) {
        if @options.get(entry.position) is some(option) { <Cell option={option} field={field}/> }
      }
    </data_table.Table>
    <data_table.Footer table={@table}/>
  </div>
}

view Cell(option: Alternative, field: Str) {
  baseline = workspace.baseline_annual

  match field {
    "name" => {
      <span class="row">
        <button class="link" style.white-space="normal" on.click={choices.nest_by(option.levels)}>
          {nesting.describe(option.levels)}
        </button>
        if option.levels == choices.levels { <span class="badge warning">"Yours"</span> }
        if option.levels == choices.baseline { <span class="badge">"Baseline"</span> }
      </span>
    }
    "annual" => "{option.annual.with_commas()}"
    "shift" => "{signed(option.annual - baseline)} ({signed_percent(option.annual, baseline)})"
    "groups" => "{option.figures.groups.with_commas()}"
    else => "{percent(option.figures.borrowed, option.figures.total())}"
  }
}
