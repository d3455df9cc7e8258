// The groups where extra counts would replace the most borrowing in a year.
import browser
import fields
import extra/data_table { column }
import ../choices
import ../exports
import ../navigation
import ../nesting { name_of }
import ../outline { describe_basis }
import ../priorities { Need, Ranking }
import ../workspace
import ./download_button { DownloadButton }
import ./payoff { Payoff }

var ranking = Ranking.in_all
var wanted = 10

live needs = priorities.rank(workspace.current, workspace.method, choices.calendar, @ranking)

live taken = min(@wanted, @needs.size)

data Entry {
  rank: Int,
  group: Text,
  basis: Text,
  borrowed: Int,
  annual: Int,
  counts: Int,
  per_count: Int,
}

Entry is fields.Fields

live entries = List.filled_by(@needs.size, at => entry_for(@needs[at], at + 1))

fn entry_for(need: Need, rank: Int) -> Entry {
  Entry {
    rank,
    group: name_of(need.group.scope, choices.levels),
    basis: describe_basis(need.group, choices.levels),
    borrowed: need.group.estimated,
    annual: need.annual,
    counts: need.counts,
    per_count: need.per_count(),
  }
}

pub view RankingButtons() {
  <div class="segmented" role="group" aria-label="Rank by borrowing replaced in a year">
    for choice in Ranking.all {
      <button aria-pressed={choice == @ranking} on.click={@ranking = choice}>{choice.label}</button>
    }
  </div>
  <DownloadButton label="Download CSV" on.download={download()}/>
}

fn download() {
  Files.download(File([exports.needs_csv(@needs, choices.levels)], "where-to-count.csv"))
}

pub view RankedList() {
  if not @needs.is_empty() {
    <div class="with-aside">
      <NeedsTable/>
      <Payoff plans={priorities.plans(@needs)} taken={@taken} on.choose={@wanted = value}/>
    </div>
  } else if workspace.estimate.figures.unestimated_trips > 0 {
    <p class="empty">
      "No group can borrow yet, since even the whole system has too few counts. Count any trips."
    </p>
  } else {
    <p class="empty">"No group borrows under this nesting, so there's no borrowing to replace."</p>
  }
}

view NeedsTable() {
  // The order is the ranking's, so the headings don't sort.
  live columns = [
    column("group", "Group", sortable: false, cell_class: "wrap"),
    column("borrowed", "Boardings borrowed", sortable: false),
    column("annual", "Borrowed a year", sortable: false),
    column("counts", "Extra counts needed", sortable: false),
    column("per_count", "Replaced per count", sortable: false),
  ]
  live table = data_table.table(@entries, entry => "{entry.rank}", @columns)

  <div id="needs" class="stack">
    <p class="muted">
      "The order and “Replaced per count” are for a year. “Boardings borrowed” is for the days in the data."
    </p>
    <data_table.Table table={@table} label="Where to count">
      view cell(entry, field) {
        match field {
          "group" => <GroupCell entry={entry}/>
          "borrowed" => "{entry.borrowed.with_commas()}"
          "annual" => "{entry.annual.with_commas()}"
          "counts" => "{entry.counts.with_commas()}"
          else => "{entry.per_count.with_commas()}"
        }
      }
    </data_table.Table>
    <data_table.Footer table={@table}/>
  </div>
}

view GroupCell(entry: Entry) {
  fn show() {
    if @needs.get(entry.rank - 1) is some(need) { navigation.show_in_outline(need.group.scope) }
  }

  <div class="need">
    <span class="rank" class.taken={entry.rank <= @taken}>"{entry.rank}"</span>
    <button class="plain" on.click={show()}>{entry.group}</button>
    <small class="muted">{entry.basis}</small>
  </div>
}
