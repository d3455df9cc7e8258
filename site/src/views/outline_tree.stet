// The outline, as a tree with a column for each figure.
import browser
import extra/tree_view
import extra/viewers/trees
import ../choices
import ../exports
import ../nesting
import ../outline { Node, describe_basis, id_of }
import ../scopes { Scope }
import ../selection
import ../workspace
import ./download_button { DownloadButton }
import ./mix { Mix }

var open_ids: List<Text> = [id_of(Scope {})]

pub view OutlineButtons() {
  <button class="ghost small" on.click={@open_ids = workspace.nodes.keys()}>"Expand all"</button>
  <button class="ghost small" on.click={@open_ids = [id_of(Scope {})]}>"Collapse"</button>
  <DownloadButton label="Download CSV" on.download={download()}/>
}

fn download() {
  groups = workspace.nodes.values().filter_map(node => node.group)
  Files.download(File([exports.groups_csv(groups, choices.levels)], "ridership-by-group.csv"))
}

pub view OutlineTree() {
  live content =
    trees.from_records(workspace.nodes.values(), node => item_of(node), node => node.parent_id)
  live tree = tree_view.tree(
    @content,
    selected: selection.id_to_reveal,
    open: @open_ids,
    selects_branches: true,
    on.open: @open_ids = value,
    on.select: select(value),
  )

  task open_down_to_selection {
    restart on selection.node.id, choices.levels

    for depth in 0..selection.node.depth {
      ancestor = id_of(selection.node.scope.widened_to(choices.levels[..depth]))
      if not @open_ids.has(ancestor) { @open_ids.push(ancestor) }
    }
  }

  <div class="outline">
    <div class="line headings eyebrow" aria-hidden="true">
      <span class="name">"Group"</span>
      <span class="trips">"Trips counted"</span>
      <span class="total">"Boardings"</span>
      <span class="bar"></span>
      <span class="basis">"Estimate"</span>
    </div>
    <tree_view.Rows tree={@tree} label="Outline" class="rows">
      view row(it) {
        <tree_view.TreeRow
          tree={@tree}
          row={tree_view.Row { ..it, is_selected: it.id == selection.node.id }}
          class="tree-line"
        >
          if workspace.nodes.get(it.id) is some(node) { <Line node={node} name={it.label}/> }
        </tree_view.TreeRow>
      }
    </tree_view.Rows>
  </div>
}

fn item_of(node: Node) -> trees.Item {
  trees.Item { id: node.id, label: nesting.short_name_of(node.scope, choices.levels) }
}

fn select(id: Str) {
  if workspace.nodes.get(id) is some(node) { selection.pick(node.scope) }
}

view Line(node: Node, name: Str) {
  figures = node.figures
  is_lender = selection.node.group?.basis == some(:borrowed(node.scope))

  <span class="line" class.branch={node.group is none}>
    <span class="name">
      <span class="words" title={name}>{name}</span>
      if is_lender { <span class="lender">"lender"</span> }
    </span>
    <span class="trips">
      {figures.counted_trips.with_commas()}
      <span class="muted">" of {figures.operated_trips.with_commas()}"</span>
    </span>
    <span class="total">{figures.total().with_commas()}</span>
    <Mix figures={figures} class="bar"/>
    if node.group is some(group) {
      <span
        class="basis"
        class.borrows={group.basis is :borrowed(_)}
        class.missing={group.basis is :unsupported}
      >
        {describe_basis(group, choices.levels)}
      </span>
    } else {
      <span class="basis">
        "Borrowing in {figures.borrowing_groups.with_commas()} of {figures.groups.with_noun("group", "groups")}"
      </span>
    }
  </span>
}
