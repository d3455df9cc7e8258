// The line of the outline that the analyst is looking at.
import ./choices
import ./outline { Node, id_of }
import ./scopes { Scope }
import ./workspace

var picked: Scope? = none

pub live node: Node = find(@picked) else first_borrower() else workspace.nodes.value_at(0)

pub fn pick(scope: Scope) { @picked = scope }

// If a level has been removed since the pick, this is the wider group that took it in.
fn find(scope: Scope?) -> Node? {
  workspace.nodes.get(id_of((try scope).widened_to(choices.levels)))
}

fn first_borrower() -> Node? {
  workspace.nodes.values().first_where(line => line.group?.basis is some(:borrowed(_)))
}
