// The line of the outline that the analyst is looking at.
import ./choices
import ./outline { Node, id_of }
import ./scopes { Level, Scope }
import ./workspace

var picked: Scope? = none
var picked_under: List<Level>? = none

pub live node: Node = find(@picked) else first_borrower() else workspace.nodes.value_at(0)

// The page scrolls to a line that the analyst has just picked. It mustn't follow one that was
// chosen for them or moved by a regrouping, which would take the annual figure out of sight.
pub live id_to_reveal: Text? = if @picked_under == choices.levels { @node.id } else { none }

task stop_revealing {
  restart on choices.levels, workspace.own_tables

  @picked_under = none
}

pub fn pick(scope: Scope) {
  @picked = scope
  @picked_under = choices.levels
}

// If a level has been removed since the pick, this is the wider group that took it in.
fn find(scope: Scope?) -> Node? {
  workspace.nodes.get(id_of((try scope).widened_to(choices.levels)))
}

fn first_borrower() -> Node? {
  workspace.nodes.values().first_where(line => line.group?.basis is some(:borrowed(_)))
}
