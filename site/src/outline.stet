// Puts the bottom-level groups under their ancestors, in reading order.
import json
import text_search
import extra/text_order
import ./census { Census }
import ./expansion { Group, Method, expand }
import ./figures { Figures }
import ./nesting
import ./scopes { Level, Scope, ancestor_is_at_its_depth }
import ./spelling { simplify }
import ./trips { Slot }

// One line of the outline. Only those at the bottom level have a `group`.
pub data Node {
  key id: Text,
  parent_id: Text?,
  scope: Scope,
  depth: Size,
  figures: Figures,
  group: Group?,
}

// A scope keeps its id under any nesting, so what's open or selected outlasts a regrouping.
pub fn id_of(scope: Scope) -> Text {
  (day, month) = (scope.day.map(day => Int(day)), scope.month.map(month => "{month}"))
  json.encode((scope.service, scope.route, day, scope.period, month))
}

pub fn nodes_of(groups: [Group], levels: [Level]) -> List<Node> {
  branch(Scope {}, none, 0, groups, levels)
}

fn branch(
  scope: Scope,
  parent_id: Text?,
  depth: Size,
  groups: [Group],
  levels: [Level],
) -> List<Node> {
  node = Node {
    id: id_of(scope),
    parent_id,
    scope,
    depth,
    figures: Figures.of(groups),
    group: none,
  }

  level = levels.get(depth) else return [Node { ..node, group: groups.first() }]

  children = groups.group_by(group => group.scope.widened_to(levels[..depth + 1]))
  var nodes: List<Node> = [node]
  for child in in_order(children.keys(), level) {
    nodes.append(branch(child, node.id, depth + 1, children[child], levels))
  }

  nodes
}

pub fn in_order(scopes: [Scope], level: Level) -> List<Scope> {
  claim is_permutation(result, scopes)
  claim every slot: Slot {
    result.count(it => it.holds(slot)) == scopes.count(it => it.holds(slot))
  }

  scopes.sorted_by(scope => place(scope, level))
}

// Days, periods and months go in the order that they happen, and route 9 comes before route 12.
// Routes 07 and 7 mustn't tie, or the order of the pasted rows could move a boarding between them.
fn place(scope: Scope, level: Level) -> (Int, Text, Text) {
  name = nesting.short_name_of(scope, [level])
  rank = match level {
    :day => scope.day.map(day => Int(day)) else 0
    :period => time_of_day(simplify(name))
    :month => scope.month.map(it => 12 * it.year + it.month) else 0
    :service | :route => 0
  }

  (rank, text_order.sort_key(name), text_search.fold(name))
}

table time_of_day(period: Str) -> Int {
  "early" or "earlyam" or "earlymorning" => 0
  "am" or "ampeak" or "morning"          => 1
  "midday" or "base" or "offpeak"        => 2
  "pm" or "pmpeak" or "afternoon"        => 3
  "evening" or "earlyevening"            => 4
  else                                   => 5
}

// Says where a group's estimate comes from, and names its lender in full.
pub fn describe_basis(group: Group, levels: [Level]) -> Text {
  claim names_lender(result, group, levels)

  match group.basis {
    :complete if group.tally.counted == 0 => "All canceled"
    :complete => "All counted"
    :own => "Own average"
    :borrowed(lender) => "Borrows from {nesting.name_of(lender, levels)}"
    :unsupported => "Not estimated"
  }
}

// Only a borrower is said to borrow. Its lender is named by what the borrower's own trips have at
// each level, down to the lender's and no further.
pub spec fn names_lender(text: Str, group: Group, levels: [Level]) -> Bool {
  :borrowed(lender) = group.basis else return not text.starts_with("Borrows")
  every slot: Slot {
    every depth in 0..levels.size {
      if nesting.is_on_the_way(lender, slot, levels, depth) {
        text == "Borrows from " + nesting.path_to(slot, levels[..depth])
      }
    }
  }
}

// That covers each lender that `expand` finds, so the name is that of the nearest with enough
// counts.
pub proof fn every_lender_is_named(census: Census, method: Method, group: Group, slot: Slot) {
  require method.levels.all_distinct(level => level) and group.scope.holds(slot)

  spec levels = method.levels
  claim if expand(census, method) returns groups
      and groups.has(group)
      and group.basis is :borrowed(lender)
      and describe_basis(group, levels) returns text {
    any depth in 0..levels.size {
      lender == Scope.of(slot).widened_to(levels[..depth])
        and text == "Borrows from " + nesting.path_to(slot, levels[..depth])
    }
  }

  if expand(census, method) returns groups
      and groups.has(group)
      and group.basis is :borrowed(lender) {
    prove every depth in 0..levels.size {
      ancestor = group.scope.widened_to(levels[..depth])
      ancestor == Scope.of(slot).widened_to(levels[..depth])
        and nesting.is_on_the_way(ancestor, slot, levels, depth)
    } by {
      ancestor_is_at_its_depth(group.scope, levels, depth)
    }
  }
}
