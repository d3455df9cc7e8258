// Where extra counts would replace the most borrowing.
import ./expansion { Group, Minimum }

pub table Ranking | label: Str {
  in_all          | "Most in all"
  per_count       | "Most per count"
}

// A group that borrows, and how many more counts would end that.
pub data Need { group: Group, counts: Int } where counts >= 1

// The borrowed boardings that each count would replace, to the nearest one.
pub fn Need.per_count(self) -> Int { (2 * @group.estimated + @counts) / (2 * @counts) }

pub fn rank(groups: [Group], minimum: Minimum, ranking: Ranking) -> List<Need> {
  claim is_permutation(result, groups.filter_map(group => need_of(group, minimum)))
  claim every at in 1..result.size { worth(result[at - 1], ranking) >= worth(result[at], ranking) }

  groups.filter_map(group => need_of(group, minimum)).sorted_by(need => -worth(need, ranking))
}

// In thousandths of a boarding, which is finer than the page shows.
fn worth(need: Need, ranking: Ranking) -> Int {
  match ranking {
    :in_all => need.group.estimated * 1000
    :per_count => need.group.estimated * 1000 / need.counts
  }
}

// A group stops borrowing once it reaches the minimum, or has no uncounted trips left.
fn need_of(group: Group, minimum: Minimum) -> Need? {
  claim (result is not none) == (group.basis is :borrowed(_))
  claim if result is some(need) { need.group == group }
  claim if result is some(need) {
    is_enough(need.counts, group, minimum) and not is_enough(need.counts - 1, group, minimum)
  }

  if group.basis is not :borrowed(_) { return none }
  Need { group, counts: min(minimum - group.tally.counted, group.tally.uncounted) }
}

spec fn is_enough(counts: Int, group: Group, minimum: Minimum) -> Bool {
  group.tally.counted + counts >= minimum or counts >= group.tally.uncounted
}

// What meeting the first few needs would take, and what it would replace.
pub data Plan { counts: Int = 0, replaced: Int = 0 }

// The plans for none of the needs, for the first, for the first two, and so on.
pub fn plans(needs: [Need]) -> List<Plan> {
  var plan = Plan {}
  var found: List<Plan> = [plan]
  for need in needs {
    plan.counts += need.counts
    plan.replaced += need.group.estimated
    found.push(plan)
  }

  found
}
