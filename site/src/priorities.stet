// Where extra counts would replace the most borrowing.
import ./expansion { Group, Minimum, is_rounded }

pub table Ranking | label: Str {
  in_all          | "Most in all"
  per_count       | "Most per count"
}

// A group that borrows, and how many more counts would end that.
pub data Need { group: Group, counts: Int } where counts >= 1

// The borrowed boardings that each count would replace, to the nearest one.
pub fn Need.per_count(self) -> Int {
  claim if @group.estimated >= 0 { is_rounded(result, @group.estimated, @counts) }

  (2 * @group.estimated + @counts) / (2 * @counts)
}

pub fn rank(groups: [Group], minimum: Minimum, ranking: Ranking) -> List<Need> {
  // Each borrowing group is there once, with the fewest counts that would end its borrowing.
  claim is_permutation(
    result.map(need => need.group),
    groups.filter(it => it.basis is :borrowed(_)),
  )
  claim every need in result { is_fewest(need, minimum) }

  // No group is above one that would replace more, in all or for each count.
  claim every at, lower in result {
    every higher in result[..at] {
      match ranking {
        :in_all => higher.group.estimated >= lower.group.estimated
        :per_count => higher.group.estimated * lower.counts >= lower.group.estimated * higher.counts
      }
    }
  }

  var needs = List<Need>()
  for at, group in groups {
    invariant needs.map(need => need.group) == groups[..at].filter(it => it.basis is :borrowed(_))

    if group.basis is :borrowed(_) { needs.push(need_of(group, minimum)) }
  }

  proof outranking_is_an_order(needs, ranking)
  needs.sort_with((need, other) => outranks(need, other, ranking))
  needs
}

// Multiplying across compares two ratios exactly.
fn outranks(need: Need, other: Need, ranking: Ranking) -> Bool {
  match ranking {
    :in_all => need.group.estimated > other.group.estimated
    :per_count =>
      i128(need.group.estimated) * other.counts > i128(other.group.estimated) * need.counts
  }
}

proof fn outranking_is_an_order(needs: [Need], ranking: Ranking) {
  claim is_strict_weak_order(needs, (need, other) => outranks(need, other, ranking))
}

// A group stops borrowing once it reaches the minimum, or has no uncounted trips left.
fn need_of(group: Group, minimum: Minimum) -> Need {
  claim result.group == group and is_fewest(result, minimum)

  Need { group, counts: min(minimum - group.tally.counted, group.tally.uncounted) }
}

spec fn is_fewest(need: Need, minimum: Minimum) -> Bool {
  is_enough(need.counts, need.group, minimum)
    and not is_enough(need.counts - 1, need.group, minimum)
}

spec fn is_enough(counts: Int, group: Group, minimum: Minimum) -> Bool {
  group.tally.counted + counts >= minimum or counts >= group.tally.uncounted
}

// What meeting the first few needs would take, and what it would replace.
pub data Plan { counts: Int = 0, replaced: Int = 0 }

// The plans for none of the needs, for the first, for the first two, and so on.
pub fn plans(needs: [Need]) -> List<Plan> {
  claim result.size == needs.size + 1
  claim every taken, total in result {
    total.counts == needs[..taken].sum(need => need.counts)
      and total.replaced == needs[..taken].sum(need => need.group.estimated)
  }

  var plan = Plan {}
  var found: List<Plan> = [plan]
  for need in needs {
    plan.counts += need.counts
    plan.replaced += need.group.estimated
    found.push(plan)
  }

  found
}

// The last plan replaces all the borrowing that the headline shows, and no more.
pub proof fn last_plan_replaces_it_all(groups: [Group], minimum: Minimum, ranking: Ranking) {
  spec borrowers = groups.filter(it => it.basis is :borrowed(_))
  claim if rank(groups, minimum, ranking) returns needs and plans(needs) returns found {
    found[needs.size].replaced == borrowers.sum(it => it.estimated)
  }

  if rank(groups, minimum, ranking) returns needs {
    permutation_sum(needs.map(need => need.group), borrowers, it => it.estimated)
  }
}
