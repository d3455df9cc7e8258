// Where extra counts would replace the most borrowing in a year.
import ./census { Census }
import ./expansion { Group, Method, Minimum, is_rounded, keeps_counts }
import ./study { Estimate, Study }
import ./year { Calendar, annual_estimate, estimated_a_year, is_taken_whole }

pub table Ranking | label: Str {
  in_all          | "Most in all"
  per_count       | "Most per count"
}

// A group that borrows, what it borrows in a year, and how many more counts would end that.
pub data Need { group: Group, annual: Int, counts: Int } where counts >= 1

// The borrowed boardings that each count would replace in a year, to the nearest one.
pub fn Need.per_count(self) -> Int {
  claim if @annual >= 0 { is_rounded(result, @annual, @counts) }

  (2 * @annual + @counts) / (2 * @counts)
}

pub fn rank(census: Census, estimate: Estimate, minimum: Minimum, ranking: Ranking) -> List<Need> {
  proved require every group in estimate.groups { keeps_counts(group, census.trips) }

  // Each borrowing group is there once, with the fewest counts that would end its borrowing.
  claim is_permutation(
    result.map(need => need.group),
    estimate.groups.filter(it => it.basis is :borrowed(_)),
  )
  claim every need in result { is_fewest(need, minimum) }
  claim every need in result {
    need.annual == estimated_a_year(need.group, census.trips, estimate.lines)
  }

  // No group is above one that would replace more in a year, in all or for each count.
  claim every at, lower in result {
    every higher in result[..at] {
      match ranking {
        :in_all => higher.annual >= lower.annual
        :per_count => higher.annual * lower.counts >= lower.annual * higher.counts
      }
    }
  }

  groups = estimate.groups
  var needs = List<Need>()
  for at, group in groups {
    invariant needs.map(need => need.group) == groups[..at].filter(it => it.basis is :borrowed(_))

    if group.basis is :borrowed(_) {
      needs.push(need_of(group, annual_estimate(group, census, estimate.lines), minimum))
    }
  }

  proof outranking_is_an_order(needs, ranking)
  needs.sort_with((need, other) => outranks(need, other, ranking))
  needs
}

// Multiplying across compares two ratios exactly.
fn outranks(need: Need, other: Need, ranking: Ranking) -> Bool {
  match ranking {
    :in_all => need.annual > other.annual
    :per_count => i128(need.annual) * other.counts > i128(other.annual) * need.counts
  }
}

proof fn outranking_is_an_order(needs: [Need], ranking: Ranking) {
  claim is_strict_weak_order(needs, (need, other) => outranks(need, other, ranking))
}

// A group stops borrowing once it reaches the minimum, or has no uncounted trips left.
fn need_of(group: Group, annual: Int, minimum: Minimum) -> Need {
  claim result.group == group and result.annual == annual and is_fewest(result, minimum)

  Need { group, annual, counts: min(minimum - group.tally.counted, group.tally.uncounted) }
}

spec fn is_fewest(need: Need, minimum: Minimum) -> Bool {
  is_enough(need.counts, need.group, minimum)
    and not is_enough(need.counts - 1, need.group, minimum)
}

spec fn is_enough(counts: Int, group: Group, minimum: Minimum) -> Bool {
  group.tally.counted + counts >= minimum or counts >= group.tally.uncounted
}

// What meeting the first few needs would take, and what it would replace in a year.
pub data Plan { counts: Int = 0, replaced: Int = 0 }

// The plans for none of the needs, for the first, for the first two, and so on.
pub fn plans(needs: [Need]) -> List<Plan> {
  claim result.size == needs.size + 1
  claim every taken, total in result {
    total.counts == needs[..taken].sum(need => need.counts)
      and total.replaced == needs[..taken].sum(need => need.annual)
  }

  var plan = Plan {}
  var found: List<Plan> = [plan]
  for need in needs {
    plan.counts += need.counts
    plan.replaced += need.annual
    found.push(plan)
  }

  found
}

// The list has all the borrowing that the headline shows, and no more. The last plan replaces just
// what that comes to in a year.
pub proof fn last_plan_replaces_it_all(
  study: Study,
  method: Method,
  calendar: Calendar,
  ranking: Ranking,
) {
  claim if study.estimate(method, calendar) returns estimate
      and rank(study.census, estimate, method.minimum, ranking) returns needs
      and plans(needs) returns found {
    borrowers = estimate.groups.filter(it => it.basis is :borrowed(_))
    replaced = found[needs.size].replaced
    needs.sum(need => need.group.estimated) == estimate.figures.borrowed
      and replaced == borrowers.sum(it => estimated_a_year(it, study.census.trips, estimate.lines))
      and if is_taken_whole(calendar.extent, study.coverage.served) {
        replaced == estimate.figures.borrowed
      }
  }

  if study.estimate(method, calendar) returns estimate
      and rank(study.census, estimate, method.minimum, ranking) returns needs {
    listed = needs.map(need => need.group)
    borrowers = estimate.groups.filter(it => it.basis is :borrowed(_))
    permutation_sum(listed, borrowers, it => it.estimated)
    permutation_sum(
      listed,
      borrowers,
      it => estimated_a_year(it, study.census.trips, estimate.lines),
    )
  }
}
