// Where extra counts would replace the most borrowing in a year.
import ./calendar { Calendar }
import ./coverage { is_taken_whole }
import ./expansion { Group, Method, Minimum }
import ./group_year { annual_estimate, estimated_a_year }
import ./rounding { divide_rounded, is_rounded }
import ./study { Study }

pub table Ranking | label: Str {
  in_all          | "Most in all"
  per_count       | "Most per count"
}

// A group that borrows, what it borrows in a year, and how many more counts would end that.
pub data Need { group: Group, annual: Int, counts: Int } where counts >= 1

// The borrowed boardings that each count would replace in a year, to the nearest one.
pub fn Need.per_count(self) -> Int {
  claim if @annual >= 0 { is_rounded(result, @annual, @counts) }

  divide_rounded(@annual, @counts)
}

pub fn rank(study: Study, method: Method, calendar: Calendar, ranking: Ranking) -> List<Need> {
  // Each borrowing group is there once, with what it borrows in a year and the fewest counts that
  // would end that.
  claim if study.estimate(method, calendar) returns estimate {
    borrowers = estimate.groups.filter(it => it.basis is :borrowed(_))
    is_permutation(result.map(need => need.group), borrowers) and every need in result {
      need.annual == estimated_a_year(need.group, study.census.trips, estimate.lines)
    }
  }

  claim every need in result { is_fewest(need, method.minimum) }

  // No group is above one that would replace more in a year, in all or for each count.
  claim every at, lower in result {
    every higher in result[..at] {
      match ranking {
        :in_all => higher.annual >= lower.annual
        :per_count => higher.annual * lower.counts >= lower.annual * higher.counts
      }
    }
  }

  estimate = study.estimate(method, calendar)
  groups = estimate.groups
  var needs = List<Need>()
  for at, group in groups {
    invariant needs.map(need => need.group) == groups[..at].filter(it => it.basis is :borrowed(_))

    if group.basis is :borrowed(_) {
      annual = annual_estimate(group, study.census, estimate.lines)
      needs.push(need_of(group, annual, method.minimum))
    }
  }

  proof outranking_is_an_order(needs, ranking)
  needs.sort_with((need, other) => outranks(need, other, ranking))
  needs
}

// Multiplying across compares two ratios exactly.
fn outranks(need: Need, other: Need, ranking: Ranking) -> Bool {
  match ranking {
    :in_all => need.annual > other.annual
    :per_count => i128(need.annual) * other.counts > i128(other.annual) * need.counts
  }
}

proof fn outranking_is_an_order(needs: [Need], ranking: Ranking) {
  claim is_strict_weak_order(needs, (need, other) => outranks(need, other, ranking))
}

// A group stops borrowing once it reaches the minimum, or has no uncounted trips left.
fn need_of(group: Group, annual: Int, minimum: Minimum) -> Need {
  claim result.group == group and result.annual == annual and is_fewest(result, minimum)

  Need { group, annual, counts: min(minimum - group.tally.counted, group.tally.uncounted) }
}

spec fn is_fewest(need: Need, minimum: Minimum) -> Bool {
  is_enough(need.counts, need.group, minimum)
    and not is_enough(need.counts - 1, need.group, minimum)
}

spec fn is_enough(counts: Int, group: Group, minimum: Minimum) -> Bool {
  group.tally.counted + counts >= minimum or counts >= group.tally.uncounted
}

// What meeting the first few needs would take, and what it would replace in a year.
pub data Plan { counts: Int = 0, replaced: Int = 0 }

// The plans for none of the needs, for the first, for the first two, and so on.
pub fn plans(needs: [Need]) -> List<Plan> {
  claim result.size == needs.size + 1
  claim every taken, total in result {
    total.counts == needs[..taken].sum(need => need.counts)
      and total.replaced == needs[..taken].sum(need => need.annual)
  }

  var plan = Plan {}
  var found: List<Plan> = [plan]
  for need in needs {
    plan.counts += need.counts
    plan.replaced += need.annual
    found.push(plan)
  }

  found
}

// Where nothing is scaled, what a group borrows in a year is just its estimate.
pub proof fn whole_year_ranks_by_estimates(
  study: Study,
  method: Method,
  calendar: Calendar,
  ranking: Ranking,
) {
  require is_taken_whole(calendar.extent, study.coverage.served)
  claim if study.estimate(method, calendar) returns _
      and rank(study, method, calendar, ranking) returns needs {
    every need in needs { need.annual == need.group.estimated }
  }

  if study.estimate(method, calendar) returns estimate
      and rank(study, method, calendar, ranking) returns needs {
    prove every need in needs { need.annual == need.group.estimated } by {
      prove estimate.groups.has(need.group)
      group_year.whole_year_keeps_estimate(
        need.group, estimate.lines, study.census.trips, study.coverage.dates,
      )
    }
  }
}

// The list has all the borrowing that the headline shows, and no more. The last plan replaces just
// what that comes to in a year.
pub proof fn last_plan_replaces_it_all(
  study: Study,
  method: Method,
  calendar: Calendar,
  ranking: Ranking,
) {
  spec trips = study.census.trips
  claim if study.estimate(method, calendar) returns estimate
      and rank(study, method, calendar, ranking) returns needs
      and plans(needs) returns found {
    borrowers = estimate.groups.filter(it => it.basis is :borrowed(_))
    needs.sum(need => need.group.estimated) == estimate.figures.borrowed
      and found[needs.size].replaced
        == borrowers.sum(it => estimated_a_year(it, trips, estimate.lines))
  }

  if study.estimate(method, calendar) returns estimate
      and rank(study, method, calendar, ranking) returns needs {
    borrowers = estimate.groups.filter(it => it.basis is :borrowed(_))
    needs_add_up(needs, borrowers, it => estimated_a_year(it, trips, estimate.lines))
  }
}

proof fn needs_add_up(needs: [Need], borrowers: [Group], annual: fn(Group) -> Int) {
  require is_permutation(needs.map(need => need.group), borrowers)
  require every need in needs { need.annual == annual(need.group) }
  claim needs.sum(need => need.group.estimated) == borrowers.sum(it => it.estimated)
  claim needs.sum(need => need.annual) == borrowers.sum(annual)

  permutation_sum(needs.map(need => need.group), borrowers, it => it.estimated)
  permutation_sum(needs.map(need => need.group), borrowers, annual)
}
