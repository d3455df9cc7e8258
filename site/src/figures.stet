// What some bottom-level groups add up to.
import ./expansion { Group }

pub data Figures {
  // Boardings, by how they're known.
  counted: Int,
  own: Int,
  borrowed: Int,

  operated_trips: Int,
  counted_trips: Int,
  canceled_trips: Int,
  unestimated_trips: Int,

  groups: Int,
  borrowing_groups: Int,
}

// The headline's figures are held to the trips by the claims on `Study.estimate`.
pub fn Figures.of(groups: [Group]) -> Figures {
  Figures {
    counted: groups.sum(group => Int(group.tally.boardings)),
    own: groups.sum(group => if group.basis is :own { group.estimated } else { 0 }),
    borrowed: groups.sum(group => if group.basis is :borrowed(_) { group.estimated } else { 0 }),
    operated_trips: groups.sum(group => group.tally.operated()),
    counted_trips: groups.sum(group => Int(group.tally.counted)),
    canceled_trips: groups.sum(group => Int(group.tally.canceled)),
    unestimated_trips: groups.sum(unestimated_trips),
    groups: groups.size,
    borrowing_groups: groups.count(group => group.basis is :borrowed(_)),
  }
}

fn unestimated_trips(group: Group) -> Int {
  if group.basis is :unsupported { group.tally.uncounted } else { 0 }
}

pub fn Figures.total(self) -> Int { @counted + @own + @borrowed }
