import ./census { Census }
import ./expansion { Method, expand }
import ./fixtures { town }
import ./nesting

test "boardings are split by how they're known" {
  figures = Figures.of(expand(Census(town()), Method { levels: nesting.standard, minimum: 3 }))
  expect (figures.counted, figures.own, figures.borrowed, figures.total()) == (238, 100, 442, 780)
  expect (figures.operated_trips, figures.counted_trips, figures.canceled_trips) == (22, 7, 3)
  expect (figures.groups, figures.borrowing_groups, figures.unestimated_trips) == (5, 4, 0)
}

test "trips that have no lender are reported" {
  figures = Figures.of(expand(Census(town()), Method { levels: nesting.standard, minimum: 8 }))
  expect (figures.total(), figures.unestimated_trips) == (238, 15)
}
