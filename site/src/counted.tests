import ./reading { Reading, Tables }
import ./reading_helpers { counts_by_route, read_rows, said }

test "a count goes to its trip on its date, and zero is a count" {
  reading = read_rows(counted: "2026-10-12,a,0\n20261009,a,31")
  expect reading.trips.map(trip => trip.outcome)
    == [:counted(31), :uncounted, :counted(0), :canceled]
  expect reading.notes.is_empty()
}

test "a trip's name has to match exactly" {
  reading = Reading.of(Tables {
    operated: "date,trip,route\n2026-10-05,A1,7\n2026-10-05,007,8",
    counted: "date,trip,boardings\n2026-10-05,a1,50\n2026-10-05,7,60",
  })

  expect reading.trips.map(trip => trip.outcome) == [:uncounted, :uncounted]
  expect reading.notes.size == 2
}

test "a blank count isn't compared with its trip's other rows, nor a count's route and status" {
  reading = Reading.of(Tables {
    operated: "date,trip,route\n2026-10-05,1,7",
    counted: "date,trip,boardings,route,status\n2026-10-05,1,,7,\n2026-10-05,1,10,8,Canceled",
  })

  expect counts_by_route(reading) == [("7", 10)]
  expect said(reading.notes) == [
    "counted 1: Nothing is read from “route”, “status”.",
    "counted 2: Trip 1 on 2026-10-05 has a blank count, which isn't taken as zero.",
  ]
}
