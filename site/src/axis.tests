fn labels(values: [Int]) -> Text {
  axis = Axis.covering(values, 5)
  axis.ticks().map(tick => axis.label(tick)).join(" ")
}

expect labels([2_193_770, 3_351_025]) == "2.0M 2.5M 3.0M 3.5M"
expect labels([2_193_770, 2_220_000]) == "2.19M 2.20M 2.21M 2.22M"
expect labels([2_193_770, 2_210_000]) == "2,190k 2,195k 2,200k 2,205k 2,210k"
expect labels([153_060, 183_912]) == "150k 160k 170k 180k 190k"
expect labels([7, 7]) == "7 8" and labels([]) == "0 1"

test "every value is on its axis" (values: List<u32>) {
  axis = Axis.covering(values.map(value => Int(value)), 5)
  expect values.all(value => 0.0 <= axis.place(value) <= 100.0)
}
