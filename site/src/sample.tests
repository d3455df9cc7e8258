import ./expansion { Method }
import ./nesting
import ./reading { Reading }
import ./study { Study }

test "the sample reads cleanly, and grouping brings it much nearer the truth" {
  sample = Sample()
  reading = Reading.of(sample.tables)
  expect reading.mistakes.is_empty() and reading.notes.is_empty()

  (study, truth) = (Study(reading.trips), sample.true_annual(Calendar {}))
  ungrouped = study.estimate(Method { levels: [], minimum: 5 }, Calendar {}).annual()
  grouped = study.estimate(Method { levels: nesting.standard, minimum: 5 }, Calendar {}).annual()
  expect ungrouped > truth * 130 / 100
  expect (grouped - truth).abs() < truth * 10 / 100
}
