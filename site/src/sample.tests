import ./expansion { Method }
import ./nesting
import ./reading { Reading }
import ./study { Study }
import ./year { Calendar, Extent }

test "the sample reads cleanly, and grouping brings it much nearer the truth" {
  sample = Sample()
  reading = Reading.of(sample.tables)
  expect reading.mistakes.is_empty() and reading.notes.is_empty()

  study = Study(reading.trips)
  for extent in Extent.all {
    ungrouped = study.estimate(Method { levels: [], minimum: 5 }, Calendar { extent })
    grouped = study.estimate(Method { levels: nesting.standard, minimum: 5 }, Calendar { extent })
    truth = sample.true_annual(grouped.lines)
    expect truth == if extent == :whole_year { sample.carried.values().sum() } else { 2_193_770 }
    expect ungrouped.annual() > truth * 130 / 100
    expect (grouped.annual() - truth).abs() < truth * 10 / 100
  }
}
