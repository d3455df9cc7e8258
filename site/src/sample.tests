import ./calendar { Calendar, Extent }
import ./expansion { Method }
import ./nesting
import ./reading { Reading }
import ./study { Study }

test "the sample reads cleanly, and grouping brings it much nearer the truth" {
  sample = Sample()
  reading = Reading.of(sample.tables)
  expect reading.mistakes.is_empty() and reading.notes.is_empty()

  study = Study(reading.trips)
  for extent in Extent.all {
    ungrouped = study.estimate(Method { levels: [], minimum: 5 }, Calendar { extent })
    grouped = study.estimate(Method { levels: nesting.standard, minimum: 5 }, Calendar { extent })
    truth = sample.true_annual(grouped.lines)
    expect truth == if extent == :whole_year { sample.carried.values().sum() } else { 2_193_770 }
    expect ungrouped.annual() > truth * 130 / 100
    expect (grouped.annual() - truth).abs() < truth * 10 / 100
  }
}

test "the sample's lines and its true figure follow the season" {
  sample = Sample()
  method = Method { levels: nesting.standard, minimum: 5 }
  estimate = Study(Reading.of(sample.tables).trips).estimate(method, Calendar { season: 82 })
  expect estimate.lines.map(line => line.annual) == [1_548_333, 219_767, 197_703]

  // It carried 134,639 on 19 weekdays, 16,450 on 4 Saturdays and 16,536 on the other 5 days.
  expect sample.true_annual(estimate.lines) == 1_798_891
}
