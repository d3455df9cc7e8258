import ./fixtures { slot }
import ./reading { Reading, Tables }
import ./reading_helpers { Pick, annual_by_route, read_rows, said }

test "every trip gets a slot, even with blank cells" {
  expect read_rows().trips.map(trip => trip.slot) == [
    slot("Local", "7", :weekday, "AM peak"),
    slot("Local", "7", :saturday, "Midday"),
    slot("No service type", "No route", :sunday, "No period"),
    slot("Local", "7", :weekday, "PM peak"),
  ]
}

test "a trip's month is that of its date, even if it starts after midnight" {
  trip = read_rows(operated: "2026-01-31,a,Local,7,25:30,,").trips[4]
  expect trips.month_name(trip.slot.month) == "Jan 2026"
}

test "a trip's name at another time isn't a repeat" {
  expect said(read_rows(operated: "2026-10-09,a,Local,7,08:40,,").mistakes)
    == ["operated 6: Trip a on 2026-10-09 is listed above with other details."]
}

fn read_marks(status: Str, flag: Str) -> Reading {
  Reading.of(Tables {
    operated: "date,trip,route,status,canceled\n2026-10-09,a,7,{status},{flag}",
    counted: "date,trip,ons",
  })
}

test "a trip can't be both operated and canceled" {
  expect said(read_marks("Operated", "yes").mistakes)
    == ["operated 2: The status is “Operated”, but canceled is “yes”."]
}

test "a trip is read just when nothing in its row says otherwise" {
  (status, flag) = (each("", "Operated", "Canceled"), each("", "no", "yes"))
  says_ran = status == "Operated" or flag == "no"
  says_canceled = status == "Canceled" or flag == "yes"
  expected: List<Bool> = if says_ran and says_canceled { [] } else { [not says_canceled] }
  expect read_marks(status, flag).trips.map(trip => trip.is_operated()) == expected
}

test "a canceled row can't change its date's kind of day" {
  expect said(read_rows(operated: "2026-10-09,c,Local,7,,Holiday,Canceled").mistakes)
    == ["operated 6: 2026-10-09 is Sunday/holiday here, but Weekday above."]
}

test "a canceled row's spelling doesn't raise the annual figure" {
  canceled = each("", "2026-10-05,x,NO ROUTE,Canceled")
  reading = Reading.of(Tables {
    operated: """
      date,trip,route,status
      {canceled}
      2026-10-05,a,No route
      2026-10-05,b,
      2026-10-05,c,7
      """,
    counted: "date,trip,ons\n2026-10-05,a,10\n2026-10-05,c,90",
  })

  expect annual_by_route(reading) == 27_500
}

// For each trip that ran, the first one that it can't be told from by any nesting.
fn first_alike(rows: [(Pick, Bool)], heading: Str) -> List<Int?> {
  names: List<Text> = ["", "No {heading}", "NO {heading}", "Other"]
  var operated = "date,trip,status,{heading},line"
  for at, (name, is_canceled) in rows {
    operated.add("\n2026-10-05,{at},{if is_canceled { "Canceled" } else { "" }},{names[name]},7")
  }

  trips = Reading.of(Tables { operated, counted: "date,trip,ons" }).trips
  slots = trips.filter(trip => trip.is_operated()).map(trip => trip.slot)
  slots.map(it => slots.find(it))
}

test "canceled rows have no say in which trips share a group" (rows: List<(Pick, Bool)>) {
  heading = each("service type", "route", "period")
  ran = rows.filter(((_, is_canceled)) => not is_canceled)
  expect first_alike(ran, heading).size == ran.size
  expect first_alike(rows, heading) == first_alike(ran, heading)
}
