import ./columns { Columns }
import ./reading { Reading, Tables }
import ./reading_helpers { read_rows, said, schedule }

fn routes(text: Str) -> List<(Int, Text)> {
  sheet = Sheet.read(text)
  columns = Columns.choose(sheet.header, [], [:route])
  sheet.rows.map(row => (row.line, columns.cell(row, :route)))
}

test "a table may come from a spreadsheet, a CSV file or a French one" {
  expect routes("Trip ID\tRoute\n1\t 7 Harbour \n") == [(2, "7 Harbour")]
  expect routes("\u{feff}route,trip\r\n\"King, West\",1\r\n") == [(2, "King, West")]
  expect routes("Voyage;Ligne\n1;Côte") == [(2, "Côte")]
}

test "blank rows are skipped, and the rest keep their line numbers" {
  expect routes("\ntrip,route\n\n,\n1,7\n2") == [(5, "7"), (6, "")]
}

test "text that can't be split safely is refused" {
  expect Sheet.read(" \n") fails Remark { line: 1, .. }
  expect Sheet.read("trip,boardings\n1,20\n2,1,200") fails Remark { line: 3, .. }
  expect Sheet.read("trip,route\n1,\"King") fails Remark { line: 2, .. }
}

test "two stray quotes don't swallow the trips between them" {
  reading = Reading.of(Tables {
    operated: """
      date,trip,route,remark
      2026-10-09,a,7,"late
      2026-10-09,b,7,
      2026-10-09,c,7,snow 6"
      """,
    counted: "date,trip,ons",
  })

  expect said(reading.mistakes)
    == ["operated 2: A quote in this row isn't closed until a later row."]
}

test "a no-break space doesn't split a route, or part a trip from its count" {
  reading =
    read_rows(operated: "2026-10-09,c,Local,7\u{a0},07:10", counted: "2026-10-09,c\u{a0},31")
  expect reading.trips[4].slot == reading.trips[0].slot
  expect reading.trips[4].outcome == :counted(31)
}

// Puts some of what can't be seen around each cell, and between its words.
fn with_padding(text: Str, picks: [u8]) -> Text {
  unseen: List<Text> = ["", " ", "  ", "\u{a0}", "\u{202f}", "\u{200b}", "\u{200e}", "\u{feff}"]
  var padded = ""
  for at, byte in text.bytes {
    padding = if byte is ',' | ' ' | '\n' { unseen[picks[at % picks.size] % 8] } else { "" }
    padded.add("{padding}{Char(byte)}{padding}")
  }

  padded
}

test "tables that look the same are read the same" (first: u8, rest: List<u8>) {
  (counted, picks) = ("date,trip,ons\n2026-10-09,a,31\n2026-10-10,a,\n,,\n", [first] + rest)
  plain = Reading.of(Tables { operated: schedule, counted })
  padded = Tables { operated: with_padding(schedule, picks), counted: with_padding(counted, picks) }
  expect plain.trips.size == 4 and Reading.of(padded) == plain
}
