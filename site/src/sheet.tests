import ./columns { Columns }

fn routes(text: Str) -> List<(Int, Text)> {
  sheet = Sheet.read(text)
  columns = Columns.choose(sheet.header, [], [:route])
  sheet.rows.map(row => (row.line, columns.cell(row, :route)))
}

test "a table may come from a spreadsheet, a CSV file or a French one" {
  expect routes("Trip ID\tRoute\n1\t 7 Harbour \n") == [(2, "7 Harbour")]
  expect routes("\u{feff}route,trip\r\n\"King, West\",1\r\n") == [(2, "King, West")]
  expect routes("Voyage;Ligne\n1;Côte") == [(2, "Côte")]
}

test "blank rows are skipped, and the rest keep their line numbers" {
  expect routes("\ntrip,route\n\n,\n1,7\n2") == [(5, "7"), (6, "")]
}

test "text that can't be split safely is refused" {
  expect Sheet.read(" \n") fails Remark { line: 1, .. }
  expect Sheet.read("trip,boardings\n1,20\n2,1,200") fails Remark { line: 3, .. }
  expect Sheet.read("trip,route\n1,\"King") fails Remark { line: 2, .. }
}
