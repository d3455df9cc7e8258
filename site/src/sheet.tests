fn routes(text: Str) -> List<(Int, Text)> {
  sheet = Sheet.read(text)
  sheet.rows.map(row => (row.line, sheet.cell(row, :route)))
}

test "a table may come from a spreadsheet, a CSV file or a French one" {
  expect routes("Trip ID\tRoute\n1\t 7 Harbour \n") == [(2, "7 Harbour")]
  expect routes("\u{feff}route,trip\r\n\"King, West\",1\r\n") == [(2, "King, West")]
  expect routes("Voyage;Ligne\n1;Côte") == [(2, "Côte")]
}

test "blank rows are skipped, and the rest keep their line numbers" {
  expect routes("\ntrip,route\n\n,\n1,7\n2") == [(5, "7"), (6, "")]
}

test "neither a route's name nor its id is preferred to the other" {
  sheet = Sheet.read("route_id,route_name\n881,Harbour")
  expect sheet.check_headings([:route], []) fails Remark { line: 1, .. }
}

test "text that can't be split safely is refused" {
  expect Sheet.read(" \n") fails Remark { line: 1, .. }
  expect Sheet.read("trip,boardings\n1,20\n2,1,200") fails Remark { line: 3, .. }
  expect Sheet.read("trip,route\n1,\"King") fails Remark { line: 2, .. }
}

test "whatever is in a cell is read, or noted at the headings' line" {
  heading = each("", " ", "?", "Bus", "route", "Line", "trip")
  (is_first, blank_lines) = (each(false, true), each(0, 2))
  rows = if is_first { "{heading},route\nx,7" } else { "route,{heading}\n7,x" }
  sheet = Sheet.read("\n".repeat(blank_lines) + rows)
  columns: List<Column> = [:route, :trip]
  is_all_read = columns.map(column => sheet.cell(sheet.rows[0], column)) == ["7", "x"]
  expected: List<Int> = if is_all_read { [] } else { [blank_lines + 1] }
  expect sheet.note_unused(columns).map(note => note.line) == expected
}
