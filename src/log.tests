import ./sheet { MissingColumn }

test "columns are found by name, blank rows are skipped, and spaces around values are dropped" {
  expect parse("\u{feff}action,by,file,date\r\n,,,\r\n reviewed ,Desk 2, F-1 , 2001-02-03\r\n")
    == [Row { line: 3, id: "F-1", date: "2001-02-03", action: "reviewed" }]
}

test "a log needs its columns even if it has no rows" {
  expect parse("file,date,action\n") == []
  expect parse("file,date\n") fails MissingColumn { column: "action" }
  expect parse("") fails MissingColumn { column: "file" }
}

test "a row that's short of a cell is malformed" {
  expect parse("file,date,action\nF-1,2001-02-03\n") fails csv.ParseError { line: 2, .. }
}
