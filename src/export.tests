import ./sheet { MissingColumn }

test "columns are found by name, and spaces around values are dropped" {
  expect parse("\u{feff}codes,title,file,origin\r\n A ; B,Cables, F-1 , 2001-02-03\r\n")
    == [Entry { line: 2, id: "F-1", origin: "2001-02-03", codes: ["A", "B"] }]
}

test "lines are counted through blank lines and quoted line breaks" {
  entries = parse("file,origin,codes,title\n\nF-1,,A,\"two\nlines\"\nF-2,,A,\n")
  expect entries.map(entry => entry.line) == [3, 5]
}

test "an empty code keeps its position, and a blank cell has no codes" {
  expect split_codes("A;;B;") == ["A", "", "B", ""] and split_codes(" ") == []
}

test "an export needs its columns even if it has no rows" {
  expect parse("file,origin,codes\n") == []
  expect parse("file,origin\n") fails MissingColumn { column: "codes" }
  expect parse("") fails MissingColumn { column: "file" }
}

test "codes that are split by a comma aren't dropped" {
  expect parse("file,origin,codes\nF-1,2001-02-03,A,B\n") fails csv.ParseError { line: 2, .. }
}

test "a row is skipped only if every cell is empty" {
  expect parse("file,origin,codes,title\n,,,\n,,,Cables\n").map(entry => entry.line) == [3]
}
