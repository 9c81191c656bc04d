import ./export
import ./sheet { MissingColumn }

test "columns are found by name, blank rows are skipped, and spaces around values are dropped" {
  expect parse("\u{feff}action,by,file,date\r\n,,,\r\n reviewed ,Desk 2, F-1 , 2001-02-03\r\n")
    == [Row { line: 3, id: "F-1", date: "2001-02-03", action: "reviewed" }]
}

test "a log needs its columns even if it has no rows" {
  expect parse("file,date,action\n") == []
  expect parse("file,date\n") fails MissingColumn { column: "action" }
  expect parse("") fails MissingColumn { column: "file" }
}

test "a row that's short of a cell is malformed" {
  expect parse("file,date,action\nF-1,2001-02-03\n") fails csv.ParseError { line: 2, .. }
}

// 1970-01-01 is day 0, so F's origin is day 10. The last day that counts is day 30, 1970-01-31.
fn sifted(rows: Str) -> Sifted {
  entries = export.parse("""
    file,origin,codes
    F,1970-01-11,A
    É,1970-01-11,A
    ,1970-01-11,A
    UNDATED,soon,A
    TWICE,1970-01-11,A
    TWICE\u{200e},1970-01-11,A
    THRICE,1970-01-11,A
    THRICE,1970-01-11,A
    THRICE,1970-01-11,A
    """)
  sift(parse("file,date,action\n{rows}"), entries, 30)
}

fn problem_with(row: Str) -> Problem? { sifted(row).unused.first()?.problem }

test problem_with {
  ",soon,done"                   => :no_id
  "\u{200e},1970-01-11,reviewed" => :no_id
  "f,soon,done"                  => :not_in_export
  "F,1970-02-29,done"            => :bad_date
  "F,,reviewed"                  => :bad_date
  "F,1970-01-10,Reviewed"        => :unknown_action
  "F,2999-01-01,"                => :unknown_action
  "F,1970-01-10,released"        => :before_origin(10)
  "F,1970-01-11,released"        => none
  "F,2999-01-01,released"        => none
  "UNDATED,1900-01-01,reviewed"  => none
  "TWICE,1900-01-01,reviewed"    => none
  "THRICE,1900-01-01,reviewed"   => none
}

test "a history has the first and last reviews and the earliest release, in any order" {
  rows = """
    F,1970-01-15,reviewed
    F,1970-01-26,released
    F,1970-01-21,reviewed
    F,1970-01-24,released
    F,1970-01-13,reviewed
    F,1970-01-13,reviewed
    """
  ordered = each(rows, rows.lines().reversed().join("\n"))
  expect sifted(ordered).history_of("F")
    == History { first_review: 12, last_review: 20, release: 23 }
}

test "a row counts on the last day, but not after it or if it has a problem" {
  found = sifted("F,1970-01-31,reviewed\nF,1970-02-01,released\nF,1970-01-10,reviewed")
  expect found.history_of("F") == History { first_review: 30, last_review: 30 }
  expect found.unused.map(unused => unused.row.line) == [4]
}

test "ids match as a reader sees them" {
  found = sifted("E\u{301}\u{a0},1970-01-12,released")
  expect found.history_of("É\u{200e}") == History { release: 11 }
  expect found.history_of("F") == History {}
}
