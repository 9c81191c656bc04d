// These draw sheets with extra columns, and give them to the parser of each of the three inputs.
import ./exemptions { Exemptions }
import ./export
import ./log

// `cells` are those of a sound row, after its id or code.
table Input  | headings: Str            | cells: Str {
  export_csv | "file,origin,codes"      | "2027-01-01,A"
  log_csv    | "file,date,action"       | "2027-01-03,reviewed"
  codes_csv  | "code,rank,ceiling_days" | "1,60"
}

// The ids or codes of the rows that were read, or the line that the refusal names.
type Reading = rows(List<Text>) | refused(line: Int?)

fn Input.read(self, text: Str) -> Reading {
  ids = match self {
    :export_csv => export.parse(text).map(entry => entry.id)
    :log_csv => log.parse(text).map(row => row.id)
    :codes_csv => Exemptions.parse(text).by_code.keys()
  } catch e {
    message = "{e}"
    return :refused(message.cut_text("line ").1?.words().first()?.to_int())
  }

  :rows(ids)
}

// Each cell is as it's written in the file, with any quotes. The first row is the header.
data Sheet { rows: List<List<Text>>, blank_lines: Int, line_end: Text }

data Layout { input: Input, has_blank_line: Bool, is_crlf: Bool }

fn Layout.sound_sheet(self, row_count: Int) -> Sheet {
  lines = ["{@input.headings}"] + ids_of(row_count).map(id => "{id},{@input.cells}")
  Sheet {
    rows: lines.map(line => line.split(',').map(cell => "{cell}")),
    blank_lines: Int(@has_blank_line),
    line_end: if @is_crlf { "\r\n" } else { "\n" },
  }
}

fn ids_of(row_count: Int) -> List<Text> { List.filled_by(row_count, at => "F{at}") }

fn Sheet.add_column(edit self, at: Int, heading: Str, cells: [Str]) {
  @rows[0].insert(at, heading)
  for row, cell in cells { @rows[row + 1].insert(at, cell) }
}

fn Sheet.text_before(self, row: Int) -> Text {
  @line_end.repeat(@blank_lines) + @rows[..row].map(cells => cells.join(",") + @line_end).join("")
}

fn Sheet.text(self) -> Text { @text_before(@rows.size) }

fn Sheet.line_of(self, row: Int) -> Int { @text_before(row).count("\n") + 1 }

// Where an extra column goes among the other three.
type Place = Int where 0 <= it <= 3

table Filling | text: Str        | is_visible: Bool {
  nothing     | ""               | false
  quoted      | "\"\""           | false
  spaces      | "  "             | false
  odd_spaces  | "\t\u{a0}"       | false
  zero_width  | "\u{200b}"       | false
  code        | "B"              | true
  padded      | " 0 "            | true
  dash        | "\u{2013}"       | true
  two_lines   | "\"two\nlines\"" | true
}

test "a sheet is read in full, unless a cell has text that no heading accounts for" (
  layout: Layout,
  place: Place,
  heading: Filling,
  cells: List<Filling>,
  notes_place: Place,
) {
  var sheet = layout.sound_sheet(cells.size)
  sheet.add_column(place, heading.text, cells.map(cell => cell.text))
  sheet.add_column(notes_place, "notes", cells.reversed().map(cell => cell.text))

  expected: Reading = match cells.find_where(cell => cell.is_visible and not heading.is_visible) {
    some(at) => :refused(sheet.line_of(at + 1))
    none => :rows(ids_of(cells.size))
  }

  expect layout.input.read(sheet.text()) == expected
}

type RowCount = Int where 1 <= it <= 4

test "no two stray quotes can run rows together unnoticed" (
  layout: Layout,
  row_count: RowCount,
  place: Place,
  are_ditto_marks: Bool,
) {
  var sound = layout.sound_sheet(row_count)
  sound.add_column(place, "notes", List<Str>.filled(row_count, "x"))
  expect layout.input.read(sound.text()) == :rows(ids_of(row_count))

  spots = List.filled_by(4 * sound.rows.size, at => (at / 4, at % 4))
  for (first_row, first_column) in spots {
    for (last_row, last_column) in spots.filter(spot => spot.0 > first_row) {
      var sheet = copy sound
      edit opening = sheet.rows[first_row][first_column]
      opening = if are_ditto_marks { "\"" } else { "\"{opening}" }
      edit closing = sheet.rows[last_row][last_column]
      closing = if are_ditto_marks { "\"" } else { "{closing}\"" }

      // A header that gains or loses columns in this way may be refused for that instead.
      reading = layout.input.read(sheet.text())
      if first_row == 0 and first_column != last_column {
        expect reading is :refused(_)
      } else {
        expect reading == :refused(sheet.line_of(first_row))
      }
    }
  }
}

type Few = Int where 0 <= it <= 3

table Gap | text: Str {
  space   | " "
  lf      | "\n"
  crlf    | "\r\n"
  cr      | "\r"
}

test "a cell is refused exactly when it has a line break and a row's worth of commas" (
  layout: Layout,
  place: Place,
  unused_columns: Few,
  row: Few,
  commas_before: Few,
  gap: Gap,
  commas_after: Few,
) {
  var sheet = layout.sound_sheet(3)
  sheet.add_column(place, "notes", ["\"two\nlines\"", "", ""])
  for _ in 0..unused_columns { sheet.add_column(4, "", ["", "", ""]) }
  sheet.rows[row][place] = "\"{"a,".repeat(commas_before)}b{gap.text}{",c".repeat(commas_after)}\""

  expect layout.input.read(sheet.text())
    == if gap != :space and commas_before + commas_after >= 3 + unused_columns {
      :refused(sheet.line_of(row))
    } else {
      :rows(ids_of(3))
    }
}

test "a header that has swallowed the only rows is refused, wherever its quote closes" {
  expect Input.log_csv.read("file,date,action,\"by\nF1\",2027-01-03,released,Desk 1\n")
    == :refused(1)
  expect Input.export_csv.read("file,origin,codes,\"\nF1,2027-01-01,A,\n\",2027-01-02,B,\"a, b\"\n")
    == :refused(1)
}

test "other headings of two lines are read, even with no rows below" {
  header = each(
    "file,date,action,\"done\nby\"\n",
    "file,date,action,\"desk, room,\nfloor\"\n",
    "file,date,\"done\nby\",action,note\n",
  )
  expect Input.log_csv.read(header) == :rows([])
  expect Input.log_csv.read("file,date,action,\"done\nby\",a,b,c\nF1,2027-01-03,released,,,,\n")
    == :rows(["F1"])
}
