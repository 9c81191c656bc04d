// These draw sheets with extra columns, and give them to the parser of each of the three inputs.
import ./exemptions { Exemptions }
import ./export
import ./log

// `cells` are those of a sound row, after its id or code.
table Input  | headings: Str            | cells: Str {
  export_csv | "file,origin,codes"      | "2027-01-01,A"
  log_csv    | "file,date,action"       | "2027-01-03,reviewed"
  codes_csv  | "code,rank,ceiling_days" | "1,60"
}

// The ids or codes of the rows that were read, or the line that the refusal names.
type Reading = rows(List<Text>) | refused(line: Int?)

fn Input.read(self, text: Str) -> Reading {
  ids = match self {
    :export_csv => export.parse(text).map(entry => entry.id)
    :log_csv => log.parse(text).map(row => row.id)
    :codes_csv => Exemptions.parse(text).by_code.keys()
  } catch e {
    message = "{e}"
    return :refused(message.cut_text("line ").1?.words().first()?.to_int())
  }

  :rows(ids)
}

// Each cell is as it's written in the file, with any quotes. The first row is the header.
data Sheet { rows: List<List<Text>>, blank_lines: Int, line_end: Text }

data Layout { input: Input, has_blank_line: Bool, is_crlf: Bool }

fn Layout.sound_sheet(self, row_count: Int) -> Sheet {
  lines = ["{@input.headings}"] + ids_of(row_count).map(id => "{id},{@input.cells}")
  Sheet {
    rows: lines.map(line => line.split(',').map(cell => "{cell}")),
    blank_lines: Int(@has_blank_line),
    line_end: if @is_crlf { "\r\n" } else { "\n" },
  }
}

fn ids_of(row_count: Int) -> List<Text> { List.filled_by(row_count, at => "F{at}") }

fn Sheet.add_column(edit self, at: Int, heading: Str, cells: [Str]) {
  @rows[0].insert(at, heading)
  for row, cell in cells { @rows[row + 1].insert(at, cell) }
}

fn Sheet.text_before(self, row: Int) -> Text {
  @line_end.repeat(@blank_lines) + @rows[..row].map(cells => cells.join(",") + @line_end).join("")
}

fn Sheet.text(self) -> Text { @text_before(@rows.size) }

fn Sheet.line_of(self, row: Int) -> Int { @text_before(row).count("\n") + 1 }

// Where an extra column goes among the other three.
type Place = Int where 0 <= it <= 3

table Filling | text: Str        | is_visible: Bool {
  nothing     | ""               | false
  quoted      | "\"\""           | false
  spaces      | "  "             | false
  odd_spaces  | "\t\u{a0}"       | false
  zero_width  | "\u{200b}"       | false
  code        | "B"              | true
  padded      | " 0 "            | true
  dash        | "\u{2013}"       | true
  two_lines   | "\"two\nlines\"" | true
}

test "a sheet is read in full, unless a cell has text that no heading accounts for" (
  layout: Layout,
  place: Place,
  heading: Filling,
  cells: List<Filling>,
  notes_place: Place,
) {
  var sheet = layout.sound_sheet(cells.size)
  sheet.add_column(place, heading.text, cells.map(cell => cell.text))
  sheet.add_column(notes_place, "notes", cells.reversed().map(cell => cell.text))

  expected: Reading = match cells.find_where(cell => cell.is_visible and not heading.is_visible) {
    some(at) => :refused(sheet.line_of(at + 1))
    none => :rows(ids_of(cells.size))
  }

  expect layout.input.read(sheet.text()) == expected
}
