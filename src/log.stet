// Reads the log of reviews and releases, which is CSV with a row for each.
import csv
import ./sheet

// The cells are as the log has them, and haven't been checked.
pub data Row { line: Int, id: Text, date: Text, action: Text }

data Cells { file: Text, date: Text, action: Text }

Cells is csv.Csv

pub fn parse(text: Str) -> List<Row> {
  sheet.read_rows<Cells, Row>(text, (line, cells) => {
    Row { line, id: cells.file.trim(), date: cells.date.trim(), action: cells.action.trim() }
  })
}
