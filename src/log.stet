// Reads the log of reviews and releases, and works out what it says about each file.
import csv
import ./days { Day }
import ./export { Entry }
import ./sheet
import ./spelling { as_seen }

// The cells are as the log has them, and haven't been checked.
pub data Row { line: Int, id: Text, date: Text, action: Text }

data Cells { file: Text, date: Text, action: Text }

Cells is csv.Csv

pub fn parse(text: Str) -> List<Row> {
  sheet.read_rows<Cells, Row>(text, (line, cells) => {
    Row { line, id: cells.file.trim(), date: cells.date.trim(), action: cells.action.trim() }
  })
}

pub type Action = reviewed | released

// A reason that a row isn't used.
pub type Problem = no_id | not_in_export | bad_date | unknown_action | before_origin(Day)

pub data Unused { row: Row, problem: Problem }

// All that matters of the rows that count for one file.
pub data History { first_review: Day? = none, last_review: Day? = none, release: Day? = none }

// The histories are by id, as a reader sees it.
pub data Sifted { histories: Map<Text, History>, unused: List<Unused> }

pub fn Sifted.history_of(self, id: Str) -> History { @histories.get(as_seen(id)) else History {} }

// Checks each row against the export. One that has no problem counts, unless it's after `last_day`.
pub fn sift(rows: [Row], entries: [Entry], last_day: Int) -> Sifted {
  origins = origins_by_id(entries)
  var histories = Map<Text, History>(), unused = List<Unused>()
  for row in rows {
    match judge(row, origins) {
      :unusable(problem) => unused.push(Unused { row, problem })
      :usable(action, day) => if day <= last_day {
        histories.get_or_insert(as_seen(row.id), History {}).record(action, day)
      }
    }
  }

  Sifted { histories, unused }
}

// Has every id in the export. Its origin is none if that's not a date, or it's on several rows.
fn origins_by_id(entries: [Entry]) -> Map<Text, Day?> {
  var origins = Map<Text, Day?>()
  for entry in entries {
    id = as_seen(entry.id)
    origins[id] = if origins.has(id) { none } else { days.parse(entry.origin) }
  }

  origins
}

type Verdict = usable(Action, Day) | unusable(Problem)

fn judge(row: Row, origins: Map<Text, Day?>) -> Verdict {
  id = as_seen(row.id)
  if id.is_empty() { return :unusable(:no_id) }
  known_origin = origins.get(id) else return :unusable(:not_in_export)
  day = days.parse(row.date) else return :unusable(:bad_date)
  action = Action.from_name(row.action) else return :unusable(:unknown_action)
  if known_origin is some(origin) and day < origin { return :unusable(:before_origin(origin)) }
  :usable(action, day)
}

fn History.record(edit self, action: Action, day: Day) {
  match action {
    :reviewed => {
      @first_review = min(@first_review else day, day)
      @last_review = max(@last_review else day, day)
    }
    :released => @release = min(@release else day, day)
  }
}
