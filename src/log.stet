// Reads the log of reviews and releases, and works out what it says about each file.
import csv
import ./days { Day }
import ./export { Entry }
import ./sheet
import ./spelling { as_seen }

// The cells are as the log has them, and haven't been checked.
pub data Row { line: Int, id: Text, date: Text, action: Text }

data Cells { file: Text, date: Text, action: Text }

Cells is csv.Csv

pub fn parse(text: Str) -> List<Row> {
  sheet.read_rows<Cells, Row>(text, (line, cells) => {
    Row { line, id: cells.file.trim(), date: cells.date.trim(), action: cells.action.trim() }
  })
}

pub type Action = reviewed | released

// A reason that a row isn't used.
pub type Problem = no_id | not_in_export | bad_date | unknown_action | before_origin(Day)

pub data Unused { row: Row, problem: Problem }

// All that matters of the rows that count for one file.
pub data History { first_review: Day? = none, last_review: Day? = none, release: Day? = none }

// The histories are by id, as a reader sees it.
pub data Sifted { histories: Map<Text, History>, unused: List<Unused> }

pub fn Sifted.history_of(self, id: Str) -> History { @histories.get(as_seen(id)) else History {} }

// Claims call this in place of `history_of`, which a spec function can't suppose will return.
pub fn Sifted.last_review_of(self, id: Str) -> Day? { @history_of(id).last_review }

// The origin of the file with this id, if it has one row in the export and the origin is valid.
spec fn sole_origin(id: Str, entries: [Entry]) -> Day? {
  named = entries.filter(entry => as_seen(entry.id) == id)
  if named.size == 1 { days.parse(named[0].origin) } else { none }
}

spec fn first_problem(row: Row, entries: [Entry]) -> Problem? {
  id = as_seen(row.id)
  if id == "" { return :no_id }
  if entries.count(entry => as_seen(entry.id) == id) == 0 { return :not_in_export }
  day = days.parse(row.date) else return :bad_date
  if row.action != "reviewed" and row.action != "released" { return :unknown_action }
  if sole_origin(id, entries) is some(origin) and day < origin { return :before_origin(origin) }
  none
}

spec fn counts(row: Row, entries: [Entry], last_day: Int) -> Bool {
  first_problem(row, entries) is none and days.parse(row.date) is some(day) and day <= last_day
}

spec fn is_logged(
  id: Str,
  action: Str,
  day: Int,
  rows: [Row],
  entries: [Entry],
  last_day: Int,
) -> Bool {
  any row in rows {
    counts(row, entries, last_day)
      and as_seen(row.id) == id
      and row.action == action
      and days.parse(row.date) == day
  }
}

// Whether each of the history's dates is from a row that counts.
spec fn is_founded(
  history: History,
  id: Str,
  rows: [Row],
  entries: [Entry],
  last_day: Int,
) -> Bool {
  (if history.first_review is some(day) { is_logged(id, "reviewed", day, rows, entries, last_day) })
    and (if history.last_review is some(day) {
      is_logged(id, "reviewed", day, rows, entries, last_day)
    })
    and (if history.release is some(day) {
      is_logged(id, "released", day, rows, entries, last_day)
    })
}

// Whether the history's release is no later than any that counts, and its two reviews span the
// rest.
spec fn is_complete(
  history: History,
  id: Str,
  rows: [Row],
  entries: [Entry],
  last_day: Int,
) -> Bool {
  every day: Int {
    (if is_logged(id, "released", day, rows, entries, last_day) {
      history.release is some(release) and release <= day
    })
      and (if is_logged(id, "reviewed", day, rows, entries, last_day) {
        history.first_review is some(first)
          and history.last_review is some(last)
          and first <= day <= last
      })
  }
}

// The same, of one row.
spec fn covers(history: History, row: Row) -> Bool {
  day = days.parse(row.date) else return false
  if row.action == "released" { return history.release is some(release) and release <= day }
  history.first_review is some(first) and history.last_review is some(last) and first <= day <= last
}

spec fn as_unused(row: Row, entries: [Entry]) -> [Unused] {
  if first_problem(row, entries) is some(problem) { [Unused { row, problem }] } else { [] }
}

// Whether no file that's in the export once is taken to have been reviewed before its origin.
pub spec fn respects_origins(sifted: Sifted, entries: [Entry]) -> Bool {
  every entry in entries {
    if entries.count(other => as_seen(other.id) == as_seen(entry.id)) == 1
        and days.parse(entry.origin) is some(origin)
        and sifted.last_review_of(entry.id) is some(day) {
      origin <= day
    }
  }
}

// Checks each row against the export. One that has no problem counts, unless it's after `last_day`.
pub fn sift(rows: [Row], entries: [Entry], last_day: Int) -> Sifted {
  // Each row that has a problem is given once, in order, with its first problem. No other is.
  claim result.unused == rows.flat_map(row => as_unused(row, entries))

  // A history has the earliest and latest reviews and the earliest release of the rows that count.
  claim every id: Text {
    is_founded(result.history_of(id), as_seen(id), rows, entries, last_day)
  }

  claim every id: Text {
    is_complete(result.history_of(id), as_seen(id), rows, entries, last_day)
  }

  claim respects_origins(result, entries)

  origins = origins_by_id(entries)
  var histories = Map<Text, History>(), unused = List<Unused>()
  for at, row in rows {
    invariant unused == rows[..at].flat_map(done => as_unused(done, entries))
    invariant every id, history in histories { is_founded(history, id, rows, entries, last_day) }

    // The claim about origins follows without this, but only after a long search.
    invariant every id, history in histories {
      if sole_origin(id, entries) is some(origin) and history.last_review is some(day) {
        origin <= day
      }
    }

    invariant every done in rows[..at] {
      if counts(done, entries, last_day) {
        histories.get(as_seen(done.id)) is some(history) and covers(history, done)
      }
    }

    match verdict_on(row, origins) {
      :unusable(problem) => unused.push(Unused { row, problem })
      :usable(action, day) => if day <= last_day {
        histories.get_or_insert(as_seen(row.id), History {}).record(action, day)
      }
    }
  }

  // This shortens the same search.
  prove every entry in entries {
    if entries.count(other => as_seen(other.id) == as_seen(entry.id)) == 1 {
      sole_origin(as_seen(entry.id), entries) == days.parse(entry.origin)
    }
  }

  Sifted { histories, unused }
}

// Has every id in the export. Its origin is none if that's not a date, or it's on several rows.
fn origins_by_id(entries: [Entry]) -> Map<Text, Day?> {
  claim every id: Text {
    result.has(id) == (entries.count(entry => as_seen(entry.id) == id) > 0)
  }

  claim every id, origin in result { origin == sole_origin(id, entries) }

  var origins = Map<Text, Day?>()
  for at, entry in entries {
    invariant every id: Text {
      origins.has(id) == (entries[..at].count(done => as_seen(done.id) == id) > 0)
    }

    invariant every id, origin in origins { origin == sole_origin(id, entries[..at]) }

    id = as_seen(entry.id)
    origins[id] = if origins.has(id) { none } else { days.parse(entry.origin) }
  }

  origins
}

type Verdict = usable(Action, Day) | unusable(Problem)

fn verdict_on(row: Row, origins: Map<Text, Day?>) -> Verdict {
  id = as_seen(row.id)
  if id.is_empty() { return :unusable(:no_id) }
  known_origin = origins.get(id) else return :unusable(:not_in_export)
  day = days.parse(row.date) else return :unusable(:bad_date)
  action = Action.from_name(row.action) else return :unusable(:unknown_action)
  if known_origin is some(origin) and day < origin { return :unusable(:before_origin(origin)) }
  :usable(action, day)
}

fn History.record(edit self, action: Action, day: Day) {
  match action {
    :reviewed => {
      @first_review = min(@first_review else day, day)
      @last_review = max(@last_review else day, day)
    }
    :released => @release = min(@release else day, day)
  }
}

// Whether each row of `rows` that counts is in `others` too, on any line.
spec fn are_all_in(rows: [Row], others: [Row], entries: [Entry], last_day: Int) -> Bool {
  every row in rows {
    if counts(row, entries, last_day) {
      any other in others {
        other.id == row.id and other.date == row.date and other.action == row.action
      }
    }
  }
}

// No history is changed by a row that doesn't count, by a repeated row or by the rows' order.
pub proof fn only_counted_rows_matter(
  a: [Row],
  b: [Row],
  entries: [Entry],
  last_day: Int,
  id: Str,
) {
  require are_all_in(a, b, entries, last_day), are_all_in(b, a, entries, last_day)

  claim sift(a, entries, last_day).history_of(id) == sift(b, entries, last_day).history_of(id)

  // Each history is pinned down by the days that are logged, and those are the same.
  prove every action: Text {
    every day: Int {
      is_logged(as_seen(id), action, day, a, entries, last_day)
        == is_logged(as_seen(id), action, day, b, entries, last_day)
    }
  }
}
