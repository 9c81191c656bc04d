// Asks python/declass_dates.py for a file's dates. calculator.py answers the port.
import glue
import grants
import ./rules { Dates, Deadline }

// The Python module, with the exemption table that it has loaded.
pub foreign type Calculator

pub port Calculators {
  Calculator.open(exemptions: grants.Readable) -> Calculator fails glue.LibraryError

  // The table as the module read it. The file may have changed since.
  Calculator.table_text(self) readonly -> Text

  // The office's rules aren't in the guarded claim. That would stop the run at the first date that
  // broke one, and reviewers need a list of them all, so rules.stet checks those.
  Calculator.dates(self, origin: Int, codes: [Text]) readonly within 30s
    -> ok(Dates) | failed(glue.LibraryError)
    // Each date comes from one of the file's own codes, and never from a default.
    guarded claim if result is :ok(dates) {
      codes.has(dates.review.code) and codes.has(dates.declassification.code)
    }

  // The review that follows the one on `last_review`, or none if no code calls for a repeat.
  Calculator.next_review(self, last_review: Int, codes: [Text]) readonly within 30s
    -> ok(Deadline?) | failed(glue.LibraryError)
    guarded claim if result is :ok(some(review)) { codes.has(review.code) }
}
