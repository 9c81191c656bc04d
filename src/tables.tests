// The exemption tables that tests share.
import grants
import ./calculator { Calculator }
import ./exemptions { Exemptions }
import ./schedule { File }
import ./export

// Python can't see a test's simulated disk, so it reads its own copy of `text`, which is codes.csv
// in `folder`. If the two differ, the command refuses to run.
pub data Table { folder: Text, text: Text }

const assorted_bytes: [u8] = embed "../testdata/assorted_codes/codes.csv"

// This has a code for each way that a file's dates can turn out, with a note on each.
pub const assorted_codes = Table {
  folder: "testdata/assorted_codes",
  text: assorted_bytes.utf8_lossy(),
}

pub const two_plain_codes = Table {
  folder: "testdata/two_plain_codes",
  text: """
    code,rank,review_days,declassify_days,ceiling_days,repeat_days
    A,1,10,28,60,5
    B,2,0,30,30,

    """,
}

// Opens the real Python module on `assorted_codes`.
pub fn open_calculator() -> Calculator {
  Calculator.open(grants.readable("testdata/assorted_codes"))
}

// Assesses an export by `assorted_codes`. The rows have the columns file, origin and codes.
pub fn assess_rows(rows: Str, calculator: Calculator) -> List<File> {
  entries = export.parse("file,origin,codes\n{rows}")
  schedule.assess_all(entries, Exemptions.parse(assorted_codes.text), calculator)
}
