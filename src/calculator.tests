// These call the real Python module, in its sandbox.
import ./tables { assorted_codes, open_calculator }

test "each date comes back with the code that produced it" {
  expect open_calculator().dates(1000, ["HIGH", "LOW"]) == :ok(Dates {
    review: Deadline { day: 1010, code: "LOW" },
    declassification: Deadline { day: 1200, code: "HIGH" },
  })
}

test "the module rejects an unknown code by itself" {
  expect open_calculator().dates(0, ["LOW", "NEW"])
    == :failed(glue.LibraryError { message: "UnknownCode: unknown code 'NEW' at position 2" })
}

test "a day that doesn't fit in an Int fails that call, and names its code" {
  expect open_calculator().dates(0, ["HUGE"]) is :failed(error)
    and error.message == "OverflowError: code 'HUGE' gives day 99999999999999999999"
}

test "the next review comes back with its code, if any code calls for one" {
  expect open_calculator().next_review(1000, ["ONCE", "HIGH", "LOW"])
    == :ok(Deadline { day: 1007, code: "LOW" })
  expect open_calculator().next_review(1000, ["ONCE"]) == :ok(none)
}

test "a next review that's too late for an Int is no failure" {
  expect open_calculator().next_review(0, ["RARE"]) == :ok(none)
}

test "the module gives back the table that it read" {
  expect open_calculator().table_text() == assorted_codes.text
}

test "a folder with no table can't be opened" {
  expect Calculator.open(grants.readable("empty")) fails glue.LibraryError { .. }
}
