import ./export { Entry }
import ./rules { Dates, Deadline }

fn scheduled(review: Int, declassification: Int) -> File {
  dates = Dates {
    review: Deadline { day: review, code: "A" },
    declassification: Deadline { day: declassification, code: "B" },
  }

  File { entry: Entry { line: 2, id: "F", origin: "", codes: [] }, outcome: :scheduled(dates) }
}

fn due_from_10_to_20(files: [File]) -> List<(Int, Event)> {
  within(Window { first: 10, last: 20 }, files).map(due => (Int(due.file), due.event))
}

test "the window includes both of its ends, and no more" {
  expect due_from_10_to_20([scheduled(10, 20)]) == [(0, :review), (0, :declassification)]
  expect due_from_10_to_20([scheduled(9, 21)]) == []
}

test "the list is by day, and then in the export's order" {
  expect due_from_10_to_20([scheduled(15, 15), scheduled(0, 15), scheduled(12, 30)])
    == [(2, :review), (0, :review), (0, :declassification), (1, :declassification)]
}

test "only what's outstanding is due" {
  file = scheduled(12, 15)
  reviewed = File { ..file, outcome: :reviews_done(Deadline { day: 15, code: "B" }) }
  expect due_from_10_to_20([File { ..file, outcome: :released }, reviewed])
    == [(1, :declassification)]
}
