// For a file whose origin is day 100, and whose ceiling is day 200.
fn breaches_of(review: Int, declassification: Int) -> List<Breach> {
  dates = Dates {
    review: Deadline { day: review, code: "A" },
    declassification: Deadline { day: declassification, code: "B" },
  }

  breaches(dates, 100, 200)
}

test "dates may fall on the origin, on the ceiling and on each other" {
  expect breaches_of(100, 200) == [] and breaches_of(100, 100) == [] and breaches_of(200, 200) == []
}

test "one day too far is a breach" {
  expect breaches_of(99, 200) == [:before_origin(:review)]
  expect breaches_of(100, 201) == [:past_ceiling(:declassification)]
  expect breaches_of(151, 150) == [:review_after_declassification]
}

test "every broken rule is reported" {
  expect breaches_of(Int.max_value(), Int.min_value())
    == [:past_ceiling(:review), :before_origin(:declassification), :review_after_declassification]
}
