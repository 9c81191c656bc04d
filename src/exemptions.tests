const header = "code,rank,ceiling_days\n"

fn sample() -> Exemptions {
  Exemptions.parse("{header}LOW,1,900\nHIGH,2,500\nTIGHT,2,400\n")
}

fn strictest(codes: List<Text>) -> Text? { sample().most_restrictive(codes)?.code }

test "the highest rank is the most restrictive, whatever the order or the ceilings" {
  expect strictest(["LOW"]) == "LOW"
  expect strictest(["LOW", "HIGH"]) == "HIGH" and strictest(["HIGH", "LOW"]) == "HIGH"
}

test "the shorter ceiling settles a tie" {
  expect strictest(["HIGH", "TIGHT"]) == "TIGHT" and strictest(["TIGHT", "HIGH"]) == "TIGHT"
}

test "nothing stands in for a missing or unknown code" {
  expect strictest([]) is none and strictest(["HIGH", "NEW"]) is none
}

test "each unknown code is found, with its position" {
  expect sample().unknown_codes(["low", "HIGH", ""])
    == [UnknownCode { text: "low", position: 1 }, UnknownCode { text: "", position: 3 }]
}

test "a table that lists a code twice is refused" {
  expect Exemptions.parse("{header}A,1,5\nA,2,9\n") fails RepeatedCode { code: "A" }
}

test "a table with a bad code, rank or ceiling is refused" {
  row = each(",1,5", " A,1,5", "A;B,1,5", "A,,5", "A,top,5", "A,1,", "A,1,-1", "A,1,9.5")
  expect Exemptions.parse("{header}{row}\n") fails csv.RecordError { line: 2, .. }
}

test "a table with no ceilings is refused" {
  expect Exemptions.parse("code,rank\nA,1\n") fails csv.RecordError { column: "ceiling_days", .. }
}
