const header = "code,rank,ceiling_days\n"

fn sample() -> Exemptions {
  Exemptions.parse("{header}LOW,1,900\nHIGH,2,500\nTIGHT,2,400\n")
}

fn strictest(codes: List<Text>) -> Text? { sample().most_restrictive(codes)?.code }

test "the highest rank is the most restrictive, whatever the order or the ceilings" {
  expect strictest(["LOW"]) == "LOW"
  expect strictest(["LOW", "HIGH"]) == "HIGH" and strictest(["HIGH", "LOW"]) == "HIGH"
}

test "the shorter ceiling settles a tie" {
  expect strictest(["HIGH", "TIGHT"]) == "TIGHT" and strictest(["TIGHT", "HIGH"]) == "TIGHT"
}

test "nothing stands in for a missing or unknown code" {
  expect strictest([]) is none and strictest(["HIGH", "NEW"]) is none
}

test "each unknown code is found, with its position" {
  expect sample().unknown_codes(["low", "HIGH", ""])
    == [UnknownCode { text: "low", position: 1 }, UnknownCode { text: "", position: 3 }]
}

test "a table that lists a code twice is refused" {
  expect Exemptions.parse("{header}A,1,5\nA,2,9\n") fails RepeatedCode { code: "A", again: "A" }
}

test "codes that look the same are refused in either order, with what's unseen spelled out" {
  (one, other, shown) = each(
    ("A", "A\u{a0}", "A<U+00A0>"),
    ("A", "\u{200b}A", "<U+200B>A"),
    ("A B", "A\u{2009}B", "A<U+2009>B"),
    ("A\u{200e}", "A\u{200e}", "A<U+200E>"),
    ("\u{e9}", "e\u{301}", "e\u{301}"),
  )
  (first, second) = each((one, other), (other, one))
  expect complaint("{header}{first},1,5\nZ,1,5\n{second},2,9\n") is some(message)
    and message.contains("twice")
    and message.contains(shown)
}

test "case still counts in the table, and a file's codes are still matched exactly" {
  known = Exemptions.parse("{header}A,1,5\na,1,5\nB\u{a0},1,5\n")
  expect known.unknown_codes(["A", "a", "A\u{200b}", "B\u{a0}", "B"]).map(code => code.position)
    == [3, 5]
}

test "a table with a bad code, rank or ceiling is refused" {
  row = each(",1,5", " A,1,5", "A;B,1,5", "A,,5", "A,top,5", "A,1,", "A,1,-1", "A,1,9.5")
  expect Exemptions.parse("{header}{row}\n") fails csv.RecordError { line: 2, .. }
}

test "a table with no ceilings is refused" {
  expect Exemptions.parse("code,rank\nA,1\n") fails csv.RecordError { column: "ceiling_days", .. }
}

// Why the table is refused, if it is.
fn complaint(text: Str) -> Text? {
  _ = Exemptions.parse(text) catch e { return "{e}" }
  none
}

// What may come between a heading's letters, and how a message shows it.
table Mark   | text: Str  | shown: Str {
  nothing    | ""         | ""
  underscore | "_"        | "_"
  space      | " "        | " "
  dash       | "\u{2013}" | "\u{2013}"
  digit      | "2"        | "2"
  line_break | "\n"       | "<U+000A>"
  no_break   | "\u{a0}"   | "<U+00A0>"
  zero_width | "\u{200b}" | "<U+200B>"
  filler     | "\u{3164}" | "<U+3164>"
}

test "no spelling of repeat_days passes for another column" (
  letters: [(Bool, Mark); 10],
  start: Mark,
  is_beside_correct: Bool,
) {
  var heading = "{start.text}", shown = "{start.shown}"
  for at, (is_capital, mark) in letters {
    letter = (if is_capital { "REPEATDAYS" } else { "repeatdays" })[at..at + 1]
    heading.add("{letter}{mark.text}")
    shown.add("{letter}{mark.shown}")
  }

  if heading == "repeat_days" { return }
  other = if is_beside_correct { "repeat_days" } else { "note" }
  found = complaint("code,{other},\"{heading}\",rank,ceiling_days\nA,5,5,1,60\n")
  expect found is some(message) and message.contains("\"{shown}\"")
}

test "repeat_days itself is accepted, and so is a heading with other letters" {
  heading = each(
    "repeat_days",
    "repeat",
    "repeat_day",
    "days_repeat",
    "old_repeat_days",
    "repeat_days_é",
    "_",
  )
  expect complaint("code,rank,ceiling_days,{heading}\nA,1,60,5\n") is none
}
