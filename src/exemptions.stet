// The registry's exemption table, as far as the checks need it. It's read here as well as in
// Python, so that a ceiling never comes from the module that it's used to check.
import csv
import unicode
import ./days { Period }
import ./sheet
import ./spelling { as_seen, spell_out }

// An export separates a file's codes with this.
pub const code_separator = ';'

type Code = Text
  where it.size > 0 and it == it.trim() and not it.has(code_separator),
    "can't be blank, hold a semicolon, or begin or end with a space"

pub data Exemption {
  code: Code,
  rank: Int,             // A higher rank is more restrictive.
  ceiling_days: Period,  // The ceiling is this long after a file's origin.
}

Exemption is csv.Csv

pub type Exemptions { pub readonly by_code: Map<Text, Exemption> }
  claim every code, exemption in @by_code { exemption.code == code }

  // No two codes would count as the same if they were ids.
  claim every code, _ in @by_code {
    every other, _ in @by_code { code == other or as_seen(code) != as_seen(other) }
  }

// `again` is the code as its second row has it.
pub data RepeatedCode { code: Text, again: Text }

RepeatedCode is Shown {
  fn text(self) -> LogLine {
    (code, again) = (spell_out(@code), spell_out(@again))
    if @code == @again { return "code {code} is listed twice" }
    "code {quoted_line(code)} is listed twice, the second time as {quoted_line(again)}"
  }
}

pub data MisspelledRepeat { heading: Text }

MisspelledRepeat is Shown {
  fn text(self) -> Text {
    "the heading \"{spell_out(@heading)}\" has to be exactly repeat_days"
  }
}

// That column is optional, so Python would take a near miss for a table with no repeats.
fn misspells_repeat_days(heading: Str) -> Bool {
  var letters = ""
  for c in as_seen(heading).chars {
    if unicode.is_letter(c) { letters.push_char(c) }
  }

  heading != "repeat_days" and unicode.equals_no_case(letters, "repeatdays")
}

pub fn Exemptions.parse(text: Str) -> Exemptions {
  sheet.refuse_slips<Exemption>(text)
  headings = sheet.headings(text)
  if headings.first_where(heading => misspells_repeat_days(heading)) is some(heading) {
    fail MisspelledRepeat { heading }
  }

  var by_code = Map<Text, Exemption>(), codes_by_look = Map<Text, Text>()
  for exemption in csv.decode<Exemption>(text, ',') {
    invariant every code, _ in by_code { codes_by_look.get(as_seen(code)) == code }

    look = as_seen(exemption.code)
    if codes_by_look.get(look) is some(code) { fail RepeatedCode { code, again: exemption.code } }
    codes_by_look[look] = exemption.code
    by_code[exemption.code] = exemption
  }

  Exemptions { by_code }
}

// The position is among one file's codes, and counts from 1.
pub data UnknownCode { text: Text, position: Int }

pub fn Exemptions.unknown_codes(self, codes: [Text]) -> List<UnknownCode> {
  // Every code that isn't in the table is reported as written, with its position, and no other is.
  claim every at, code in codes {
    @by_code.has(code) or result.has(UnknownCode { text: code, position: at + 1 })
  }

  claim every unknown in result {
    codes.get(unknown.position - 1) == unknown.text and not @by_code.has(unknown.text)
  }

  var unknown = List<UnknownCode>()
  for at, code in codes {
    if not @by_code.has(code) { unknown.push(UnknownCode { text: code, position: at + 1 }) }
  }

  unknown
}

// Returns none if there are no codes or any is unknown, since an unknown one might be the
// strictest.
pub fn Exemptions.most_restrictive(self, codes: [Text]) -> Exemption? {
  claim (result is not none) == (codes.size > 0 and codes.all(code => @by_code.has(code)))
  claim if result is some(chosen) {
    any code in codes { @by_code.get(code) == chosen }
  }

  // No code on the file has a higher rank, or the same rank and a shorter ceiling.
  claim if result is some(chosen) {
    every code in codes {
      @by_code.get(code) is some(other)
        and other.rank <= chosen.rank
        and (other.rank < chosen.rank or chosen.ceiling_days <= other.ceiling_days)
    }
  }

  var strictest = try @by_code.get(try codes.first())
  for code in codes {
    exemption = try @by_code.get(code)
    if exemption.is_stricter_than(strictest) { strictest = exemption }
  }

  strictest
}

fn Exemption.is_stricter_than(self, other: Exemption) -> Bool {
  if @rank == other.rank { @ceiling_days < other.ceiling_days } else { @rank > other.rank }
}
