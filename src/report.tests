import ./exemptions { UnknownCode }

// The report on one file that has `text` in its id, its origin and its code.
fn report_on(text: Str) -> Text {
  entry = Entry { line: 2, id: "F{text}", origin: "2000{text}", codes: ["A{text}"] }
  unknown = UnknownCode { text: "A{text}", position: 1 }
  file = File { entry, outcome: :rejected([:bad_origin, :unknown_code(unknown)]) }
  render(Window { first: 0, last: 0 }, [file], none)
}

test "each character that can't be seen is named, wherever the report has it" {
  for code in 0..=0x10ffff {
    c = Char.of(u32(code)) else continue
    is_unseen = c.is_space() or c.is_unsafe_to_print() or unicode.is_default_ignorable(c)
    if is_unseen and c != ' ' {
      expect report_on("{c}").count("<U+{code.hex(4).upper_ascii()}>") == 4
    }
  }
}

test "text that can be seen is left as it is" {
  text = each("-1 a", "é", "e\u{301}", "§", "文", "ש")
  expect report_on(text).count(text) == 4
}
