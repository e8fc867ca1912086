const heading = "date,sample,result\n"
const valid = heading + "2026-11-02,Å1,120/124 -\n2026-12-14,Å1,withdrawn\n2026-12-14,Å1,- 9/9\n"

fn complaint(rows: Str) -> Text {
  _ = parse(heading + rows) catch e { return "{e}" }
  "accepted"
}

test "a winter reads back as it was written" {
  expect format(parse(valid)) == valid
  expect parse(heading).is_empty()
}

test "notices are put in order of date, and keep their order within a day" {
  rows = "9999-12-31,a,withdrawn\n2026-11-02,b,1/2\n2026-11-02,a,1/2\n"
  expect parse(heading + rows).map(notice => notice.sample) == ["b", "a", "a"]
}

test "the heading is required" {
  expect parse(each("", "2026-11-02,a,1/2\n")) fails InvalidLine { line: 1, .. }
}

test "a bad row is refused with its line" {
  expect complaint("2026-02-30,a,1/2") == "line 2: expected a date such as 2026-11-02"
  expect complaint("2026-11-02,a b,1/2") == "line 2: a sample's name has to be one word"
  expect complaint("2026-11-02,,1/2") == "line 2: a sample's name has to be one word"
  expect complaint("2026-11-02,\u{200b},1/2") == "line 2: a sample's name has to be one word"
  expect complaint("2026-11-02,a,") == "line 2: expected markers, or withdrawn"
  expect complaint("2026-11-02,a,12")
    == "line 2: expected a marker such as 120/124 or -, but found 12"
  expect complaint("2026-11-02,a").starts_with("line 2: ")
  expect complaint("2026-11-02,a,1/2 -\n2026-11-02,b,1/2")
    == "line 3: expected 2 markers as above, but found 1"
}

test "only a standing result can be withdrawn" {
  expect complaint("2026-11-02,a,1/2\n2026-11-01,a,withdrawn")
    == "line 3: a has no result to withdraw"
  expect complaint("2026-11-02,a,1/2\n2026-11-03,a,withdrawn\n2026-11-04,a,withdrawn")
    == "line 4: a has no result to withdraw"
}

test "a damaged file is refused, or else reads back" (position: u16, new_byte: u8?) {
  var bytes = copy valid.bytes
  index = Int(position) % bytes.size
  if new_byte is some(byte) { bytes[index] = byte } else { bytes.truncate(index) }
  notices = parse(bytes.utf8_lossy()) catch _ { return }
  expect parse(format(notices)) == notices
}

// A letter that a person sees, and two ways to type it.
table Letter | usual: Str | other: Str {
  a          | "A"        | "A"
  small_a    | "a"        | "a"
  a_ring     | "\u{c5}"   | "A\u{30a}"
  o_umlaut   | "\u{f6}"   | "o\u{308}"
  o_slash    | "\u{f8}"   | "\u{f8}"
  sami_c     | "\u{10d}"  | "c\u{30c}"
}

table Invisible    | typed: Str {
  nothing          | ""
  soft_hyphen      | "\u{ad}"
  zero_width_space | "\u{200b}"
  word_joiner      | "\u{2060}"
  byte_order_mark  | "\u{feff}"
}

data Keystroke { letter: Letter, is_usual: Bool, then: Invisible }

test "a name is read as it looks, however it was typed" (first: Keystroke, rest: List<Keystroke>) {
  var typed = "", seen = ""
  for key in [first] + rest {
    typed.add(if key.is_usual { key.letter.usual } else { key.letter.other })
    typed.add(key.then.typed)
    seen.add(key.letter.usual)
  }

  expect parse(heading + "2026-11-02,{typed},1/2").map(notice => notice.sample) == [seen]
}
