import random
import ./helpers
import ./marker_syntax

const heading = "date,sample,result\n"
const valid = heading + "2026-11-02,Å1,120/124 -\n2026-12-14,Å1,withdrawn\n2026-12-14,Å1,- 9/9\n"

fn complaint(rows: Str) -> Text {
  _ = parse(heading + rows) catch e { return "{e}" }
  "accepted"
}

test "a winter reads back as it was written" {
  expect format(parse(valid)) == valid
  expect parse(heading).is_empty()
}

test "notices are put in order of date, and keep their order within a day" {
  rows = "9999-12-31,a,withdrawn\n2026-11-02,b,1/2\n2026-11-02,a,1/2\n"
  expect parse(heading + rows).map(notice => notice.sample) == ["b", "a", "a"]
}

test "the heading is required" {
  expect parse(each("", "2026-11-02,a,1/2\n")) fails InvalidLine { line: 1, .. }
}

test "a bad row is refused with its line" {
  expect complaint("2026-02-30,a,1/2") == "line 2: expected a date such as 2026-11-02"
  expect complaint("2026-11-02,a b,1/2") == "line 2: a sample's name has to be one word"
  expect complaint("2026-11-02,,1/2") == "line 2: a sample's name has to be one word"
  expect complaint("2026-11-02,\u{200b},1/2") == "line 2: a sample's name has to be one word"
  expect complaint("2026-11-02,a,") == "line 2: expected markers, or withdrawn"
  expect complaint("2026-11-02,a,12")
    == "line 2: expected a marker such as 120/124, 120/124!, - or *, but found \"12\""
  expect complaint("2026-11-02,a").starts_with("line 2: ")
  expect complaint("2026-11-02,a,1/2 -\n2026-11-02,b,1/2")
    == "line 3: expected 2 markers as above, but found 1"
}

test "only a standing result can be withdrawn" {
  expect complaint("2026-11-02,a,1/2\n2026-11-01,a,withdrawn")
    == "line 3: a has no result to withdraw"
  expect complaint("2026-11-02,a,1/2\n2026-11-03,a,withdrawn\n2026-11-04,a,withdrawn")
    == "line 4: a has no result to withdraw"
}

fn written_out(rows: Str) -> Text { format(parse(heading + rows)).trim_prefix(heading) }

test "a * keeps its own sample's marker as it was written, read or not" {
  first = "2026-11-02,a,2/1 - 3/3 4/4\n2026-11-03,b,5/5 5/5 5/5 5/5\n"
  expect written_out(first + "2026-11-04,a,* * - 6/6") == first + "2026-11-04,a,2/1 - - 6/6\n"
}

test "a * finds its sample, whichever way the name was typed" {
  expect written_out("2026-11-02,\u{c5},1/2\n2026-11-03,A\u{30a},*")
    == "2026-11-02,\u{c5},1/2\n2026-11-03,\u{c5},1/2\n"
}

test "a sample's first result can't have a *" {
  refusal = "a has no result for * to stand for"
  expect complaint("2026-11-02,b,1/2 -\n2026-11-03,a,1/2 *") == "line 3: {refusal}"
  expect complaint("9999-12-31,a,1/2\n2026-11-02,a,*") == "line 3: {refusal}"
  expect complaint("2026-11-02,a,*\n2026-11-02,a,1/2") == "line 2: {refusal}"
}

test "a * doesn't bring back a withdrawn result" {
  withdrawn = "2026-11-02,a,1/2 3/3\n2026-11-03,a,withdrawn\n"
  expect complaint(withdrawn + "2026-11-04,a,4/4 *") == "line 4: a has no result for * to stand for"

  again = withdrawn + "2026-11-04,a,4/4 -\n"
  expect written_out(again + "2026-11-05,a,* *") == again + "2026-11-05,a,4/4 -\n"
}

test "a * is one marker of its row" {
  expect complaint("2026-11-02,a,1/2 -\n2026-11-03,a,*")
    == "line 3: expected 2 markers as above, but found 1"
  expect complaint("2026-11-02,a,1/2 -\n2026-11-03,a,* * *")
    == "line 3: expected 2 markers as above, but found 3"
  expect complaint("2026-11-02,a,1/2\n2026-11-03,a,*/124")
    == "line 3: expected a marker such as 120/124, 120/124!, - or *, but found \"*/124\""
}

test "a winter reads the same with * for any markers that didn't change" (seed: u64) {
  notices = helpers.tangled_winter(seed)
  var rng = random.new(seed), days = Map<Text, Text>()
  for at, notice in notices {
    var words: List<Text> = ["withdrawn"]
    if notice.news is :reported(read) {
      words = read.map(marker => marker_syntax.format([marker]))
      last = notices[..at].last_where(earlier => earlier.sample == notice.sample)
      if last?.news is some(:reported(before)) {
        for i, marker in read {
          if marker == before[i] and rng.chance(0.8) { words[i] = "*" }
        }
      }
    }

    date = "{notice.date}"
    days.get_or_insert(date, "").add("{date},{notice.sample},{words.join(" ")}\n")
  }

  var shuffled = days.values()
  rng.shuffle(edit shuffled)
  rows = shuffled.join("")
  expect rows.has('*')
  expect parse(heading + rows) == notices
}

test "a damaged file is refused, or else reads back" (position: u16, new_byte: u8?) {
  text = valid + each("", "2027-01-25,Å1,1/2 *\n")
  var bytes = copy text.bytes
  index = Int(position) % bytes.size
  if new_byte is some(byte) { bytes[index] = byte } else { bytes.truncate(index) }
  notices = parse(bytes.utf8_lossy()) catch _ { return }
  expect parse(format(notices)) == notices
}

// A letter that a person sees, and two ways to type it.
table Letter | usual: Str | other: Str {
  a          | "A"        | "A"
  small_a    | "a"        | "a"
  a_ring     | "\u{c5}"   | "A\u{30a}"
  o_umlaut   | "\u{f6}"   | "o\u{308}"
  o_slash    | "\u{f8}"   | "\u{f8}"
  sami_c     | "\u{10d}"  | "c\u{30c}"
}

table Invisible    | typed: Str {
  nothing          | ""
  soft_hyphen      | "\u{ad}"
  zero_width_space | "\u{200b}"
  word_joiner      | "\u{2060}"
  byte_order_mark  | "\u{feff}"
}

data Keystroke { letter: Letter, is_usual: Bool, then: Invisible }

test "a name is read as it looks, however it was typed" (first: Keystroke, rest: List<Keystroke>) {
  var typed = "", seen = ""
  for key in [first] + rest {
    typed.add(if key.is_usual { key.letter.usual } else { key.letter.other })
    typed.add(key.then.typed)
    seen.add(key.letter.usual)
  }

  expect parse(heading + "2026-11-02,{typed},1/2").map(notice => notice.sample) == [seen]
}

// Each word is one name, and each line has those that differ only in capitals. No single character
// is a capital J with a caron.
const spellings = """
  s1 S1
  s2 S2
  asen ASEN
  åsen Åsen ÅSEN
  ørö Ørö ørÖ
  čáŋ ČÁŊ
  \u{1f0} J\u{30c}
  """

test "a file is refused at the first line that has a name's second spelling, if any" (seed: u64) {
  families = spellings.lines().map(line => line.words().list())
  var rng = random.new(seed), rows = "", first_seen = Map<Int, Text>(), refusal: Text? = none
  for _ in 0..6 {
    family = rng.below(families.size)
    name = families[family][rng.below(families[family].size)]
    first = first_seen.get_or_insert(family, name)
    if first != name and refusal is none {
      refusal = "line {rows.count("\n") + 2}: {name} and {first} differ only in capitals"
    }

    date = helpers.day(rng.below(5))
    rows.add("{date},{if rng.chance(0.5) { unicode.nfd(name) } else { name }},1/2\n")
    if rng.chance(0.3) { rows.add("{date},{name},withdrawn\n") }
  }

  expect complaint(rows) == (refusal else "accepted")
}
