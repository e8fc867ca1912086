// A winter of lab notices, and the CSV file that holds one:
//
//     date,sample,result
//     2026-11-02,S1,120/124 - 98/98
//     2026-11-23,S1,* 141/145 *
//     2026-12-14,S1,withdrawn
import csv
import system
import time
import unicode
import ./marker_syntax { Entry }
import ./markers { Markers }

// A result for a sample that already has one replaces it.
pub type News = reported(Markers) | withdrawn

pub data Notice { date: time.Date, sample: Text, news: News }

pub data InvalidLine { line: Int, problem: Text }

InvalidLine is Shown {
  fn text(self) -> LogLine { "line {@line}: {system.unquoted_line(@problem)}" }
}

const columns: List<Text> = ["date", "sample", "result"]

// A notice as the file has it, before any `*` is filled in.
data Row { line: Int, date: time.Date, sample: Text, news: WrittenNews }
type WrittenNews = reported(List<Entry>) | withdrawn

// Returns the notices by date, and in the file's order within a day. Every result has the same
// number of markers, no two names differ only in capitals, and only a sample that has a result is
// withdrawn.
pub fn parse(text: Str) -> List<Notice> {
  var rows = read_rows(text) catch csv.ParseError(e) {
    fail InvalidLine { line: e.line, problem: "{e.kind.message()}" }
  }

  check_panel(rows)
  check_capitals(rows)
  rows.sort_by(row => row.date)
  to_notices(rows)
}

fn read_rows(text: Str) -> List<Row> {
  var reader = csv.named_reader(text, ','), rows = List<Row>()
  if reader.names != columns {
    fail InvalidLine { line: 1, problem: "expected the heading {columns.join(",")}" }
  }

  while reader.next() { rows.push(parse_row(reader.row, reader.line)) }
  rows
}

fn parse_row(cells: [Text], line: Int) -> Row {
  date = time.Date.read(cells[0].trim())
    else fail InvalidLine { line, problem: "expected a date such as 2026-11-02" }

  sample = parse_name(cells[1])
    else fail InvalidLine { line, problem: "a sample's name has to be one word" }

  if cells[2].trim() == "withdrawn" { return Row { line, date, sample, news: :withdrawn } }
  entries = marker_syntax.parse(cells[2]) catch e {
    problem = "expected a marker such as 120/124, 120/124!, - or *, but found \"{e.word}\""
    fail InvalidLine { line, problem }
  }

  if entries.is_empty() {
    fail InvalidLine { line, problem: "expected markers, or withdrawn" }
  }

  Row { line, date, sample, news: :reported(entries) }
}

// Both registers tell samples apart by their names' bytes, so each name gets just one spelling.
fn parse_name(cell: Str) -> Text? {
  typed = unicode.trim(cell).char_list()

  // Reports list samples with spaces between them.
  if typed.any(c => c.is_space() or c.is_unsafe_to_print()) { return none }
  visible = typed.filter(c => not unicode.is_default_ignorable(c))
  if visible.is_empty() { return none }
  unicode.nfc(visible.map(c => "{c}").join(""))
}

// Markers are compared by position, so a list with one left out would be compared wrongly.
fn check_panel(rows: [Row]) {
  var panel_size: Int? = none
  for row in rows {
    :reported(entries) = row.news else continue
    expected = panel_size else entries.size
    if entries.size != expected {
      problem = "expected {expected.with_noun("marker")} as above, but found {entries.size}"
      fail InvalidLine { line: row.line, problem }
    }

    panel_size = expected
  }
}

// A correction for S1 that's typed s1 would leave the wrong result standing, as another sample.
// The rows are in the file's order.
fn check_capitals(rows: [Row]) {
  var first_spellings = Map<Text, Text>()
  for row in rows {
    first = first_spellings.get_or_insert(unicode.name_key(row.sample), row.sample)
    if first != row.sample {
      problem = "{row.sample} and {first} differ only in capitals"
      fail InvalidLine { line: row.line, problem }
    }
  }
}

// The result that stands for a sample after these notices. No other sample's have a say.
spec fn result_after(notices: [Notice], sample: Str) -> Markers? {
  last = notices.last() else return none
  if last.sample != sample { return result_after(notices[..notices.size - 1], sample) }
  if last.news is :reported(read) { some(read) } else { none }
}

// The notice says what the row does, with the standing result's marker for each `*`.
spec fn writes_out(notice: Notice, row: Row, standing: Markers?) -> Bool {
  notice.date == row.date and notice.sample == row.sample and says(notice.news, row, standing)
}

spec fn says(news: News, row: Row, standing: Markers?) -> Bool {
  match row.news {
    :reported(entries) =>
      news is :reported(read) and marker_syntax.is_filled_in(read, entries, standing else [])
    :withdrawn => news is :withdrawn
  }
}

// The number of markers in the sample's last row, unless it has none or that's a withdrawal.
spec fn size_after(rows: [Row], sample: Str) -> Int? {
  last = rows.last() else return none
  if last.sample != sample { return size_after(rows[..rows.size - 1], sample) }
  if last.news is :reported(entries) { some(entries.size) } else { none }
}

// A `*` or a withdrawal needs a result that stands.
spec fn is_allowed(row: Row, standing_size: Int?) -> Bool {
  match row.news {
    :reported(entries) => marker_syntax.can_fill_in(entries, standing_size else 0)
    :withdrawn => standing_size is not none
  }
}

// Reads each row against the result that stands for its sample. A withdrawn result doesn't stand,
// so no `*` can bring it back.
fn to_notices(take rows: List<Row>) -> List<Notice> {
  claim succeeds == every at, row in rows { is_allowed(row, size_after(rows[..at], row.sample)) }
  claim if succeeds {
    result.size == rows.size and every at, row in rows {
      writes_out(result[at], row, result_after(result[..at], row.sample))
    }
  }

  var notices = List<Notice>(), standing = Map<Text, Markers>()
  for done, row in take rows {
    invariant notices.size == done
    invariant every sample: Text { standing.get(sample) == result_after(notices, sample) }
    invariant every sample: Text {
      standing.get(sample)?.size == size_after((old rows)[..done], sample)
    }

    invariant every at in 0..done {
      is_allowed((old rows)[at], size_after((old rows)[..at], (old rows)[at].sample))
    }

    invariant every at in 0..done {
      writes_out(notices[at], (old rows)[at], result_after(notices[..at], (old rows)[at].sample))
    }

    news = news_of(row, standing.get(row.sample))
    match news {
      :reported(read) => standing[row.sample] = read
      :withdrawn => _ = standing.swap_remove(row.sample)
    }

    notices.push(Notice { date: row.date, sample: row.sample, news })
  }

  notices
}

fn news_of(row: Row, standing: Markers?) -> News {
  claim succeeds == is_allowed(row, standing?.size)
  claim if succeeds { says(result, row, standing) }

  match row.news {
    :reported(entries) => {
      read = marker_syntax.fill_in(entries, standing else []) else {
        problem = "{row.sample} has no result for * to stand for"
        fail InvalidLine { line: row.line, problem }
      }

      :reported(read)
    }
    :withdrawn if standing is not none => :withdrawn
    :withdrawn => {
      fail InvalidLine { line: row.line, problem: "{row.sample} has no result to withdraw" }
    }
  }
}

pub fn format(notices: [Notice]) -> Text {
  var writer = csv.Writer.for_programs(',', line_ending: :lf)
  writer.write_row(columns)
  for notice in notices {
    news = match notice.news {
      :reported(read) => marker_syntax.format(read)
      :withdrawn => "withdrawn"
    }

    writer.write_row(["{notice.date}", notice.sample, news])
  }

  writer.take_text()
}
