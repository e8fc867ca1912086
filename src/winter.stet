// A winter of lab notices, and the CSV file that holds one:
//
//     date,sample,result
//     2026-11-02,S1,120/124 - 98/98
//     2026-12-14,S1,withdrawn
import csv
import system
import time
import unicode
import ./markers { Markers }

// A result for a sample that already has one replaces it.
pub type News = reported(Markers) | withdrawn

pub data Notice { date: time.Date, sample: Text, news: News }

pub data InvalidLine { line: Int, problem: Text }

InvalidLine is Shown {
  fn text(self) -> LogLine { "line {@line}: {system.unquoted_line(@problem)}" }
}

const columns: List<Text> = ["date", "sample", "result"]

data Row { line: Int, notice: Notice }

// Returns the notices by date, and in the file's order within a day. Every result has the same
// number of markers, and only a sample that has a result is withdrawn.
pub fn parse(text: Str) -> List<Notice> {
  var rows = read_rows(text) catch csv.ParseError(e) {
    fail InvalidLine { line: e.line, problem: "{e.kind.message()}" }
  }

  check_panel(rows)
  rows.sort_by(row => row.notice.date)
  check_withdrawals(rows)
  rows.map(row => row.notice)
}

fn read_rows(text: Str) -> List<Row> {
  var reader = csv.named_reader(text, ','), rows = List<Row>()
  if reader.names != columns {
    fail InvalidLine { line: 1, problem: "expected the heading {columns.join(",")}" }
  }

  while reader.next() {
    rows.push(Row { line: reader.line, notice: parse_notice(reader.row, reader.line) })
  }

  rows
}

fn parse_notice(cells: [Text], line: Int) -> Notice {
  date = time.Date.read(cells[0].trim())
    else fail InvalidLine { line, problem: "expected a date such as 2026-11-02" }

  sample = parse_name(cells[1])
    else fail InvalidLine { line, problem: "a sample's name has to be one word" }

  if cells[2].trim() == "withdrawn" { return Notice { date, sample, news: :withdrawn } }
  read = markers.parse(cells[2]) catch e {
    fail InvalidLine { line, problem: "expected a marker such as 120/124 or -, but found {e.word}" }
  }

  if read.is_empty() {
    fail InvalidLine { line, problem: "expected markers, or withdrawn" }
  }

  Notice { date, sample, news: :reported(read) }
}

// Both registers tell samples apart by their names' bytes, so each name gets just one spelling.
fn parse_name(cell: Str) -> Text? {
  typed = unicode.trim(cell).char_list()

  // Reports list samples with spaces between them.
  if typed.any(c => c.is_space() or c.is_unsafe_to_print()) { return none }
  visible = typed.filter(c => not unicode.is_default_ignorable(c))
  if visible.is_empty() { return none }
  unicode.nfc(visible.map(c => "{c}").join(""))
}

// Markers are compared by position, so a list with one left out would be compared wrongly.
fn check_panel(rows: [Row]) {
  var panel_size: Int? = none
  for row in rows {
    :reported(read) = row.notice.news else continue
    expected = panel_size else read.size
    if read.size != expected {
      problem = "expected {expected.with_noun("marker")} as above, but found {read.size}"
      fail InvalidLine { line: row.line, problem }
    }

    panel_size = expected
  }
}

fn check_withdrawals(rows: [Row]) {
  var standing = Set<Text>()
  for row in rows {
    sample = row.notice.sample
    match row.notice.news {
      :reported(_) => standing.add(sample)
      :withdrawn if standing.has(sample) => standing.swap_remove(sample)
      :withdrawn => {
        fail InvalidLine { line: row.line, problem: "{sample} has no result to withdraw" }
      }
    }
  }
}

pub fn format(notices: [Notice]) -> Text {
  var writer = csv.Writer.for_programs(',', line_ending: :lf)
  writer.write_row(columns)
  for notice in notices {
    news = match notice.news {
      :reported(read) => markers.format(read)
      :withdrawn => "withdrawn"
    }

    writer.write_row(["{notice.date}", notice.sample, news])
  }

  writer.take_text()
}
