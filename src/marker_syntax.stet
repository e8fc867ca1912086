// How a file writes a result, as in `120/124 - 98/98! *`. A `-` couldn't be read, a `!` was
// confirmed by the lab, and a `*` is as it was in the last result.
import ./markers { Allele, Marker, Markers }

// What a row says of one marker. It gives alleles or `-`, or has `*` to keep the last result's.
pub type Entry = given(Marker?) | kept

pub data InvalidMarker { word: Text }

pub fn parse(text: Str) -> List<Entry> { text.words().map(word => parse_entry(word)) }

fn parse_entry(word: Str) -> Entry {
  if word == "*" { return :kept }
  if word == "-" { return :given(none) }
  marker = parse_marker(word) else fail InvalidMarker { word }
  :given(marker)
}

fn parse_marker(word: Str) -> Marker? {
  (first, second) = word.trim_suffix("!").cut('/')
  Marker {
    first: try parse_allele(first),
    second: try parse_allele(try second),
    is_confirmed: word.ends_with("!"),
  }
}

fn parse_allele(digits: Str) -> Allele? { Allele.of(try digits.parse_digits(10)) }

// Each `*` has something to stand for, in a last result of this size.
pub spec fn can_fill_in(entries: [Entry], last_size: Int) -> Bool {
  every at, entry in entries { entry is not :kept or at < last_size }
}

// These are the markers that the entries give, with those of `last` where they have `*`.
pub spec fn is_filled_in(markers: [Marker?], entries: [Entry], last: [Marker?]) -> Bool {
  markers.size == entries.size and every at, entry in entries {
    match entry {
      :given(marker) => markers[at] == marker
      :kept => at < last.size and markers[at] == last[at]
    }
  }
}

pub fn fill_in(entries: [Entry], last: [Marker?]) -> Markers? {
  claim (result is not none) == can_fill_in(entries, last.size)
  claim if result is some(filled) { is_filled_in(filled, entries, last) }

  var markers = Markers()
  for at, entry in entries {
    match entry {
      :given(marker) => markers.push(marker)
      :kept if at < last.size => markers.push(last[at])
      :kept => return none
    }
  }

  markers
}

pub fn format(markers: Markers) -> Text {
  markers.map(marker => if marker is some(m) { format_marker(m) } else { "-" }).join(" ")
}

fn format_marker(marker: Marker) -> Text {
  "{marker.first}/{marker.second}{if marker.is_confirmed { "!" } else { "" }}"
}

expect parse("120/124  - *") == [:given(Marker { first: 120, second: 124 }), :given(none), :kept]
expect fill_in(parse("1/2 - 3/3"), []).map(read => markers.count_read(read)) == 2

test "a marker is two positive lengths" {
  word = each("120", "120/", "0/4", "-1/4", "1/2/3", "--", "1/99999999999999999999")
  expect parse("1/2 {word}") fails InvalidMarker { .. }
}

test "a * stands for a whole marker" {
  expect parse(each("*/124", "120/*", "*/*", "**", "*-")) fails InvalidMarker { .. }
}

test "only a reading can be confirmed, and only once" {
  expect parse("1/2!") == [:given(Marker { first: 1, second: 2, is_confirmed: true })]
  expect parse(each("-!", "*!", "1/2!!", "!", "1!/2", "!1/2", "1/!")) fails InvalidMarker { .. }
}

test "markers read back as they were written" (markers: Markers) {
  expect fill_in(parse(format(markers)), []) == markers
}
