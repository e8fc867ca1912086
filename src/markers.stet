// A sample's genetic markers, written as in `120/124 - 98/98!`, where `-` couldn't be read and `!`
// was confirmed by the lab.

pub type Allele = Int where it >= 1

// The lengths of the two alleles at one marker, in either order.
pub data Marker { first: Allele, second: Allele, is_confirmed: Bool = false }

// One entry for each marker on the lab's panel.
pub type Markers = List<Marker?>

// What a row says of one marker. It gives alleles or `-`, or has `*` to keep the last result's.
pub type Entry = given(Marker?) | kept

pub data InvalidMarker { word: Text }

pub fn parse(text: Str) -> List<Entry> { text.words().map(word => parse_entry(word)) }

fn parse_entry(word: Str) -> Entry {
  if word == "*" { return :kept }
  if word == "-" { return :given(none) }
  marker = parse_marker(word) else fail InvalidMarker { word }
  :given(marker)
}

fn parse_marker(word: Str) -> Marker? {
  (first, second) = word.trim_suffix("!").cut('/')
  Marker {
    first: try parse_allele(first),
    second: try parse_allele(try second),
    is_confirmed: word.ends_with("!"),
  }
}

fn parse_allele(digits: Str) -> Allele? { Allele.of(try digits.parse_digits(10)) }

// Each `*` has something to stand for, in a last result of this size.
pub spec fn can_fill_in(entries: [Entry], last_size: Int) -> Bool {
  every at, entry in entries { entry is not :kept or at < last_size }
}

// These are the markers that the entries give, with those of `last` where they have `*`.
pub spec fn is_filled_in(markers: [Marker?], entries: [Entry], last: [Marker?]) -> Bool {
  markers.size == entries.size and every at, entry in entries {
    match entry {
      :given(marker) => markers[at] == marker
      :kept => at < last.size and markers[at] == last[at]
    }
  }
}

pub fn fill_in(entries: [Entry], last: [Marker?]) -> Markers? {
  claim (result is not none) == can_fill_in(entries, last.size)
  claim if result is some(filled) { is_filled_in(filled, entries, last) }

  var markers = Markers()
  for at, entry in entries {
    match entry {
      :given(marker) => markers.push(marker)
      :kept if at < last.size => markers.push(last[at])
      :kept => return none
    }
  }

  markers
}

pub fn format(markers: Markers) -> Text {
  markers.map(marker => if marker is some(m) { format_marker(m) } else { "-" }).join(" ")
}

fn format_marker(marker: Marker) -> Text {
  "{marker.first}/{marker.second}{if marker.is_confirmed { "!" } else { "" }}"
}

// Each marker's first allele and then each one's second, with 0 where a marker wasn't read.
pub type Lengths = List<Int>

pub fn lengths(markers: Markers) -> Lengths {
  claim result.size == 2 * markers.size
  claim every at, marker in markers {
    (result[at], result[markers.size + at])
      == if marker is some(m) { (Int(m.first), Int(m.second)) } else { (0, 0) }
  }

  markers.map(marker => Int(marker?.first else 0))
    + markers.map(marker => Int(marker?.second else 0))
}

pub fn count_read(markers: Markers) -> Int { markers.count(marker => marker is not none) }

// The shorter and the longer allele at this marker, if it was read. Markers are numbered from 1.
pub spec fn alleles(markers: Markers, number: Int) -> (Int, Int)? {
  if 1 <= number <= markers.size and markers[number - 1] is some(marker) {
    some((min(marker.first, marker.second), max(marker.first, marker.second)))
  } else {
    none
  }
}

pub spec fn disagree(first: Markers, second: Markers, number: Int) -> Bool {
  alleles(first, number) is some(ours)
    and alleles(second, number) is some(theirs)
    and ours != theirs
}

// The first has one allele twice at this marker, and the second has that allele and another.
pub spec fn has_half_of(first: Markers, second: Markers, number: Int) -> Bool {
  alleles(first, number) is some((a, b))
    and alleles(second, number) is some((c, d))
    and a == b
    and c != d
    and (a == c or a == d)
}

pub spec fn is_complete(markers: Markers) -> Bool {
  every number in 1..=markers.size { alleles(markers, number) is not none }
}

// One to five markers were read, so the sample came from some animal but can't show which.
pub fn is_poor(markers: Markers) -> Bool { 1 <= count_read(markers) <= 5 }

pub fn numbers(markers: Markers) -> List<Int> {
  claim every number: Int { result.has(number) == (1 <= number <= markers.size) }
  claim result.all_distinct(number => number)

  List.filled_by(markers.size, at => at + 1)
}

fn with_number(markers: Markers, number: Int) -> Marker? {
  if 1 <= number <= markers.size { markers[number - 1] } else { none }
}

pub fn is_read(markers: Markers, number: Int) -> Bool { with_number(markers, number) is not none }

pub fn is_confirmed(markers: Markers, number: Int) -> Bool {
  with_number(markers, number) is some(marker) and marker.is_confirmed
}

// Both results have this marker, and its alleles differ whichever way round they're taken.
pub fn differ_at(first: Markers, second: Markers, number: Int) -> Bool {
  claim result == disagree(first, second, number)

  ours = with_number(first, number) else return false
  theirs = with_number(second, number) else return false
  pair = (ours.first, ours.second)
  pair != (theirs.first, theirs.second) and pair != (theirs.second, theirs.first)
}

// The first result has what would be left of the second's marker, if one of its alleles were lost.
pub fn is_half_at(first: Markers, second: Markers, number: Int) -> Bool {
  claim result == has_half_of(first, second, number)

  ours = with_number(first, number) else return false
  theirs = with_number(second, number) else return false
  ours.first == ours.second and (ours.first == theirs.first) != (ours.first == theirs.second)
}

expect parse("120/124  - *") == [:given(Marker { first: 120, second: 124 }), :given(none), :kept]
expect fill_in(parse("1/2 - 3/3"), []).map(markers => count_read(markers)) == 2

test "a marker is two positive lengths" {
  word = each("120", "120/", "0/4", "-1/4", "1/2/3", "--", "1/99999999999999999999")
  expect parse("1/2 {word}") fails InvalidMarker { .. }
}

test "a * stands for a whole marker" {
  expect parse(each("*/124", "120/*", "*/*", "**", "*-")) fails InvalidMarker { .. }
}

test "only a reading can be confirmed, and only once" {
  expect parse("1/2!") == [:given(Marker { first: 1, second: 2, is_confirmed: true })]
  expect parse(each("-!", "*!", "1/2!!", "!", "1!/2", "!1/2", "1/!")) fails InvalidMarker { .. }
}

test "markers read back as they were written" (markers: Markers) {
  expect fill_in(parse(format(markers)), []) == markers
}
