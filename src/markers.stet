// A sample's genetic markers, and which of them the lab has read or confirmed.

// This has to equal MIN_SHARED_MARKERS in legacy/wolf_register.py, so that the poor samples are
// those that can't match anything. legacy.tests checks that it does.
const min_shared_markers = 6

pub type Allele = Int where it >= 1

// The lengths of the two alleles at one marker, in either order.
pub data Marker { first: Allele, second: Allele, is_confirmed: Bool = false }

// One entry for each marker on the lab's panel.
pub type Markers = List<Marker?>

pub fn count_read(markers: Markers) -> Int { markers.count(marker => marker is not none) }

// The shorter and the longer allele at this marker, if it was read. Markers are numbered from 1.
pub spec fn alleles(markers: Markers, number: Int) -> (Int, Int)? {
  if 1 <= number <= markers.size and markers[number - 1] is some(marker) {
    some((min(marker.first, marker.second), max(marker.first, marker.second)))
  } else {
    none
  }
}

pub spec fn is_complete(markers: Markers) -> Bool {
  every number in 1..=markers.size { alleles(markers, number) is not none }
}

// Some markers were read, so the sample came from some animal, but too few to show which.
pub fn is_poor(markers: Markers) -> Bool { 1 <= count_read(markers) < min_shared_markers }

pub fn numbers(markers: Markers) -> List<Int> {
  claim every number: Int { result.has(number) == (1 <= number <= markers.size) }
  claim result.all_distinct(number => number)

  List.filled_by(markers.size, at => at + 1)
}

pub fn with_number(markers: Markers, number: Int) -> Marker? {
  if 1 <= number <= markers.size { markers[number - 1] } else { none }
}

pub fn is_read(markers: Markers, number: Int) -> Bool { with_number(markers, number) is not none }

pub fn is_confirmed(markers: Markers, number: Int) -> Bool {
  with_number(markers, number) is some(marker) and marker.is_confirmed
}
