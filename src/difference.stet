// Where and how two results differ. The doubts need this, and Python only says whether they do.
import ./markers { Markers, with_number }
import ./rules

// Both results have this marker, and its alleles differ whichever way round they're taken.
pub fn differ_at(first: Markers, second: Markers, number: Int) -> Bool {
  claim result == rules.differ_at(first, second, number)

  ours = with_number(first, number) else return false
  theirs = with_number(second, number) else return false
  pair = (ours.first, ours.second)
  pair != (theirs.first, theirs.second) and pair != (theirs.second, theirs.first)
}

// The first result has what would be left of the second's marker, if one of its alleles were lost.
pub fn looks_like_lost_allele(first: Markers, second: Markers, number: Int) -> Bool {
  claim result == rules.looks_like_lost_allele(first, second, number)

  ours = with_number(first, number) else return false
  theirs = with_number(second, number) else return false
  ours.first == ours.second and (ours.first == theirs.first) != (ours.first == theirs.second)
}
