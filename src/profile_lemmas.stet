// Why counting differences, from either wolf's side, says whether two are well apart.
part of profile

proof fn counting_finds_four(first: Profile, second: Profile, found: List<Int>) {
  require every number: Int { found.has(number) == differs_at(first, second, number) }
  require found.all_distinct(number => number)
  claim (found.size >= 4) == differ_at_four(first, second)

  // No list of different markers at which they differ can be longer than the one that has them all.
  prove every numbers: List<Int> {
    if numbers.all_distinct(number => number) and every number in numbers { found.has(number) } {
      numbers.size <= found.size
    }
  } by {
    pigeonhole(numbers, number => number, found)
  }
}

pub proof fn apart_either_way(first: Profile, second: Profile) {
  claim is_well_apart(first, second) == is_well_apart(second, first)
}
