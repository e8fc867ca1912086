// Why each step of the matchup keeps its rules.
part of matchup

proof fn splitting_keeps_heads(matches: [Match], wolf: Animal) {
  spec linked = matches.filter(each => each.is_linked_to(wolf))
  spec others = matches.filter(each => not each.is_linked_to(wolf))
  claim old_heads(linked) + old_heads(others) == old_heads(matches)
  claim new_heads(linked) + new_heads(others) == new_heads(matches)

  if matches.size > 0 { splitting_keeps_heads(matches[..matches.size - 1], wolf) }
}

proof fn flattening_keeps_heads(matches: [Match]) {
  claim matches.flat_map(each => each.in_old).size == old_heads(matches)
  claim matches.flat_map(each => each.in_new).size == new_heads(matches)

  if matches.size > 0 { flattening_keeps_heads(matches[..matches.size - 1]) }
}

proof fn agreeing_makes_no_difference(matches: [Match]) {
  claim listed_difference(matches) == new_heads(matches) - old_heads(matches)

  if matches.size > 0 { agreeing_makes_no_difference(matches[..matches.size - 1]) }
}

proof fn starting_keeps_animals(in_old: [Animal]) {
  spec matches = in_old.map(animal => Match { in_old: [animal], in_new: [] })
  claim matches.flat_map(each => each.in_old) == in_old
  claim matches.flat_map(each => each.in_new).size == 0

  if in_old.size > 0 { starting_keeps_animals(in_old[..in_old.size - 1]) }
}

proof fn splitting_keeps_animals(matches: [Match], wolf: Animal) {
  spec linked = matches.filter(each => each.is_linked_to(wolf))
  spec others = matches.filter(each => not each.is_linked_to(wolf))
  claim is_permutation(
    others.flat_map(each => each.in_old) + linked.flat_map(each => each.in_old),
    matches.flat_map(each => each.in_old),
  )
  claim is_permutation(
    others.flat_map(each => each.in_new) + linked.flat_map(each => each.in_new),
    matches.flat_map(each => each.in_new),
  )

  if matches.size > 0 { splitting_keeps_animals(matches[..matches.size - 1], wolf) }
}

// `joined` has the wolf and the animals of the linked matches, and no others.
spec fn is_join(linked: [Match], wolf: Animal, joined: Match) -> Bool {
  (every animal: Animal {
    joined.in_old.has(animal) == any each in linked { each.in_old.has(animal) }
  })
    and (every other: Animal {
      joined.in_new.has(other) == (other == wolf or any each in linked { each.in_new.has(other) })
    })
}

proof fn flattening_is_join(linked: [Match], wolf: Animal, joined: Match) {
  require joined.in_old == linked.flat_map(each => each.in_old)
  require joined.in_new == linked.flat_map(each => each.in_new) + [wolf]
  claim is_join(linked, wolf, joined)
}

proof fn joining_is_linked(linked: [Match], wolf: Animal, joined: Match) {
  require is_join(linked, wolf, joined)
  require every each in linked { is_linked(each) and each.is_linked_to(wolf) }
  claim is_linked(joined)

  prove joined.in_new.has(wolf)
  prove every part: Match {
    if is_cut_off(joined, part) { is_on_one_side(joined, part, part.in_new.has(wolf)) }
  } by {
    prove every each in linked { is_on_one_side(each, part, part.in_new.has(wolf)) } by {
      prove is_cut_off(each, part)
    }
  }
}

proof fn joining_stays_separate(matches: [Match], wolf: Animal, joined: Match) {
  require are_separate(matches),
    is_join(matches.filter(each => each.is_linked_to(wolf)), wolf, joined)
  claim are_separate(matches.filter(each => not each.is_linked_to(wolf)) + [joined])

  linked = matches.filter(each => each.is_linked_to(wolf))
  others = matches.filter(each => not each.is_linked_to(wolf))
  prove every other in others { not reaches(other, joined) and not reaches(joined, other) } by {
    prove every each in linked {
      each != other and not reaches(other, each) and not reaches(each, other)
    }
  }
}
