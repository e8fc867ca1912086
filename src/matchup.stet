// Matches up the two registers' animals by the samples that they share, and never by their labels.
part matchup_lemmas

import ./legacy { Animal }

// Animals that are linked by shared samples. Where the registers agree, each side has one.
pub data Match { in_old: List<Animal>, in_new: List<Animal> }

pub fn Match.is_agreed(self) -> Bool { @in_old.size == 1 and @in_new.size == 1 }

// How much this match adds to the new register's head count, compared with the old one's.
pub fn Match.difference(self) -> Int { @in_new.size - @in_old.size }

pub fn match_up(in_old: [Animal], in_new: [Animal]) -> List<Match> {
  // The matches account for every head in both registers, and so for the whole difference.
  claim old_heads(result) == in_old.size
  claim new_heads(result) == in_new.size
  claim listed_difference(result) == in_new.size - in_old.size

  // Each animal is in just one match, on its own register's side.
  claim is_permutation(result.flat_map(each => each.in_old), in_old)
  claim is_permutation(result.flat_map(each => each.in_new), in_new)

  // Animals are in the same match if a chain of shared samples links them, and only then.
  claim are_separate(result)
  claim every each in result { is_linked(each) }

  var matches = in_old.map(animal => Match { in_old: [animal], in_new: [] })
  proof starting_keeps_animals(in_old)
  for at, wolf in in_new {
    invariant old_heads(matches) == in_old.size
    invariant new_heads(matches) == at
    invariant is_permutation(matches.flat_map(each => each.in_old), in_old)
    invariant is_permutation(matches.flat_map(each => each.in_new), in_new[..at])
    invariant are_separate(matches)
    invariant every each in matches { is_linked(each) }

    linked = matches.filter(each => each.is_linked_to(wolf))
    joined = Match {
      in_old: linked.flat_map(each => each.in_old),
      in_new: linked.flat_map(each => each.in_new) + [wolf],
    }

    proof splitting_keeps_heads(matches, wolf)
    proof flattening_keeps_heads(linked)
    proof splitting_keeps_animals(matches, wolf)
    proof flattening_is_join(linked, wolf, joined)
    proof joining_is_linked(linked, wolf, joined)
    proof joining_stays_separate(matches, wolf, joined)
    matches.retain(each => not each.is_linked_to(wolf))
    prove (matches + [joined]).flat_map(each => each.in_old)
      == matches.flat_map(each => each.in_old) + joined.in_old
    matches.push(joined)
  }

  proof agreeing_makes_no_difference(matches)
  matches
}

fn Match.is_linked_to(self, wolf: Animal) -> Bool {
  claim result == any animal in @in_old { share_a_sample(animal, wolf) }

  @in_old.any(animal => animal.samples.any(sample => wolf.samples.has(sample)))
}

spec fn old_heads(matches: [Match]) -> Int { matches.sum(each => each.in_old.size) }
spec fn new_heads(matches: [Match]) -> Int { matches.sum(each => each.in_new.size) }

// What the report lists, which leaves out the matches on which the registers agree.
spec fn listed_difference(matches: [Match]) -> Int {
  matches.filter(each => not each.is_agreed()).sum(each => each.difference())
}

spec fn share_a_sample(animal: Animal, wolf: Animal) -> Bool {
  any sample in animal.samples { wolf.samples.has(sample) }
}

// An old animal of the first match shares a sample with a new one of the second.
spec fn reaches(first: Match, second: Match) -> Bool {
  any animal in first.in_old {
    any wolf in second.in_new { share_a_sample(animal, wolf) }
  }
}

spec fn are_separate(matches: [Match]) -> Bool {
  every first in matches {
    every second in matches { first == second or not reaches(first, second) }
  }
}

// None of the animals in `part` shares a sample with one in the rest of the match.
spec fn is_cut_off(whole: Match, part: Match) -> Bool {
  every animal in whole.in_old {
    every wolf in whole.in_new {
      if share_a_sample(animal, wolf) { part.in_old.has(animal) == part.in_new.has(wolf) }
    }
  }
}

// Every animal of the match is in `part` if `is_inside`, and otherwise none is.
spec fn is_on_one_side(whole: Match, part: Match, is_inside: Bool) -> Bool {
  (every animal in whole.in_old { part.in_old.has(animal) == is_inside })
    and (every wolf in whole.in_new { part.in_new.has(wolf) == is_inside })
}

// The match has an animal, and can't be cut in two without parting two that share a sample.
spec fn is_linked(whole: Match) -> Bool {
  opaque

  whole.in_old.size + whole.in_new.size > 0 and every part: Match {
    if is_cut_off(whole, part) {
      is_on_one_side(whole, part, true) or is_on_one_side(whole, part, false)
    }
  }
}
