// Matches up the two registers' animals by the samples that they share, and never by their labels.
import ./legacy { Animal }

// Animals that are linked by shared samples. Where the registers agree, each side has one.
pub data Match { in_old: List<Animal>, in_new: List<Animal> }

pub fn Match.is_agreed(self) -> Bool { @in_old.size == 1 and @in_new.size == 1 }

// How much this match adds to the new register's head count, compared with the old one's.
pub fn Match.difference(self) -> Int { @in_new.size - @in_old.size }

pub fn match_up(in_old: [Animal], in_new: [Animal]) -> List<Match> {
  // The matches account for every head in both registers, and so for the whole difference.
  claim old_heads(result) == in_old.size
  claim new_heads(result) == in_new.size

  var matches = in_old.map(animal => Match { in_old: [animal], in_new: [] })
  for at, wolf in in_new {
    invariant old_heads(matches) == in_old.size
    invariant new_heads(matches) == at

    linked = matches.filter(each => each.is_linked_to(wolf))
    proof splitting_keeps_heads(matches, wolf)
    proof flattening_keeps_heads(linked)
    matches.retain(each => not each.is_linked_to(wolf))
    matches.push(Match {
      in_old: linked.flat_map(each => each.in_old),
      in_new: linked.flat_map(each => each.in_new) + [wolf],
    })
  }

  matches
}

fn Match.is_linked_to(self, wolf: Animal) -> Bool {
  @in_old.any(animal => animal.samples.any(sample => wolf.samples.has(sample)))
}

proof fn splitting_keeps_heads(matches: [Match], wolf: Animal) {
  spec linked = matches.filter(each => each.is_linked_to(wolf))
  spec others = matches.filter(each => not each.is_linked_to(wolf))
  claim old_heads(linked) + old_heads(others) == old_heads(matches)
  claim new_heads(linked) + new_heads(others) == new_heads(matches)

  if matches.size > 0 { splitting_keeps_heads(matches[..matches.size - 1], wolf) }
}

proof fn flattening_keeps_heads(matches: [Match]) {
  claim matches.flat_map(each => each.in_old).size == old_heads(matches)
  claim matches.flat_map(each => each.in_new).size == new_heads(matches)

  if matches.size > 0 { flattening_keeps_heads(matches[..matches.size - 1]) }
}

spec fn old_heads(matches: [Match]) -> Int { matches.sum(each => each.in_old.size) }
spec fn new_heads(matches: [Match]) -> Int { matches.sum(each => each.in_new.size) }
