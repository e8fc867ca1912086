// Matches up the two registers' animals by the samples that they share, and never by their labels.
import ./legacy { Animal }

// Animals that are linked by shared samples. Where the registers agree, each side has one.
pub data Match { in_old: List<Animal>, in_new: List<Animal> }

pub fn Match.is_agreed(self) -> Bool { @in_old.size == 1 and @in_new.size == 1 }

// How much this match adds to the new register's head count, compared with the old one's.
pub fn Match.difference(self) -> Int { @in_new.size - @in_old.size }

pub fn match_up(in_old: [Animal], in_new: [Animal]) -> List<Match> {
  var matches = in_old.map(animal => Match { in_old: [animal], in_new: [] })
  for wolf in in_new {
    var joined = Match { in_old: [], in_new: [] }, others = List<Match>()
    for each in take matches {
      if each.in_old.any(animal => share_a_sample(animal, wolf)) {
        joined.in_old.extend(each.in_old)
        joined.in_new.extend(each.in_new)
      } else {
        others.push(each)
      }
    }

    joined.in_new.push(wolf)
    others.push(joined)
    matches = others
  }

  matches
}

fn share_a_sample(first: Animal, second: Animal) -> Bool {
  first.samples.any(sample => second.samples.has(sample))
}
