// How sure the head count is, and which samples would settle it.
import ./profile { Profile }
import ./register { Register }

// `may_be` has the firm wolves that this one isn't well apart from.
pub data Doubtful { wolf: Profile, may_be: List<Profile> }

pub data Doubts { firm: List<Profile>, doubtful: List<Doubtful> }

pub fn assess(register: Register) -> Doubts {
  wolves = profile.ranked(register)
  firm = keep_apart(wolves, (wolf, earlier) => wolf.is_well_apart(earlier))
  doubtful = wolves
    .filter(wolf => not firm.has(wolf))
    .map(wolf => Doubtful { wolf, may_be: firm.filter(other => not wolf.is_well_apart(other)) })

  Doubts { firm, doubtful }
}

pub fn Doubts.fewest(self) -> Int { @firm.size }

pub fn Doubts.most(self) -> Int { @firm.size + @doubtful.size }

// Takes the items in order, and keeps each one that's apart from all of those kept before it.
fn keep_apart<T: Copy>(items: [T], are_apart: pure fn(T, T) -> Bool) -> List<T> {
  var kept = List<T>()
  for item in items {
    if kept.all(earlier => are_apart(item, earlier)) { kept.push(item) }
  }

  kept
}
