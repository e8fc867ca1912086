// How sure the head count is, and which samples would settle it.
import ./evidence { Sample }
import ./ledger { Standing }
import ./markers
import ./profile { Profile }
import ./register { Register }

// `may_be` has the firm wolves that this one isn't well apart from.
pub data Doubtful { wolf: Profile, may_be: List<Profile> }

// A sample that can't be any of the wolves. `same_as` is none if it's extra, and may be another
// wolf.
pub data Stray { sample: Sample, same_as: Sample? }

pub data Doubts { firm: List<Profile>, doubtful: List<Doubtful>, strays: List<Stray> }

pub fn assess(register: Register) -> Doubts {
  wolves = profile.ranked(register)
  firm = keep_apart(wolves, (wolf, earlier) => wolf.is_well_apart(earlier))
  doubtful = wolves
    .filter(wolf => not firm.has(wolf))
    .map(wolf => Doubtful { wolf, may_be: firm.filter(other => not wolf.is_well_apart(other)) })

  Doubts { firm, doubtful, strays: strays(register) }
}

pub fn Doubts.fewest(self) -> Int { @firm.size }

pub fn Doubts.most(self) -> Int {
  @firm.size + @doubtful.size + @strays.count(stray => stray.same_as is none)
}

// The strays, with the most complete first.
fn strays(register: Register) -> List<Stray> {
  evidence = register.evidence
  samples =
    register.ledger.ranked().filter(each => is_stray(register, each)).map(each => each.sample)
  extra = keep_apart(samples, (sample, earlier) => evidence.are_conflicting(sample, earlier))
  samples.map(sample => {
    if extra.has(sample) { return Stray { sample, same_as: none } }
    Stray {
      sample,
      same_as: extra.first_where(other => not evidence.are_conflicting(sample, other)),
    }
  })
}

// No sample conflicts with its own wolf, so a stray is always unresolved.
fn is_stray(register: Register, standing: Standing) -> Bool {
  markers.count_read(standing.markers) > 0 and register.roster.wolves.all(wolf => {
    wolf.samples.any(other => register.evidence.are_conflicting(standing.sample, other))
  })
}

// Takes the items in order, and keeps each one that's apart from all of those kept before it.
fn keep_apart<T: Copy>(items: [T], are_apart: pure fn(T, T) -> Bool) -> List<T> {
  var kept = List<T>()
  for item in items {
    if kept.all(earlier => are_apart(item, earlier)) { kept.push(item) }
  }

  kept
}
