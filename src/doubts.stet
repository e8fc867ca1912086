// How sure the head count is, and which samples would settle it.
import ./evidence { Sample }
import ./ledger { Standing }
import ./markers
import ./profile { Profile }
import ./register { Register }

// `may_be` has the firm wolves that this one isn't well apart from.
pub data Doubtful { wolf: Profile, may_be: List<Profile> }

// A sample that can't be any of the wolves. `same_as` is none if it's extra, and may be another
// wolf.
pub data Stray { sample: Sample, same_as: Sample? }

// A sample for the lab to run again, and the numbers of the markers that are wanted.
pub data Rerun { sample: Sample, numbers: List<Int> }

// One marker of one sample. Several doubts may call for the same one.
data Request { sample: Sample, number: Int }

pub data Doubts {
  firm: List<Profile>,
  doubtful: List<Doubtful>,
  strays: List<Stray>,
  reruns: List<Rerun>,
}

pub fn assess(register: Register) -> Doubts {
  wolves = profile.ranked(register)
  firm = keep_apart(wolves, (wolf, earlier) => wolf.is_well_apart(earlier))
  doubtful = wolves
    .filter(wolf => not firm.has(wolf))
    .map(wolf => Doubtful { wolf, may_be: firm.filter(other => not wolf.is_well_apart(other)) })

  Doubts { firm, doubtful, strays: strays(register), reruns: reruns(register, wolves, doubtful) }
}

pub fn Doubts.fewest(self) -> Int { @firm.size }

pub fn Doubts.most(self) -> Int {
  @firm.size + @doubtful.size + @strays.count(stray => stray.same_as is none)
}

// The strays, with the most complete first.
fn strays(register: Register) -> List<Stray> {
  evidence = register.evidence
  samples =
    register.ledger.ranked().filter(each => is_stray(register, each)).map(each => each.sample)
  extra = keep_apart(samples, (sample, earlier) => evidence.are_conflicting(sample, earlier))
  samples.map(sample => {
    if extra.has(sample) { return Stray { sample, same_as: none } }
    Stray {
      sample,
      same_as: extra.first_where(other => not evidence.are_conflicting(sample, other)),
    }
  })
}

// No sample conflicts with its own wolf, so a stray is always unresolved.
fn is_stray(register: Register, standing: Standing) -> Bool {
  markers.count_read(standing.markers) > 0 and register.roster.wolves.all(wolf => {
    wolf.samples.any(other => register.evidence.are_conflicting(standing.sample, other))
  })
}

// Takes the items in order, and keeps each one that's apart from all of those kept before it.
fn keep_apart<T: Copy>(items: [T], are_apart: pure fn(T, T) -> Bool) -> List<T> {
  var kept = List<T>()
  for item in items {
    if kept.all(earlier => are_apart(item, earlier)) { kept.push(item) }
  }

  kept
}

fn reruns(register: Register, wolves: [Profile], doubtful: [Doubtful]) -> List<Rerun> {
  var requests = Set<Request>()
  for each in doubtful {
    for firm in each.may_be { requests.extend(to_settle(each.wolf, firm)) }
  }

  standing = register.ledger.standing()
  placed = register.placed()
  for each in standing {
    if placed.has(each.sample) { continue }
    requests.extend(to_place(register, wolves, each))
    if is_stray(register, each) { requests.extend(to_complete(each)) }
  }

  standing
    .map(each => Rerun {
      sample: each.sample,
      numbers: markers.numbers(each.markers)
        .filter(number => requests.has(Request { sample: each.sample, number })),
    })
    .filter(rerun => not rerun.numbers.is_empty())
}

// What would show whether a doubtful wolf is this firm one.
fn to_settle(doubtful: Profile, firm: Profile) -> List<Request> {
  number = doubtful.differences(firm).first() else return to_complete(doubtful.most_complete())
  lone_reading(doubtful, number) + lone_reading(firm, number)
}

// The sample that has this marker, if no other of the wolf's samples bears it out.
fn lone_reading(wolf: Profile, number: Int) -> List<Request> {
  [only] = wolf.readings(number) else return []
  [Request { sample: only.sample, number }]
}

// The markers that would choose between the wolves that a sample fits, if it fits several.
fn to_place(register: Register, wolves: [Profile], standing: Standing) -> List<Request> {
  :fits_several(labels) = register.reason(standing.sample) else return []
  fitted = wolves.filter(wolf => labels.has(wolf.label))
  markers.numbers(standing.markers)
    .filter(number => profile.any_differ_at(fitted, number))
    .map(number => Request { sample: standing.sample, number })
}

fn to_complete(standing: Standing) -> List<Request> {
  markers.numbers(standing.markers)
    .filter(number => not markers.is_read(standing.markers, number))
    .map(number => Request { sample: standing.sample, number })
}
