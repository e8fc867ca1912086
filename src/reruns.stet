// What the lab should run again to settle the doubts.
part reruns_lemmas

import ./evidence { Group, Sample }
import ./firmness { Doubtful }
import ./ledger { Ledger, Standing }
import ./markers
import ./profile { Profile, differs_at, is_well_apart }
import ./register { Register }
import ./rules
import ./strays { Stray }

// A sample for the lab to run again, and the numbers of the markers that are wanted.
pub data Rerun { sample: Sample, numbers: List<Int> }

// One marker of one sample. Several doubts may call for the same one.
data Request { sample: Sample, number: Int }

// What a proof can't know of Python: results that differ nowhere don't conflict, and if one is
// complete and the other has enough markers, they match.
pub spec fn verdicts_follow_markers(register: Register) -> Bool {
  every a: Sample {
    every b: Sample {
      if register.ledger.result(a) is some(first)
          and register.ledger.result(b) is some(second)
          and every number: Int { not rules.differ_at(first, second, number) } {
        register.evidence.verdict(a, b) != :conflicting
          and if markers.is_complete(first) and register.evidence.verdict(b, b) == :matching {
            register.evidence.verdict(a, b) == :matching
          }
      }
    }
  }
}

// These are two of the register's wolves, and they aren't well apart.
spec fn may_be_one_wolf(register: Register, first: Profile, second: Profile) -> Bool {
  first.label != second.label
    and not is_well_apart(first, second)
    and (any wolf in register.roster.wolves { first.describes(register.ledger, wolf) })
    and any wolf in register.roster.wolves { second.describes(register.ledger, wolf) }
}

// For each doubtful wolf and each firm one that it may be, a sample of one or the other is run.
pub spec fn ask_about_each_doubt(all: [Rerun], doubtful: [Doubtful]) -> Bool {
  every each in doubtful {
    every firm in each.may_be {
      any rerun in all { each.wolf.holds(rerun.sample) or firm.holds(rerun.sample) }
    }
  }
}

// The lab is only asked for a sample that stands, only once, and never with no markers.
pub spec fn ask_once_for_what_stands(ledger: Ledger, all: [Rerun]) -> Bool {
  all.all_distinct(rerun => rerun.sample) and every rerun in all {
    ledger.result(rerun.sample) is not none and not rerun.numbers.is_empty()
  }
}

pub spec fn ask_for_nothing_confirmed(ledger: Ledger, all: [Rerun]) -> Bool {
  every rerun in all {
    ledger.result(rerun.sample) is some(read)
      and every number in rerun.numbers { not markers.is_confirmed(read, number) }
  }
}

spec fn asks_for(all: [Rerun], request: Request) -> Bool {
  any rerun in all {
    rerun.sample == request.sample and rerun.numbers.has(request.number)
  }
}

// The sample stands, and lacks this marker.
spec fn is_gap(ledger: Ledger, request: Request) -> Bool {
  ledger.result(request.sample) is some(read)
    and 1 <= request.number <= read.size
    and markers.alleles(read, request.number) is none
}

// The lab is asked for every marker that this sample lacks.
pub spec fn ask_to_complete(ledger: Ledger, all: [Rerun], sample: Sample) -> Bool {
  every request: Request {
    if request.sample == sample and is_gap(ledger, request) { asks_for(all, request) }
  }
}

pub fn choose_reruns(
  register: Register,
  wolves: [Profile],
  doubtful: [Doubtful],
  strays: [Stray],
  poor: [Sample],
) -> List<Rerun> {
  proved require every each in doubtful {
    every firm in each.may_be { may_be_one_wolf(register, each.wolf, firm) }
  }

  claim if verdicts_follow_markers(register) { ask_about_each_doubt(result, doubtful) }
  claim every sample in poor { ask_to_complete(register.ledger, result, sample) }
  claim ask_once_for_what_stands(register.ledger, result)
  claim ask_for_nothing_confirmed(register.ledger, result)

  incomplete = Set.of(poor + strays.map(stray => stray.sample))
  var wanted = wolf_requests(doubtful)
  wanted.extend(sample_requests(register, wolves, incomplete))
  all = by_sample(register.ledger, wanted)
  proof looking_into_asks_the_lab(register, doubtful, wanted, all)
  all
}

// The marker is on the panel, and the lab hasn't confirmed it.
spec fn is_open(read: markers.Markers, number: Int) -> Bool {
  1 <= number <= read.size and not markers.is_confirmed(read, number)
}

// The request is for an open marker of one of the wolf's samples.
spec fn is_about(request: Request, wolf: Profile) -> Bool {
  any each in wolf.results {
    each.sample == request.sample and is_open(each.markers, request.number)
  }
}

// The doubtful wolf has a complete sample, and yet doesn't differ from the firm one.
spec fn has_nothing_to_run(doubtful: Profile, firm: Profile) -> Bool {
  (every number: Int { not differs_at(doubtful, firm, number) })
    and any each in doubtful.results { markers.is_complete(each.markers) }
}

spec fn is_looked_into(doubtful: Profile, firm: Profile, wanted: Set<Request>) -> Bool {
  is_well_apart(doubtful, firm)
    or has_nothing_to_run(doubtful, firm)
    or any request in wanted { is_about(request, doubtful) or is_about(request, firm) }
}

// What would show whether each doubtful wolf is a firm one.
fn wolf_requests(doubtful: [Doubtful]) -> Set<Request> {
  claim every each in doubtful {
    every firm in each.may_be { is_looked_into(each.wolf, firm, result) }
  }

  var wanted = Set<Request>()
  for at, each in doubtful {
    for next, firm in each.may_be {
      invariant every done in doubtful[..at] {
        every other in done.may_be { is_looked_into(done.wolf, other, wanted) }
      }

      invariant every done in each.may_be[..next] { is_looked_into(each.wolf, done, wanted) }

      settling = to_settle(each.wolf, firm)
      wanted.extend(settling)
      prove if settling.size > 0 { wanted.has(settling[0]) }
    }
  }

  wanted
}

// What would show whether a doubtful wolf is this firm one.
fn to_settle(doubtful: Profile, firm: Profile) -> List<Request> {
  claim is_well_apart(doubtful, firm) or has_nothing_to_run(doubtful, firm) or not result.is_empty()
  claim every request in result { is_about(request, doubtful) or is_about(request, firm) }

  differences = doubtful.differences(firm)
  if differences.is_empty() { return to_complete(doubtful.most_complete()) }
  differences.flat_map(number => {
    weak_readings(doubtful, firm, number) + weak_readings(firm, doubtful, number)
  })
}

// The wolf's readings of this marker, if nothing bears them out or they may have lost an allele.
fn weak_readings(wolf: Profile, other: Profile, number: Int) -> List<Request> {
  claim every request in result { is_about(request, wolf) }
  claim if differs_at(wolf, other, number) and result.is_empty() {
    profile.is_borne_out_at(wolf, number) and not profile.may_have_lost_at(wolf, other, number)
  }

  if wolf.is_borne_out_at(number) and not wolf.may_have_lost_at(other, number) { return [] }
  wolf.readings(number).map(each => Request { sample: each.sample, number })
}

// What the `incomplete` samples lack, and what would place the unresolved ones.
fn sample_requests(
  register: Register,
  wolves: [Profile],
  incomplete: Set<Sample>,
) -> List<Request> {
  claim every request: Request {
    if incomplete.has(request.sample) and is_gap(register.ledger, request) { result.has(request) }
  }

  var wanted = List<Request>()
  placed = register.placed()
  standing = register.ledger.standing()
  for at, each in standing {
    invariant every done in standing[..at] {
      every request: Request {
        if request.sample == done.sample
            and incomplete.has(done.sample)
            and is_gap(register.ledger, request) {
          wanted.has(request)
        }
      }
    }

    if incomplete.has(each.sample) { wanted.extend(to_complete(each)) }
    if not placed.has(each.sample) { wanted.extend(to_place(register, wolves, each)) }
  }

  wanted
}

// The markers that would choose between the wolves that a sample fits, if it fits several.
fn to_place(register: Register, wolves: [Profile], standing: Standing) -> List<Request> {
  :fits_several(labels) = register.reason(standing.sample) else return []
  fitted = wolves.filter(wolf => labels.has(wolf.label))
  markers.numbers(standing.markers)
    .filter(number => profile.any_differ_at(fitted, number))
    .map(number => Request { sample: standing.sample, number })
}

fn to_complete(standing: Standing) -> List<Request> {
  claim result.is_empty() == markers.is_complete(standing.markers)
  claim every request: Request {
    result.has(request)
      == (request.sample == standing.sample
        and 1 <= request.number <= standing.markers.size
        and markers.alleles(standing.markers, request.number) is none)
  }

  markers.numbers(standing.markers)
    .filter(number => not markers.is_read(standing.markers, number))
    .map(number => Request { sample: standing.sample, number })
}

spec fn ask_for_all_that_is_open(ledger: Ledger, all: [Rerun], wanted: Set<Request>) -> Bool {
  every request in wanted {
    if ledger.result(request.sample) is some(read) and is_open(read, request.number) {
      asks_for(all, request)
    }
  }
}

// Makes one rerun of each sample's requests, and leaves out any for a confirmed reading.
fn by_sample(ledger: Ledger, wanted: Set<Request>) -> List<Rerun> {
  claim ask_once_for_what_stands(ledger, result)
  claim ask_for_nothing_confirmed(ledger, result)
  claim ask_for_all_that_is_open(ledger, result, wanted)

  var all = List<Rerun>()
  standing = ledger.standing()
  for at, each in standing {
    invariant every rerun in all {
      any done in standing[..at] { done.sample == rerun.sample }
    }

    invariant every done in standing[..at] {
      every request in wanted {
        if request.sample == done.sample and is_open(done.markers, request.number) {
          asks_for(all, request)
        }
      }
    }

    numbers = wanted_of(each, wanted)
    if not numbers.is_empty() { all.push(Rerun { sample: each.sample, numbers }) }
  }

  all
}

fn wanted_of(standing: Standing, wanted: Set<Request>) -> List<Int> {
  claim every number: Int {
    result.has(number)
      == (is_open(standing.markers, number)
        and wanted.has(Request { sample: standing.sample, number }))
  }

  markers.numbers(standing.markers)
    .filter(number => wanted.has(Request { sample: standing.sample, number }))
    .filter(number => not markers.is_confirmed(standing.markers, number))
}
