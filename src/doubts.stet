// How sure the head count is, and which samples would settle it.
part doubts_lemmas

import ./evidence { Sample }
import ./grouping_lemmas
import ./ledger { Ledger, Standing }
import ./markers
import ./profile { Profile, differ, well_apart }
import ./register { Register }
import ./rules
import ./selection { keep_apart }
import ./strays { Stray, find_strays, is_stray }

// `may_be` has the firm wolves that this one isn't well apart from.
pub data Doubtful { wolf: Profile, may_be: List<Profile> }

// A sample for the lab to run again, and the numbers of the markers that are wanted.
pub data Rerun { sample: Sample, numbers: List<Int> }

// One marker of one sample. Several doubts may call for the same one.
data Request { sample: Sample, number: Int }

pub data Doubts {
  firm: List<Profile>,
  doubtful: List<Doubtful>,
  strays: List<Stray>,
  reruns: List<Rerun>,
}

// What a proof can't know of Python: results that differ nowhere don't conflict, and if one is
// complete and the other has enough markers, they match.
spec fn verdicts_follow_markers(register: Register) -> Bool {
  every a: Sample {
    every b: Sample {
      if register.ledger.result(a) is some(first)
          and register.ledger.result(b) is some(second)
          and every number: Int { not markers.disagree(first, second, number) } {
        register.evidence.verdict(a, b) != :conflicting
          and if markers.is_complete(first) and register.evidence.verdict(b, b) == :matching {
            register.evidence.verdict(a, b) == :matching
          }
      }
    }
  }
}

spec fn asks_for(all: [Rerun], request: Request) -> Bool {
  any rerun in all {
    rerun.sample == request.sample and rerun.numbers.has(request.number)
  }
}

spec fn is_all_unconfirmed(ledger: Ledger, rerun: Rerun) -> Bool {
  ledger.result(rerun.sample) is some(read)
    and every number in rerun.numbers { not markers.is_confirmed(read, number) }
}

// The sample stands, is poor, and lacks this marker.
spec fn is_poor_gap(ledger: Ledger, request: Request) -> Bool {
  ledger.result(request.sample) is some(read)
    and markers.is_poor(read)
    and 1 <= request.number <= read.size
    and markers.alleles(read, request.number) is none
}

pub fn assess(register: Register) -> Doubts {
  // Each wolf is either firm or doubtful, and is judged by its samples' standing results.
  claim every judged in result.firm + result.doubtful.map(each => each.wolf) {
    any wolf in register.roster.wolves { judged.describes(register.ledger, wolf) }
  }

  claim every firm in result.firm {
    every each in result.doubtful { firm.label != each.wolf.label }
  }

  claim every wolf in register.roster.wolves {
    (any firm in result.firm { firm.describes(register.ledger, wolf) })
      or any each in result.doubtful { each.wolf.describes(register.ledger, wolf) }
  }

  claim every first in result.firm {
    every second in result.firm { first == second or well_apart(first, second) }
  }

  // A few lost alleles never make two firm wolves of one animal.
  claim every first in result.firm {
    every second in result.firm {
      first == second or not profile.differ_only_by_losses(first, second)
    }
  }

  // A doubtful wolf may be some firm one, and is listed with just those that it may be.
  claim every each in result.doubtful {
    not each.may_be.is_empty() and every other: Profile {
      each.may_be.has(other) == (result.firm.has(other) and not well_apart(each.wolf, other))
    }
  }

  // For each of those, the lab is asked for a sample of one wolf or the other.
  claim if verdicts_follow_markers(register) {
    every each in result.doubtful {
      every firm in each.may_be {
        any rerun in result.reruns { each.wolf.holds(rerun.sample) or firm.holds(rerun.sample) }
      }
    }
  }

  // The lab is asked for every marker that a poor sample lacks.
  claim every request: Request {
    if is_poor_gap(register.ledger, request) { asks_for(result.reruns, request) }
  }

  // The lab is only asked for a sample that stands, and only once.
  claim every rerun in result.reruns {
    register.ledger.result(rerun.sample) is not none and not rerun.numbers.is_empty()
  }

  claim result.reruns.all_distinct(rerun => rerun.sample)

  // It's never asked for a reading that it has confirmed.
  claim every rerun in result.reruns { is_all_unconfirmed(register.ledger, rerun) }

  wolves = profile.ranked(register)
  firm = keep_apart(wolves, (wolf, earlier) => wolf.is_well_apart(earlier))
  doubtful = doubtful_wolves(wolves, firm)
  prove every first in firm {
    every second in firm { well_apart(first, second) == well_apart(second, first) }
  } by {
    profile.apart_either_way(first, second)
  }

  // A wolf is only passed over for being close to a firm one.
  prove every each in doubtful {
    any other in firm { not well_apart(each.wolf, other) }
  }

  prove every each in doubtful {
    every other in each.may_be {
      if verdicts_follow_markers(register) { not has_nothing_to_run(each.wolf, other) }
    }
  } by {
    there_is_something_to_run(register, each.wolf, other)
  }

  wanted = requests(register, wolves, doubtful)
  to_run = reruns(register.ledger, wanted)

  // A request about a wolf names one of its standing samples, and so reaches the lab.
  prove every wolf in wolves {
    every request in wanted {
      if is_about(request, wolf) {
        any rerun in to_run { wolf.holds(rerun.sample) }
      }
    }
  }

  // Both wolves are among those, so whatever settles their doubt is run.
  prove every each in doubtful {
    every other in each.may_be {
      has_nothing_to_run(each.wolf, other)
        or any rerun in to_run { each.wolf.holds(rerun.sample) or other.holds(rerun.sample) }
    }
  } by {
    prove wolves.has(each.wolf) and wolves.has(other) and not well_apart(each.wolf, other)
  }

  Doubts { firm, doubtful, strays: find_strays(register), reruns: to_run }
}

fn doubtful_wolves(wolves: [Profile], firm: [Profile]) -> List<Doubtful> {
  claim result.map(each => each.wolf) == wolves.filter(wolf => not firm.has(wolf))
  claim every each in result {
    every other: Profile {
      each.may_be.has(other) == (firm.has(other) and not well_apart(each.wolf, other))
    }
  }

  wolves
    .filter(wolf => not firm.has(wolf))
    .map(wolf => Doubtful { wolf, may_be: firm.filter(other => not wolf.is_well_apart(other)) })
}

pub fn Doubts.fewest(self) -> Int { @firm.size }

pub fn Doubts.most(self) -> Int {
  @firm.size + @doubtful.size + @strays.count(stray => stray.same_as is none)
}

// What the doubtful wolves, the unresolved samples and the poor ones call for.
fn requests(register: Register, wolves: [Profile], doubtful: [Doubtful]) -> Set<Request> {
  claim every each in doubtful {
    every firm in each.may_be { is_looked_into(each.wolf, firm, result) }
  }

  claim every request: Request {
    if is_poor_gap(register.ledger, request) { result.has(request) }
  }

  var wanted = Set<Request>()
  placed = register.placed()
  for each in register.ledger.standing() {
    if placed.has(each.sample) { continue }
    wanted.extend(to_place(register, wolves, each))
    if is_stray(register, each) { wanted.extend(to_complete(each)) }
  }

  for at, each in doubtful {
    for next, firm in each.may_be {
      invariant every done in doubtful[..at] {
        every other in done.may_be { is_looked_into(done.wolf, other, wanted) }
      }

      invariant every done in each.may_be[..next] { is_looked_into(each.wolf, done, wanted) }

      settling = to_settle(each.wolf, firm)
      wanted.extend(settling)
      prove if settling.size > 0 { wanted.has(settling[0]) }
    }
  }

  wanted.extend(to_complete_poor(register.ledger))
  wanted
}

fn reruns(ledger: Ledger, wanted: Set<Request>) -> List<Rerun> {
  claim every rerun in result {
    ledger.result(rerun.sample) is not none and not rerun.numbers.is_empty()
  }

  claim every rerun in result { is_all_unconfirmed(ledger, rerun) }
  claim result.all_distinct(rerun => rerun.sample)
  claim every request in wanted {
    if ledger.result(request.sample) is some(read) and is_open(read, request.number) {
      asks_for(result, request)
    }
  }

  var all = List<Rerun>()
  standing = ledger.standing()
  for at, each in standing {
    invariant every rerun in all {
      any done in standing[..at] { done.sample == rerun.sample }
    }

    invariant every done in standing[..at] {
      every request in wanted {
        if request.sample == done.sample and is_open(done.markers, request.number) {
          asks_for(all, request)
        }
      }
    }

    numbers = wanted_of(each, wanted)
    if not numbers.is_empty() { all.push(Rerun { sample: each.sample, numbers }) }
  }

  all
}

fn wanted_of(standing: Standing, wanted: Set<Request>) -> List<Int> {
  claim every number: Int {
    result.has(number)
      == (is_open(standing.markers, number)
        and wanted.has(Request { sample: standing.sample, number }))
  }

  markers.numbers(standing.markers)
    .filter(number => wanted.has(Request { sample: standing.sample, number }))
    .filter(number => not markers.is_confirmed(standing.markers, number))
}

// What would show whether a doubtful wolf is this firm one.
fn to_settle(doubtful: Profile, firm: Profile) -> List<Request> {
  claim well_apart(doubtful, firm) or has_nothing_to_run(doubtful, firm) or not result.is_empty()
  claim every request in result { is_about(request, doubtful) or is_about(request, firm) }

  differences = doubtful.differences(firm)
  if differences.is_empty() { return to_complete(doubtful.most_complete()) }
  differences.flat_map(number => {
    weak_readings(doubtful, firm, number) + weak_readings(firm, doubtful, number)
  })
}

// The wolf's readings of this marker, if nothing bears them out or they may have lost an allele.
fn weak_readings(wolf: Profile, other: Profile, number: Int) -> List<Request> {
  claim every request in result { is_about(request, wolf) }
  claim if differ(wolf, other, number) and result.is_empty() {
    profile.is_borne_out(wolf, number) and not profile.may_have_lost(wolf, other, number)
  }

  if wolf.is_borne_out_at(number) and not wolf.may_have_lost_at(other, number) { return [] }
  wolf.readings(number).map(each => Request { sample: each.sample, number })
}

// The markers that would choose between the wolves that a sample fits, if it fits several.
fn to_place(register: Register, wolves: [Profile], standing: Standing) -> List<Request> {
  :fits_several(labels) = register.reason(standing.sample) else return []
  fitted = wolves.filter(wolf => labels.has(wolf.label))
  markers.numbers(standing.markers)
    .filter(number => profile.any_differ_at(fitted, number))
    .map(number => Request { sample: standing.sample, number })
}

fn to_complete_poor(ledger: Ledger) -> List<Request> {
  claim every request: Request {
    if is_poor_gap(ledger, request) { result.has(request) }
  }

  ledger.standing()
    .filter(each => markers.is_poor(each.markers))
    .flat_map(each => to_complete(each))
}

fn to_complete(standing: Standing) -> List<Request> {
  claim result.is_empty() == markers.is_complete(standing.markers)
  claim every request: Request {
    result.has(request)
      == (request.sample == standing.sample
        and 1 <= request.number <= standing.markers.size
        and markers.alleles(standing.markers, request.number) is none)
  }

  markers.numbers(standing.markers)
    .filter(number => not markers.is_read(standing.markers, number))
    .map(number => Request { sample: standing.sample, number })
}
