// How sure the head count is, and which samples would settle it.
import ./evidence { Sample }
import ./firmness { Doubtful }
import ./ledger { Ledger }
import ./markers
import ./profile { Profile }
import ./register { Register }
import ./reruns { Rerun, choose_reruns }
import ./strays { Stray, find_strays }

pub type Certainty = not_in_doubt | poor_samples_may_hide_more | range(fewest: Int, most: Int)

pub data Doubts {
  certainty: Certainty,
  firm: List<Profile>,
  doubtful: List<Doubtful>,
  strays: List<Stray>,
  reruns: List<Rerun>,
}

spec fn has_poor_result(ledger: Ledger, sample: Sample) -> Bool {
  ledger.result(sample) is some(read) and markers.is_poor(read)
}

pub fn assess(register: Register) -> Doubts {
  claim firmness.divide_the_wolves(register, result.firm, result.doubtful)
  claim firmness.are_all_well_apart(result.firm)
  claim firmness.none_differ_only_by_losses(result.firm)
  claim firmness.list_who_they_may_be(result.doubtful, result.firm)
  claim reruns.ask_once_for_what_stands(register.ledger, result.reruns)
  claim reruns.ask_for_nothing_confirmed(register.ledger, result.reruns)
  claim if reruns.verdicts_follow_markers(register) {
    reruns.ask_about_each_doubt(result.reruns, result.doubtful)
  }

  // A poor sample leaves the count in doubt, and the lab is asked for every marker that it lacks.
  claim every sample: Sample {
    if has_poor_result(register.ledger, sample) {
      result.certainty is not :not_in_doubt
        and reruns.ask_to_complete(register.ledger, result.reruns, sample)
    }
  }

  wolves = profile.ranked(register)
  firm = firmness.firm_wolves(wolves)
  doubtful = firmness.doubtful_wolves(wolves, firm)
  strays = find_strays(register)
  poor = poor_samples(register.ledger)
  most = wolves.size + strays.count(stray => stray.same_as is none)
  to_run = choose_reruns(register, wolves, doubtful, strays, poor)
  Doubts { certainty: certainty(firm.size, most, poor), firm, doubtful, strays, reruns: to_run }
}

fn poor_samples(ledger: Ledger) -> List<Sample> {
  claim every sample: Sample { result.has(sample) == has_poor_result(ledger, sample) }

  ledger.standing().filter(each => markers.is_poor(each.markers)).map(each => each.sample)
}

fn certainty(fewest: Int, most: Int, poor: [Sample]) -> Certainty {
  if fewest != most { return :range(fewest, most) }
  if poor.is_empty() { :not_in_doubt } else { :poor_samples_may_hide_more }
}
