// How sure the head count is, and which samples would settle it.
import ./firmness { Doubtful }
import ./profile { Profile }
import ./register { Register }
import ./reruns { Request, Rerun, choose_reruns }
import ./strays { Stray, find_strays }

pub data Doubts {
  firm: List<Profile>,
  doubtful: List<Doubtful>,
  strays: List<Stray>,
  reruns: List<Rerun>,
}

pub fn assess(register: Register) -> Doubts {
  claim firmness.divide_the_wolves(register, result.firm, result.doubtful)
  claim firmness.are_all_well_apart(result.firm)
  claim firmness.none_differ_only_by_losses(result.firm)
  claim firmness.list_who_they_may_be(result.doubtful, result.firm)
  claim if reruns.verdicts_follow_markers(register) {
    reruns.ask_about_each_doubt(result.reruns, result.doubtful)
  }

  // The lab is asked for every marker that a poor sample lacks.
  claim every request: Request {
    if reruns.is_poor_gap(register.ledger, request) { reruns.asks_for(result.reruns, request) }
  }

  claim reruns.ask_once_for_what_stands(register.ledger, result.reruns)
  claim reruns.ask_for_nothing_confirmed(register.ledger, result.reruns)

  wolves = profile.ranked(register)
  firm = firmness.firm_wolves(wolves)
  doubtful = firmness.doubtful_wolves(wolves, firm)
  to_run = choose_reruns(register, wolves, doubtful)
  Doubts { firm, doubtful, strays: find_strays(register), reruns: to_run }
}

pub fn Doubts.fewest(self) -> Int { @firm.size }

pub fn Doubts.most(self) -> Int {
  @firm.size + @doubtful.size + @strays.count(stray => stray.same_as is none)
}
