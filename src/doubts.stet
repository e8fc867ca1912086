// How sure the head count is, and which samples would settle it.
import ./profile { Profile, well_apart }
import ./register { Register }
import ./reruns { Request, Rerun, choose_reruns }
import ./selection { keep_apart }
import ./strays { Stray, find_strays }

// `may_be` has the firm wolves that this one isn't well apart from.
pub data Doubtful { wolf: Profile, may_be: List<Profile> }

pub data Doubts {
  firm: List<Profile>,
  doubtful: List<Doubtful>,
  strays: List<Stray>,
  reruns: List<Rerun>,
}

pub fn assess(register: Register) -> Doubts {
  // Each wolf is either firm or doubtful, and is judged by its samples' standing results.
  claim every judged in result.firm + result.doubtful.map(each => each.wolf) {
    any wolf in register.roster.wolves { judged.describes(register.ledger, wolf) }
  }

  claim every firm in result.firm {
    every each in result.doubtful { firm.label != each.wolf.label }
  }

  claim every wolf in register.roster.wolves {
    (any firm in result.firm { firm.describes(register.ledger, wolf) })
      or any each in result.doubtful { each.wolf.describes(register.ledger, wolf) }
  }

  claim every first in result.firm {
    every second in result.firm { first == second or well_apart(first, second) }
  }

  // A few lost alleles never make two firm wolves of one animal.
  claim every first in result.firm {
    every second in result.firm {
      first == second or not profile.differ_only_by_losses(first, second)
    }
  }

  // A doubtful wolf may be some firm one, and is listed with just those that it may be.
  claim every each in result.doubtful {
    not each.may_be.is_empty() and every other: Profile {
      each.may_be.has(other) == (result.firm.has(other) and not well_apart(each.wolf, other))
    }
  }

  claim if reruns.verdicts_follow_markers(register) {
    reruns.ask_about_each_doubt(result.reruns, result.doubtful)
  }

  // The lab is asked for every marker that a poor sample lacks.
  claim every request: Request {
    if reruns.is_poor_gap(register.ledger, request) { reruns.asks_for(result.reruns, request) }
  }

  claim reruns.ask_once_for_what_stands(register.ledger, result.reruns)
  claim reruns.ask_for_nothing_confirmed(register.ledger, result.reruns)

  wolves = profile.ranked(register)
  firm = keep_apart(wolves, (wolf, earlier) => wolf.is_well_apart(earlier))
  doubtful = doubtful_wolves(wolves, firm)
  prove every first in firm {
    every second in firm { well_apart(first, second) == well_apart(second, first) }
  } by {
    profile.apart_either_way(first, second)
  }

  // A wolf is only passed over for being close to a firm one.
  prove every each in doubtful {
    any other in firm { not well_apart(each.wolf, other) }
  }

  to_run = choose_reruns(register, wolves, doubtful)
  Doubts { firm, doubtful, strays: find_strays(register), reruns: to_run }
}

fn doubtful_wolves(wolves: [Profile], firm: [Profile]) -> List<Doubtful> {
  claim result.map(each => each.wolf) == wolves.filter(wolf => not firm.has(wolf))
  claim every each in result {
    every other: Profile {
      each.may_be.has(other) == (firm.has(other) and not well_apart(each.wolf, other))
    }
  }

  wolves
    .filter(wolf => not firm.has(wolf))
    .map(wolf => Doubtful { wolf, may_be: firm.filter(other => not wolf.is_well_apart(other)) })
}

pub fn Doubts.fewest(self) -> Int { @firm.size }

pub fn Doubts.most(self) -> Int {
  @firm.size + @doubtful.size + @strays.count(stray => stray.same_as is none)
}
