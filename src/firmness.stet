// Which wolves are firm, and which may be a firm one that the lab has misread.
import ./profile { Profile, is_well_apart }
import ./register { Register }
import ./selection { keep_apart }

// `may_be` has the firm wolves that this one isn't well apart from.
pub data Doubtful { wolf: Profile, may_be: List<Profile> }

// Each wolf is either firm or doubtful, and is judged by its samples' standing results.
pub spec fn divide_the_wolves(register: Register, firm: [Profile], doubtful: [Doubtful]) -> Bool {
  (every judged in firm + doubtful.map(each => each.wolf) {
    any wolf in register.roster.wolves { judged.describes(register.ledger, wolf) }
  })
    and (every judged in firm {
      every each in doubtful { judged.label != each.wolf.label }
    })
    and every wolf in register.roster.wolves {
      (any judged in firm { judged.describes(register.ledger, wolf) })
        or any each in doubtful { each.wolf.describes(register.ledger, wolf) }
    }
}

pub spec fn are_all_well_apart(firm: [Profile]) -> Bool {
  every first in firm {
    every second in firm { first == second or is_well_apart(first, second) }
  }
}

// A few lost alleles never make two firm wolves of one animal.
pub spec fn none_differ_only_by_losses(firm: [Profile]) -> Bool {
  every first in firm {
    every second in firm {
      first == second or not profile.differ_only_by_losses(first, second)
    }
  }
}

// A doubtful wolf may be some firm one, and is listed with just those that it may be.
pub spec fn list_who_they_may_be(doubtful: [Doubtful], firm: [Profile]) -> Bool {
  every each in doubtful {
    not each.may_be.is_empty() and every other: Profile {
      each.may_be.has(other) == (firm.has(other) and not is_well_apart(each.wolf, other))
    }
  }
}

// A wolf is only passed over for being close to a firm one.
spec fn are_firm_or_close(wolves: [Profile], firm: [Profile]) -> Bool {
  every wolf in wolves {
    firm.has(wolf) or any other in firm { not is_well_apart(wolf, other) }
  }
}

// A wolf is firm if it's well apart from every firm wolf before it.
pub fn firm_wolves(wolves: [Profile]) -> List<Profile> {
  claim every wolf in result { wolves.has(wolf) }
  claim are_firm_or_close(wolves, result)
  claim are_all_well_apart(result)

  firm = keep_apart(wolves, (wolf, earlier) => wolf.is_well_apart(earlier))
  prove every first in firm {
    every second in firm { is_well_apart(first, second) == is_well_apart(second, first) }
  } by {
    profile.apart_either_way(first, second)
  }

  firm
}

pub fn doubtful_wolves(wolves: [Profile], firm: [Profile]) -> List<Doubtful> {
  proved require are_firm_or_close(wolves, firm)
  claim result.map(each => each.wolf) == wolves.filter(wolf => not firm.has(wolf))
  claim list_who_they_may_be(result, firm)

  wolves
    .filter(wolf => not firm.has(wolf))
    .map(wolf => Doubtful { wolf, may_be: firm.filter(other => not wolf.is_well_apart(other)) })
}
