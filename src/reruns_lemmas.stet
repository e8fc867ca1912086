// Why every doubtful wolf gives the lab a sample to run.
part of reruns

// The complete sample would fit both wolves, and so couldn't be in either.
proof fn there_is_something_to_run(register: Register, doubtful: Profile, firm: Profile) {
  require verdicts_follow_markers(register), may_be_one_wolf(register, doubtful, firm)
  claim not has_nothing_to_run(doubtful, firm)

  if not has_nothing_to_run(doubtful, firm) { return }
  spec wolves = register.roster.wolves
  i = wolves.find_where(wolf => doubtful.describes(register.ledger, wolf)) else return
  j = wolves.find_where(wolf => firm.describes(register.ledger, wolf)) else return
  complete = doubtful.results.first_where(each => markers.is_complete(each.markers)) else return

  prove every each in firm.results {
    register.evidence.verdict(complete.sample, each.sample) == :matching
  }

  prove register.evidence.verdict(complete.sample, firm.results[0].sample) == :matching
  prove wolves[j].samples.has(firm.results[0].sample)
  prove rules.fits(register.evidence, complete.sample, wolves[j].samples)
  spec groups = wolves.map(wolf => wolf.samples)
  prove groups[i].has(complete.sample) and groups[i] == groups[j] and i != j
  one_home(groups, complete.sample)
}

// A request about a wolf names one of its standing samples, and so reaches the lab.
proof fn looking_into_asks_the_lab(
  register: Register,
  doubtful: [Doubtful],
  wanted: Set<Request>,
  all: [Rerun],
) {
  require every each in doubtful {
    every firm in each.may_be {
      may_be_one_wolf(register, each.wolf, firm) and is_looked_into(each.wolf, firm, wanted)
    }
  }

  require ask_for_all_that_is_open(register.ledger, all, wanted)
  claim if verdicts_follow_markers(register) { ask_about_each_doubt(all, doubtful) }

  if not verdicts_follow_markers(register) { return }
  prove every each in doubtful {
    every firm in each.may_be {
      any rerun in all { each.wolf.holds(rerun.sample) or firm.holds(rerun.sample) }
    }
  } by {
    there_is_something_to_run(register, each.wolf, firm)
  }
}

proof fn one_home(groups: [Group], sample: Sample) {
  require groups.count(group => group.has(sample)) <= 1
  claim every first in groups {
    every second in groups {
      if first.has(sample) and second.has(sample) { first == second }
    }
  }

  if groups.size > 0 { one_home(groups[..groups.size - 1], sample) }
}
