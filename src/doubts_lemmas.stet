// Why every doubtful wolf gives the lab a sample to run.
part of doubts

// The doubtful wolf has a complete sample, and yet doesn't differ from the firm one.
spec fn has_nothing_to_run(doubtful: Profile, firm: Profile) -> Bool {
  (every number: Int { not differ(doubtful, firm, number) })
    and any each in doubtful.results { markers.is_complete(each.markers) }
}

// The marker is on the panel, and the lab hasn't confirmed it.
spec fn is_open(read: markers.Markers, number: Int) -> Bool {
  1 <= number <= read.size and not markers.is_confirmed(read, number)
}

spec fn is_about(request: Request, wolf: Profile) -> Bool {
  any each in wolf.results {
    each.sample == request.sample and is_open(each.markers, request.number)
  }
}

spec fn is_looked_into(doubtful: Profile, firm: Profile, wanted: Set<Request>) -> Bool {
  well_apart(doubtful, firm)
    or has_nothing_to_run(doubtful, firm)
    or any request in wanted { is_about(request, doubtful) or is_about(request, firm) }
}

// The complete sample would fit both wolves, and so couldn't be in either.
proof fn there_is_something_to_run(register: Register, doubtful: Profile, firm: Profile) {
  require verdicts_follow_markers(register), doubtful.label != firm.label
  require any wolf in register.roster.wolves { doubtful.describes(register.ledger, wolf) }
  require any wolf in register.roster.wolves { firm.describes(register.ledger, wolf) }
  claim not has_nothing_to_run(doubtful, firm)

  if not has_nothing_to_run(doubtful, firm) { return }
  spec wolves = register.roster.wolves
  i = wolves.find_where(wolf => doubtful.describes(register.ledger, wolf)) else return
  j = wolves.find_where(wolf => firm.describes(register.ledger, wolf)) else return
  complete = doubtful.results.first_where(each => markers.is_complete(each.markers)) else return

  prove every each in firm.results {
    register.evidence.verdict(complete.sample, each.sample) == :matching
  }

  prove register.evidence.verdict(complete.sample, firm.results[0].sample) == :matching
  prove wolves[j].samples.has(firm.results[0].sample)
  prove rules.could_be(register.evidence, complete.sample, wolves[j].samples)
  spec groups = wolves.map(wolf => wolf.samples)
  prove groups[i].has(complete.sample) and groups[i] == groups[j] and i != j
  grouping_lemmas.one_home(groups, complete.sample)
}
