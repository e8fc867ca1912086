// Why working on a few slots does the same as going through every group, and why placing a sample
// keeps the rules.
part of draft

proof fn picking_is_filtering(
  evidence: Evidence,
  sample: Sample,
  slots: [Group],
  positions: [Size],
) {
  require positions.strictly_sorted((a, b) => a < b)
  require every at in positions { at < slots.size and fits(evidence, sample, slots[at]) }
  require every at, group in slots {
    if fits(evidence, sample, group) {
      any each in positions { each == at }
    }
  }

  claim positions.map(at => slots[at])
    == slots.filter(group => not group.is_empty()).filter(group => fits(evidence, sample, group))

  last = slots.last() else return
  rest = slots[..slots.size - 1]
  if fits(evidence, sample, last) {
    picking_is_filtering(evidence, sample, rest, positions[..positions.size - 1])
  } else {
    picking_is_filtering(evidence, sample, rest, positions)
  }
}

proof fn emptying_is_filtering(
  evidence: Evidence,
  sample: Sample,
  before: [Group],
  after: [Group],
) {
  require after.size == before.size
  require every at, group in before {
    if fits(evidence, sample, group) { after[at].is_empty() } else { after[at] == group }
  }

  claim after.filter(group => not group.is_empty())
    == before
      .filter(group => not group.is_empty())
      .filter(group => not fits(evidence, sample, group))

  if before.size > 0 {
    emptying_is_filtering(evidence, sample, before[..before.size - 1], after[..after.size - 1])
  }
}

proof fn distinct_fits_are_two(
  evidence: Evidence,
  groups: [Group],
  sample: Sample,
  fitted: [Group],
) {
  require fitted == groups.filter(group => fits(evidence, sample, group))
  claim if rules.are_consistent(evidence, groups) {
    rules.any_distinct(evidence, fitted) == fits_two(evidence, groups, sample)
  }
}

proof fn joining_takes_whole_slots(
  draft: Draft,
  positions: [Size],
  sample: Sample,
  joined: [Sample],
) {
  require not draft.slot_of.has(sample), every at in positions { at < draft.slots.size }
  require joined == positions.map(at => draft.slots[at]).flat_map(group => group) + [sample]
  claim every at, group in draft.slots {
    every member in group { joined.has(member) == positions.has(at) }
  }
}

proof fn flattening_keeps_samples(groups: [Group], sample: Sample) {
  claim groups.flat_map(group => group).has(sample) == is_placed(groups, sample)

  if groups.size > 0 { flattening_keeps_samples(groups[..groups.size - 1], sample) }
}

// `joined` is the sample together with every group that it fits.
spec fn is_join(evidence: Evidence, groups: [Group], sample: Sample, joined: [Sample]) -> Bool {
  joined.has(sample)
    and (every member in joined {
      member == sample
        or any group in groups { fits(evidence, sample, group) and group.has(member) }
    })
    and (every group in groups {
      if fits(evidence, sample, group) {
        every member in group { joined.has(member) }
      }
    })
}

proof fn joining_is_consistent(
  evidence: Evidence,
  groups: [Group],
  sample: Sample,
  joined: [Sample],
) {
  require is_join(evidence, groups, sample, joined)
  require every first in groups {
    every second in groups {
      if fits(evidence, sample, first) and fits(evidence, sample, second) {
        not are_distinct(evidence, first, second)
      }
    }
  }

  claim not are_distinct(evidence, joined, joined)
}

proof fn joining_stays_apart(
  evidence: Evidence,
  groups: [Group],
  sample: Sample,
  joined: [Sample],
  other: Group,
) {
  require is_join(evidence, groups, sample, joined), are_apart_for_a_reason(evidence, groups)
  require groups.has(other), not fits(evidence, sample, other)
  claim if rules.touch(evidence, joined, other) or rules.touch(evidence, other, joined) {
    are_distinct(evidence, joined, other) and are_distinct(evidence, other, joined)
  }
}

proof fn joining_is_disjoint(
  evidence: Evidence,
  groups: [Group],
  sample: Sample,
  joined: Group,
  member: Sample,
) {
  require is_join(evidence, groups, sample, joined), not is_placed(groups, sample)
  require groups.count(group => group.has(member)) <= 1
  claim (groups.filter(group => not fits(evidence, sample, group)) + [joined]).count(
    group => group.has(member)
  ) <= 1
}

proof fn joining_is_linked(evidence: Evidence, groups: [Group], sample: Sample, joined: [Sample]) {
  require is_join(evidence, groups, sample, joined), are_together_for_a_reason(evidence, groups)
  claim is_linked(evidence, joined)

  prove every part: Set<Sample> {
    if is_cut_off(evidence, joined, part) {
      every member in joined { part.has(member) == part.has(sample) }
    }
  }
}

proof fn placing_keeps_rules(evidence: Evidence, groups: [Group], sample: Sample) {
  require are_sound(evidence, groups), not is_placed(groups, sample)
  require not rules.fits_two(evidence, groups, sample)
  claim are_disjoint(rules.with_placed(evidence, groups, sample))
  claim are_consistent(evidence, rules.with_placed(evidence, groups, sample))
  claim are_apart_for_a_reason(evidence, rules.with_placed(evidence, groups, sample))
  claim are_together_for_a_reason(evidence, rules.with_placed(evidence, groups, sample))
  claim every group in rules.with_placed(evidence, groups, sample) {
    every member in group { member == sample or is_placed(groups, member) }
  }

  claim every member: Sample {
    if member == sample or is_placed(groups, member) {
      is_placed(rules.with_placed(evidence, groups, sample), member)
    }
  }

  fitted = groups.filter(group => fits(evidence, sample, group))
  kept = groups.filter(group => not fits(evidence, sample, group))
  joined = fitted.flat_map(group => group) + [sample]
  prove rules.with_placed(evidence, groups, sample) == kept + [joined]
  prove every member: Sample {
    joined.has(member) == (member == sample or is_placed(fitted, member))
  } by {
    flattening_keeps_samples(fitted, member)
  }

  prove is_join(evidence, groups, sample, joined)
  joining_is_consistent(evidence, groups, sample, joined)
  joining_is_linked(evidence, groups, sample, joined)
  prove every other in kept {
    if rules.touch(evidence, joined, other) or rules.touch(evidence, other, joined) {
      are_distinct(evidence, joined, other) and are_distinct(evidence, other, joined)
    }
  } by {
    joining_stays_apart(evidence, groups, sample, joined, other)
  }

  prove every member: Sample { (kept + [joined]).count(group => group.has(member)) <= 1 } by {
    joining_is_disjoint(evidence, groups, sample, joined, member)
  }
}
