// Why working on a few slots does the same as going through every group.
part of draft

proof fn picking_is_filtering(
  evidence: Evidence,
  sample: Sample,
  slots: [Group],
  positions: [Size],
) {
  require positions.strictly_sorted((a, b) => a < b)
  require every at in positions { at < slots.size and fits(evidence, sample, slots[at]) }
  require every at, group in slots {
    if fits(evidence, sample, group) {
      any each in positions { each == at }
    }
  }

  claim positions.map(at => slots[at])
    == slots.filter(group => not group.is_empty()).filter(group => fits(evidence, sample, group))

  last = slots.last() else return
  rest = slots[..slots.size - 1]
  if fits(evidence, sample, last) {
    picking_is_filtering(evidence, sample, rest, positions[..positions.size - 1])
  } else {
    picking_is_filtering(evidence, sample, rest, positions)
  }
}

proof fn emptying_is_filtering(
  evidence: Evidence,
  sample: Sample,
  before: [Group],
  after: [Group],
) {
  require after.size == before.size
  require every at, group in before {
    if fits(evidence, sample, group) { after[at].is_empty() } else { after[at] == group }
  }

  claim after.filter(group => not group.is_empty())
    == before
      .filter(group => not group.is_empty())
      .filter(group => not fits(evidence, sample, group))

  if before.size > 0 {
    emptying_is_filtering(evidence, sample, before[..before.size - 1], after[..after.size - 1])
  }
}

proof fn distinct_fits_are_two(
  evidence: Evidence,
  groups: [Group],
  sample: Sample,
  fitted: [Group],
) {
  require fitted == groups.filter(group => fits(evidence, sample, group))
  claim if rules.are_consistent(evidence, groups) {
    rules.any_distinct(evidence, fitted) == fits_two(evidence, groups, sample)
  }
}

proof fn joining_takes_whole_slots(
  draft: Draft,
  positions: [Size],
  sample: Sample,
  joined: [Sample],
) {
  require not draft.slot_of.has(sample), every at in positions { at < draft.slots.size }
  require joined == positions.map(at => draft.slots[at]).flat_map(group => group) + [sample]
  claim every at, group in draft.slots {
    every member in group { joined.has(member) == positions.has(at) }
  }
}
