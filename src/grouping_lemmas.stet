// Why the steps of the grouping keep its rules.
import ./evidence { Evidence, Group, Sample }
import ./rules {
  are_apart_for_a_reason, are_consistent, are_disjoint, are_distinct, are_sound,
  are_together_for_a_reason, fits, is_cut_off, is_linked, is_placed,
}

pub proof fn one_home(groups: [Group], sample: Sample) {
  require groups.count(group => group.has(sample)) <= 1
  claim every first in groups {
    every second in groups {
      if first.has(sample) and second.has(sample) { first == second }
    }
  }

  if groups.size > 0 { one_home(groups[..groups.size - 1], sample) }
}

pub proof fn flattening_keeps_samples(groups: [Group], sample: Sample) {
  claim groups.flat_map(group => group).has(sample) == is_placed(groups, sample)

  if groups.size > 0 { flattening_keeps_samples(groups[..groups.size - 1], sample) }
}

// `joined` is the sample together with every group that it fits, and no two of those conflict.
pub spec fn is_join(evidence: Evidence, groups: [Group], sample: Sample, joined: [Sample]) -> Bool {
  joined.has(sample)
    and (every member in joined {
      member == sample
        or any group in groups { fits(evidence, sample, group) and group.has(member) }
    })
    and (every group in groups {
      if fits(evidence, sample, group) {
        every member in group { joined.has(member) }
      }
    })
}

pub proof fn joining_is_consistent(
  evidence: Evidence,
  groups: [Group],
  sample: Sample,
  joined: [Sample],
) {
  require is_join(evidence, groups, sample, joined)
  require every first in groups {
    every second in groups {
      if fits(evidence, sample, first) and fits(evidence, sample, second) {
        not are_distinct(evidence, first, second)
      }
    }
  }

  claim not are_distinct(evidence, joined, joined)
}

pub proof fn joining_stays_apart(
  evidence: Evidence,
  groups: [Group],
  sample: Sample,
  joined: [Sample],
  other: Group,
) {
  require is_join(evidence, groups, sample, joined), are_apart_for_a_reason(evidence, groups)
  require groups.has(other), not fits(evidence, sample, other)
  claim if rules.touch(evidence, joined, other) or rules.touch(evidence, other, joined) {
    are_distinct(evidence, joined, other) and are_distinct(evidence, other, joined)
  }
}

pub proof fn joining_is_disjoint(
  evidence: Evidence,
  groups: [Group],
  sample: Sample,
  joined: Group,
  member: Sample,
) {
  require is_join(evidence, groups, sample, joined), not is_placed(groups, sample)
  require groups.count(group => group.has(member)) <= 1
  claim (groups.filter(group => not fits(evidence, sample, group)) + [joined]).count(
    group => group.has(member)
  ) <= 1
}

pub proof fn joining_is_linked(
  evidence: Evidence,
  groups: [Group],
  sample: Sample,
  joined: [Sample],
) {
  require is_join(evidence, groups, sample, joined), are_together_for_a_reason(evidence, groups)
  claim is_linked(evidence, joined)

  prove every part: Set<Sample> {
    if is_cut_off(evidence, joined, part) {
      every member in joined { part.has(member) == part.has(sample) }
    }
  }
}

pub proof fn placing_keeps_rules(evidence: Evidence, groups: [Group], sample: Sample) {
  require are_sound(evidence, groups), not is_placed(groups, sample)
  require not rules.fits_two(evidence, groups, sample)
  claim are_disjoint(rules.with_placed(evidence, groups, sample))
  claim are_consistent(evidence, rules.with_placed(evidence, groups, sample))
  claim are_apart_for_a_reason(evidence, rules.with_placed(evidence, groups, sample))
  claim are_together_for_a_reason(evidence, rules.with_placed(evidence, groups, sample))
  claim every group in rules.with_placed(evidence, groups, sample) {
    every member in group { member == sample or is_placed(groups, member) }
  }

  claim every member: Sample {
    if member == sample or is_placed(groups, member) {
      is_placed(rules.with_placed(evidence, groups, sample), member)
    }
  }

  fitted = groups.filter(group => fits(evidence, sample, group))
  kept = groups.filter(group => not fits(evidence, sample, group))
  joined = fitted.flat_map(group => group) + [sample]
  prove rules.with_placed(evidence, groups, sample) == kept + [joined]
  prove every member: Sample {
    joined.has(member) == (member == sample or is_placed(fitted, member))
  } by {
    flattening_keeps_samples(fitted, member)
  }

  prove is_join(evidence, groups, sample, joined)
  joining_is_consistent(evidence, groups, sample, joined)
  joining_is_linked(evidence, groups, sample, joined)
  prove every other in kept {
    if rules.touch(evidence, joined, other) or rules.touch(evidence, other, joined) {
      are_distinct(evidence, joined, other) and are_distinct(evidence, other, joined)
    }
  } by {
    joining_stays_apart(evidence, groups, sample, joined, other)
  }

  prove every member: Sample { (kept + [joined]).count(group => group.has(member)) <= 1 } by {
    joining_is_disjoint(evidence, groups, sample, joined, member)
  }
}

pub spec fn count_unplaced(groups: [Group], samples: [Sample]) -> Int {
  samples.count(sample => not is_placed(groups, sample))
}

pub proof fn placing_leaves_fewer(
  before: [Group],
  after: [Group],
  samples: [Sample],
  placed: Sample,
) {
  require every sample: Sample {
    if is_placed(before, sample) { is_placed(after, sample) }
  }

  require not is_placed(before, placed), is_placed(after, placed)
  claim count_unplaced(after, samples)
    <= count_unplaced(before, samples) - if samples.has(placed) { 1 } else { 0 }

  if samples.size > 0 {
    placing_leaves_fewer(before, after, samples[..samples.size - 1], placed)
  }
}

pub proof fn setting_aside_leaves_fewer(
  before: Set<Sample>,
  after: Set<Sample>,
  samples: [Sample],
  added: Sample,
) {
  require every sample in before { after.has(sample) }
  require not before.has(added), after.has(added)
  claim samples.count(sample => not after.has(sample))
    <= samples.count(sample => not before.has(sample)) - if samples.has(added) { 1 } else { 0 }

  if samples.size > 0 {
    setting_aside_leaves_fewer(before, after, samples[..samples.size - 1], added)
  }
}
