// Why the grouping's loops end.
part of grouping

spec fn count_unplaced(groups: [Group], samples: [Sample]) -> Int {
  samples.count(sample => not is_placed(groups, sample))
}

proof fn placing_leaves_fewer(before: [Group], after: [Group], samples: [Sample], placed: Sample) {
  require every sample: Sample {
    if is_placed(before, sample) { is_placed(after, sample) }
  }

  require not is_placed(before, placed), is_placed(after, placed)
  claim count_unplaced(after, samples)
    <= count_unplaced(before, samples) - if samples.has(placed) { 1 } else { 0 }

  if samples.size > 0 {
    placing_leaves_fewer(before, after, samples[..samples.size - 1], placed)
  }
}

proof fn setting_aside_leaves_fewer(
  before: Set<Sample>,
  after: Set<Sample>,
  samples: [Sample],
  added: Sample,
) {
  require every sample in before { after.has(sample) }
  require not before.has(added), after.has(added)
  claim samples.count(sample => not after.has(sample))
    <= samples.count(sample => not before.has(sample)) - if samples.has(added) { 1 } else { 0 }

  if samples.size > 0 {
    setting_aside_leaves_fewer(before, after, samples[..samples.size - 1], added)
  }
}
