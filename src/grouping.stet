// Groups samples into wolves. It starts afresh each time, so no match outlives its evidence.
import ./evidence { Evidence, Group, Sample }
import ./grouping_lemmas as lemmas
import ./rules { are_sound, are_unambiguous, fits_two, hold_only, is_accounted_for, is_placed }

// `ranked` lists the samples with the most complete first. Any that the result leaves out are
// unresolved.
pub fn group(evidence: Evidence, ranked: [Sample]) -> List<Group> {
  claim are_sound(evidence, result) and are_unambiguous(evidence, result)
  claim hold_only(result, ranked)
  claim every sample in ranked { is_accounted_for(evidence, result, sample) }
  claim terminates

  groups = place_in_order(evidence, ranked)

  // Only the samples that are linked to a tangled one are tried in other orders. So the search is
  // small, and a tangle has no say in any other wolf.
  var tried = Set<Sample>(), reordered = List<Sample>()
  for sample in tangled_samples(evidence, groups, ranked) {
    if tried.has(sample) { continue }
    linked = evidence.linked_to([sample])
    tried.add_all(linked)
    usual = ranked.filter(other => linked.has(other))
    order = less_tangled_order(evidence, usual)
    if order != usual { reordered.extend(order) }
  }

  if reordered.is_empty() { return groups }
  place_in_order(evidence, put_first(reordered, ranked))
}

// The samples that were left out though they don't fit two wolves. Each may be a wolf that the head
// count misses, because samples that fit it were given to others.
fn tangled_samples(evidence: Evidence, groups: [Group], samples: [Sample]) -> List<Sample> {
  samples.filter(sample => {
    not groups.any(group => group.has(sample))
      and not evidence.any_distinct(groups.filter(group => evidence.fits(sample, group)))
  })
}

// Makes room for one tangled sample at a time, for as long as that leaves fewer of them. It can
// miss an order that's two such steps away, and a ring may have none that places everything.
fn less_tangled_order(evidence: Evidence, ranked: [Sample]) -> List<Sample> {
  var order = copy ranked
  loop {
    decreases count_tangled(evidence, order)

    groups = place_in_order(evidence, order)
    tangled = tangled_samples(evidence, groups, order)
    trials = tangled.map(sample => put_first(making_room(evidence, groups, order, sample), order))
    better = trials.first_where(trial => count_tangled(evidence, trial) < tangled.size)
    order = better else return order
  }
}

fn count_tangled(evidence: Evidence, order: [Sample]) -> Size {
  tangled_samples(evidence, place_in_order(evidence, order), order).size
}

// The samples that keep their wolves if this one is placed, and those that then fit two give way.
fn making_room(
  evidence: Evidence,
  groups: [Group],
  order: [Sample],
  sample: Sample,
) -> List<Sample> {
  proved require are_sound(evidence, groups) and hold_only(groups, order)
  proved require order.has(sample) and not is_placed(groups, sample)

  var trial = copy groups
  _ = place(evidence, edit trial, sample)
  torn = torn_samples(evidence, trial, order)
  trial.flat_map(group => group).filter(member => not torn.has(member))
}

fn put_first(first: [Sample], samples: [Sample]) -> List<Sample> {
  claim every sample: Sample { result.has(sample) == samples.has(sample) }

  samples.sorted_by(sample => first.find(sample) else first.size)
}

// Any order gives wolves that keep the rules, but some orders leave more samples tangled.
fn place_in_order(evidence: Evidence, ranked: [Sample]) -> List<Group> {
  claim are_sound(evidence, result) and are_unambiguous(evidence, result)
  claim hold_only(result, ranked)
  claim every sample in ranked { is_accounted_for(evidence, result, sample) }
  claim terminates

  var groups = settle(evidence, ranked)

  // A sample that was set aside may have lost its second wolf since. A placement can make room for
  // another, so this repeats until there are none.
  loop {
    decreases lemmas.count_unplaced(groups, ranked)

    spec unplaced_before = lemmas.count_unplaced(groups, ranked)
    var has_changed = false
    for at, sample in ranked {
      invariant are_sound(evidence, groups)
        and are_unambiguous(evidence, groups)
        and hold_only(groups, ranked)
      invariant has_changed
        or every done in ranked[..at] { is_accounted_for(evidence, groups, done) }
      invariant lemmas.count_unplaced(groups, ranked)
        <= unplaced_before - if has_changed { 1 } else { 0 }

      if groups.any(group => group.has(sample)) { continue }
      var trial = groups
      if place(evidence, edit trial, sample) and torn_samples(evidence, trial, ranked).is_empty() {
        proof lemmas.placing_leaves_fewer(groups, trial, ranked, sample)
        groups = trial
        has_changed = true
      }
    }

    if not has_changed { return groups }
  }
}

// Places the samples in order. One may be placed before the second wolf that it fits has appeared,
// and others may be placed because of it. So it's set aside, and the work starts again.
fn settle(evidence: Evidence, ranked: [Sample]) -> List<Group> {
  claim are_sound(evidence, result) and are_unambiguous(evidence, result)
  claim hold_only(result, ranked)

  var set_aside = Set<Sample>()
  loop {
    decreases ranked.count(sample => not set_aside.has(sample))

    var groups = List<Group>()
    for sample in ranked {
      invariant are_sound(evidence, groups) and hold_only(groups, ranked)
      invariant every group in groups {
        every member in group { not set_aside.has(member) }
      }

      if set_aside.has(sample) or groups.any(group => group.has(sample)) { continue }
      _ = place(evidence, edit groups, sample)
    }

    torn = torn_samples(evidence, groups, ranked)
    if torn.is_empty() { return groups }
    spec before = set_aside
    set_aside.extend(torn)
    proof lemmas.setting_aside_leaves_fewer(before, set_aside, ranked, torn[0])
  }
}

// Makes one group of the sample and all the groups that it fits, unless two of those are distinct.
fn place(evidence: Evidence, edit groups: List<Group>, sample: Sample) -> Bool {
  proved require are_sound(evidence, groups) and not is_placed(groups, sample)
  claim result == not fits_two(evidence, old groups, sample)
  claim groups == if result { rules.with_placed(evidence, old groups, sample) } else { old groups }
  claim are_sound(evidence, groups)
  claim every group in groups {
    every member in group { member == sample or is_placed(old groups, member) }
  }

  claim if result { is_placed(groups, sample) }
  claim every member: Sample {
    if is_placed(old groups, member) { is_placed(groups, member) }
  }

  fitted = groups.filter(group => evidence.fits(sample, group))
  if evidence.any_distinct(fitted) { return false }

  proof lemmas.placing_keeps_rules(evidence, groups, sample)
  groups.retain(group => not fitted.has(group))
  groups.push(fitted.flat_map(group => group) + [sample])
  true
}

// Finds the samples that fit a group that's distinct from their own. The least complete go first,
// so that a good sample isn't given up for its match with a doubtful one.
fn torn_samples(evidence: Evidence, groups: [Group], ranked: [Sample]) -> List<Sample> {
  proved require are_sound(evidence, groups) and hold_only(groups, ranked)
  claim result.is_empty() == are_unambiguous(evidence, groups)
  claim if not result.is_empty() { is_placed(groups, result[0]) }

  var remaining = copy groups, torn = List<Sample>()
  for at, sample in reverse ranked {
    invariant if torn.is_empty() {
      remaining == groups and every done in ranked[at..] {
        every home in groups {
          every other in groups {
            if home.has(done) and rules.could_be(evidence, done, other) { other == home }
          }
        }
      }
    }

    invariant torn.is_empty()
      or (not are_unambiguous(evidence, groups) and is_placed(groups, torn[0]))

    proof lemmas.one_home(groups, sample)
    home = remaining.find_where(group => group.has(sample)) else continue
    if fits_rival(evidence, remaining, sample, remaining[home]) {
      remaining[home].retain(other => other != sample)
      torn.push(sample)
    }
  }

  torn
}

fn fits_rival(evidence: Evidence, groups: [Group], sample: Sample, home: [Sample]) -> Bool {
  groups.any(group => {
    evidence.fits(sample, group) and group != home and evidence.are_distinct(home, group)
  })
}
