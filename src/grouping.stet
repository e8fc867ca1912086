// Groups samples into wolves. It starts afresh each time, so no match outlives its evidence.
part grouping_lemmas

import ./draft { Draft }
import ./evidence { Evidence, Group, Sample }
import ./rules { are_sound, are_unambiguous, hold_only, is_accounted_for, is_placed }

// `ranked` lists the samples with the most complete first. Any that the result leaves out are
// unresolved.
pub fn group(evidence: Evidence, ranked: [Sample]) -> List<Group> {
  claim are_sound(evidence, result) and are_unambiguous(evidence, result)
  claim hold_only(result, ranked)
  claim every sample in ranked { is_accounted_for(evidence, result, sample) }
  claim terminates

  draft = place_in_order(evidence, ranked)

  // Only the samples that are linked to a tangled one are tried in other orders. So the search is
  // small, and a tangle has no say in any other wolf.
  var tried = Set<Sample>(), reordered = List<Sample>()
  for sample in tangled_samples(evidence, draft, ranked) {
    if tried.has(sample) { continue }
    linked = evidence.linked_to([sample])
    tried.add_all(linked)
    usual = ranked.filter(other => linked.has(other))
    order = less_tangled_order(evidence, usual)
    if order != usual { reordered.extend(order) }
  }

  if reordered.is_empty() { return draft.finish() }
  place_in_order(evidence, put_first(reordered, ranked)).finish()
}

// The samples that were left out though they don't fit two wolves. Each may be a wolf that the head
// count misses, because samples that fit it were given to others.
fn tangled_samples(evidence: Evidence, draft: Draft, samples: [Sample]) -> List<Sample> {
  samples.filter(sample => not draft.holds(sample) and not draft.fits_two(evidence, sample))
}

// Makes room for one tangled sample at a time, for as long as that leaves fewer of them. It can
// miss an order that's two such steps away, and a ring may have none that places everything.
fn less_tangled_order(evidence: Evidence, ranked: [Sample]) -> List<Sample> {
  var order = copy ranked
  loop {
    decreases count_tangled(evidence, order)

    draft = place_in_order(evidence, order)
    tangled = tangled_samples(evidence, draft, order)
    trials = tangled.map(sample => put_first(making_room(evidence, draft, order, sample), order))
    better = trials.first_where(trial => count_tangled(evidence, trial) < tangled.size)
    order = better else return order
  }
}

fn count_tangled(evidence: Evidence, order: [Sample]) -> Size {
  tangled_samples(evidence, place_in_order(evidence, order), order).size
}

// The samples that keep their wolves if this one is placed, and those that then fit two give way.
fn making_room(evidence: Evidence, draft: Draft, order: [Sample], sample: Sample) -> List<Sample> {
  proved require are_sound(evidence, draft.groups()) and hold_only(draft.groups(), order)
  proved require order.has(sample) and not is_placed(draft.groups(), sample)

  var trial = copy draft
  _ = trial.place(evidence, sample)
  torn = torn_samples(evidence, trial, order)
  trial.finish().flat_map(group => group).filter(member => not torn.has(member))
}

fn put_first(first: [Sample], samples: [Sample]) -> List<Sample> {
  claim every sample: Sample { result.has(sample) == samples.has(sample) }

  samples.sorted_by(sample => first.find(sample) else first.size)
}

// Any order gives wolves that keep the rules, but some orders leave more samples tangled.
fn place_in_order(evidence: Evidence, ranked: [Sample]) -> Draft {
  claim are_sound(evidence, result.groups()) and are_unambiguous(evidence, result.groups())
  claim hold_only(result.groups(), ranked)
  claim every sample in ranked { is_accounted_for(evidence, result.groups(), sample) }
  claim terminates

  var draft = settle(evidence, ranked)

  // A sample that was set aside may have lost its second wolf since. A placement can make room for
  // another, so this repeats until there are none.
  loop {
    decreases count_unplaced(draft.groups(), ranked)

    spec unplaced_before = count_unplaced(draft.groups(), ranked)
    var has_changed = false
    for at, sample in ranked {
      invariant are_sound(evidence, draft.groups())
        and are_unambiguous(evidence, draft.groups())
        and hold_only(draft.groups(), ranked)
      invariant has_changed
        or every done in ranked[..at] { is_accounted_for(evidence, draft.groups(), done) }
      invariant count_unplaced(draft.groups(), ranked)
        <= unplaced_before - if has_changed { 1 } else { 0 }

      if draft.holds(sample) or draft.fits_two(evidence, sample) { continue }
      var trial = draft
      if trial.place(evidence, sample) and torn_samples(evidence, trial, ranked).is_empty() {
        proof placing_leaves_fewer(draft.groups(), trial.groups(), ranked, sample)
        draft = trial
        has_changed = true
      }
    }

    if not has_changed { return draft }
  }
}

// Places the samples in order. One may be placed before the second wolf that it fits has appeared,
// and others may be placed because of it. So it's set aside, and the work starts again.
fn settle(evidence: Evidence, ranked: [Sample]) -> Draft {
  claim are_sound(evidence, result.groups()) and are_unambiguous(evidence, result.groups())
  claim hold_only(result.groups(), ranked)

  var set_aside = Set<Sample>()
  loop {
    decreases ranked.count(sample => not set_aside.has(sample))

    var draft = Draft.new()
    for sample in ranked {
      invariant are_sound(evidence, draft.groups()) and hold_only(draft.groups(), ranked)
      invariant every group in draft.groups() {
        every member in group { not set_aside.has(member) }
      }

      if set_aside.has(sample) or draft.holds(sample) { continue }
      _ = draft.place(evidence, sample)
    }

    torn = torn_samples(evidence, draft, ranked)
    if torn.is_empty() { return draft }
    spec before = set_aside
    set_aside.extend(torn)
    proof setting_aside_leaves_fewer(before, set_aside, ranked, torn[0])
  }
}

spec fn is_torn(evidence: Evidence, groups: [Group], sample: Sample) -> Bool {
  any home in groups {
    any other in groups {
      home.has(sample) and other != home and rules.fits(evidence, sample, other)
    }
  }
}

// Finds the samples that fit a group that's distinct from their own. The least complete go first,
// so that a good sample isn't given up for its match with a doubtful one.
fn torn_samples(evidence: Evidence, draft: Draft, ranked: [Sample]) -> List<Sample> {
  proved require are_sound(evidence, draft.groups()) and hold_only(draft.groups(), ranked)
  claim result.is_empty() == are_unambiguous(evidence, draft.groups())
  claim if not result.is_empty() { is_placed(draft.groups(), result[0]) }

  var torn = List<Sample>()
  for at, sample in reverse ranked {
    invariant if torn.is_empty() {
      every done in ranked[at..] { not is_torn(evidence, draft.groups(), done) }
    } else {
      is_torn(evidence, draft.groups(), torn[0])
    }

    if draft.holds(sample) and fits_rival(evidence, draft, sample, torn) { torn.push(sample) }
  }

  torn
}

// The samples that are already torn have no say.
fn fits_rival(evidence: Evidence, draft: Draft, sample: Sample, torn: [Sample]) -> Bool {
  proved require are_sound(evidence, draft.groups()) and is_placed(draft.groups(), sample)
  claim if torn.is_empty() { result == is_torn(evidence, draft.groups(), sample) }

  draft.rivals(evidence, sample).any(group => {
    rival = without(group, torn)
    evidence.fits(sample, rival) and evidence.are_distinct(without(draft.home(sample), torn), rival)
  })
}

fn without(group: [Sample], torn: [Sample]) -> Group {
  claim if torn.is_empty() { result == group }

  group.filter(sample => not torn.has(sample))
}
