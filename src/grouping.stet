// Groups samples into wolves. It starts afresh each time, so no match outlives its evidence.
import ./evidence { Evidence, Group, Sample }

// `ranked` lists each sample once, with the most complete first. Any that the result leaves out are
// unresolved.
pub fn group(evidence: Evidence, ranked: [Sample]) -> List<Group> {
  var groups = settle(evidence, ranked)

  // A sample that was set aside may have lost its second wolf since. A placement can make room for
  // another, so this repeats until there are none.
  loop {
    var has_changed = false
    for sample in ranked {
      if groups.any(group => group.has(sample)) { continue }
      var trial = groups
      if place(evidence, edit trial, sample) and torn_samples(evidence, trial, ranked).is_empty() {
        groups = trial
        has_changed = true
      }
    }

    if not has_changed { return groups }
  }
}

// Places the samples in order. One may be placed before the second wolf that it fits has appeared,
// and others may be placed because of it. So it's set aside, and the work starts again.
fn settle(evidence: Evidence, ranked: [Sample]) -> List<Group> {
  var contenders = copy ranked
  loop {
    var groups = List<Group>()
    for sample in contenders { _ = place(evidence, edit groups, sample) }

    torn = torn_samples(evidence, groups, ranked)
    if torn.is_empty() { return groups }
    contenders.retain(sample => not torn.has(sample))
  }
}

// Makes one group of the sample and all the groups that it fits, unless two of those are distinct.
fn place(evidence: Evidence, edit groups: List<Group>, sample: Sample) -> Bool {
  var joined: Group = [sample], fitted = List<Int>()
  for at, group in groups {
    if not evidence.fits(sample, group) { continue }
    if evidence.are_distinct(joined, group) { return false }
    joined.extend(group)
    fitted.push(at)
  }

  for _, at in reverse fitted { _ = groups.remove(at) }
  groups.push(joined)
  true
}

// Finds the samples that fit a group that's distinct from their own. The least complete go first,
// so that a good sample isn't given up for its match with a doubtful one.
fn torn_samples(evidence: Evidence, groups: [Group], ranked: [Sample]) -> List<Sample> {
  var remaining = copy groups, torn = List<Sample>()
  for _, sample in reverse ranked {
    home = remaining.find_where(group => group.has(sample)) else continue
    if fits_rival(evidence, remaining, sample, remaining[home]) {
      remaining[home].retain(other => other != sample)
      torn.push(sample)
    }
  }

  torn
}

fn fits_rival(evidence: Evidence, groups: [Group], sample: Sample, home: [Sample]) -> Bool {
  groups.any(group => evidence.fits(sample, group) and evidence.are_distinct(home, group))
}
