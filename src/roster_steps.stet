// The steps of `Roster.relabel`: finding heirs, giving labels and retiring the rest.
part of roster

// A wolf from the previous grouping, and the positions of the groups that replace it.
data Succession { wolf: Wolf, heirs: List<Size> }

// The label led to a wolf that the group at this position replaces.
spec fn is_handed_to(successions: [Succession], label: Label, at: Size) -> Bool {
  any each in successions { each.wolf.known_as.has(label) and each.heirs.has(at) }
}

spec fn lists_its_heirs(evidence: Evidence, groups: [Group], each: Succession) -> Bool {
  (every at in each.heirs { at < groups.size }) and every at, group in groups {
    each.heirs.has(at) == replaces(evidence, groups, group, each.wolf.samples)
  }
}

fn find_successions(evidence: Evidence, groups: [Group], earlier: [Wolf]) -> List<Succession> {
  claim result.map(each => each.wolf) == earlier
  claim every each in result { lists_its_heirs(evidence, groups, each) }
  claim every each in result {
    every at in 0..groups.size {
      (each.heirs == [at]) == is_sole_heir(evidence, groups, at, each.wolf.samples)
    }
  }

  group_index = Index.of(groups)
  earlier.map(wolf => Succession {
    wolf,
    heirs: heirs(evidence, groups, group_index, wolf.samples),
  })
}

// A wolf is replaced by the groups that hold its samples. If none does, it's replaced by those that
// its unresolved samples fit.
fn heirs(evidence: Evidence, groups: [Group], group_index: Index, samples: [Sample]) -> List<Size> {
  proved require group_index.lists == groups
  claim every at, group in groups { result.has(at) == replaces(evidence, groups, group, samples) }
  claim every at in result { 0 <= at < groups.size }
  claim every at in 0..groups.size {
    (result == [at]) == is_sole_heir(evidence, groups, at, samples)
  }

  var found = group_index.holding(samples)
  prove if not found.is_empty() { share_a_sample(groups[found[0]], samples) }
  if found.is_empty() {
    found = positions(groups, group => samples.any(sample => evidence.fits(sample, group)))
  }

  proof one_position_is_sole_heir(evidence, groups, samples, found)
  found
}

fn positions(groups: [Group], is_wanted: pure fn([Sample]) -> Bool) -> List<Size> {
  claim every at in result { 0 <= at < groups.size }
  claim every at, group in groups { result.has(at) == is_wanted(group) }
  claim result.all_distinct(at => at)

  var found = List<Size>()
  for at, group in groups {
    invariant every i in found { 0 <= i < at }

    if is_wanted(group) { found.push(at) }
  }

  found
}

// The wolf at this position has the oldest label of those that it alone replaces, or a new one.
spec fn has_right_label(wolf: Wolf, at: Size, successions: [Succession], issued: Int) -> Bool {
  (wolf.label > issued
      or any each in successions { each.wolf.label == wolf.label and each.heirs == [at] })
    and every each in successions {
      if each.heirs == [at] { wolf.label <= each.wolf.label }
    }
}

// The wolf at this position answers to its own label, to those that it inherits, and to no other.
spec fn has_right_aliases(
  wolf: Wolf,
  at: Size,
  successions: [Succession],
  retirements: [Retirement],
) -> Bool {
  wolf.known_as.has(wolf.label)
    and (every each in successions {
      if each.heirs.has(at) { inherits(wolf.known_as, each.wolf) }
    })
    and (every retired in retirements {
      if share_a_sample(wolf.samples, retired.wolf.samples) {
        inherits(wolf.known_as, retired.wolf)
      }
    })
    and every label in wolf.known_as {
      label == wolf.label
        or is_handed_to(successions, label, at)
        or was_left_with(retirements, label, wolf.samples)
    }
}

// Makes a wolf of each group. `issued` is the number of labels that have been issued so far.
fn give_labels(
  groups: [Group],
  successions: [Succession],
  archive: Archive,
  edit issued: Int,
) -> List<Wolf> {
  proved require successions.all_distinct(each => each.wolf.label)
  proved require issued >= 0 and every each in successions { each.wolf.label <= issued }
  claim result.size == groups.size and issued >= old issued
  claim every at, wolf in result { wolf.samples == groups[at] and wolf.label <= issued }
  claim every at, wolf in result { has_right_label(wolf, at, successions, old issued) }
  claim every at, wolf in result {
    has_right_aliases(wolf, at, successions, archive.retirements)
  }

  claim result.all_distinct(wolf => wolf.label)

  var wolves = List<Wolf>()
  for at, samples in groups {
    invariant wolves.size == at and issued >= old issued
    invariant every i, wolf in wolves { wolf.samples == groups[i] and wolf.label <= issued }
    invariant every i, wolf in wolves { has_right_label(wolf, i, successions, old issued) }
    invariant every i, wolf in wolves {
      has_right_aliases(wolf, i, successions, archive.retirements)
    }

    invariant wolves.all_distinct(wolf => wolf.label)

    label = kept_label(successions, at) else issue_label(edit issued)
    var known_as = inherited_labels(successions, archive, at, samples)
    known_as.add(label)
    wolves.push(Wolf { label, samples, known_as })
  }

  wolves
}

fn issue_label(edit issued: Int) -> Label {
  issued += 1
  issued
}

fn kept_label(successions: [Succession], at: Size) -> Label? {
  claim if result is some(label) {
    any each in successions { each.wolf.label == label and each.heirs == [at] }
  }

  claim every each in successions {
    if each.heirs == [at] { result is some(label) and label <= each.wolf.label }
  }

  successions.filter(each => each.heirs == [at]).map(each => each.wolf.label).min()
}

// A group answers to the labels of the wolves that it replaces. It also answers to those of a
// retired wolf whose sample it holds, since that sample may have been out of use on the day.
fn inherited_labels(
  successions: [Succession],
  archive: Archive,
  at: Size,
  samples: [Sample],
) -> Set<Label> {
  claim every each in successions {
    if each.heirs.has(at) { inherits(result, each.wolf) }
  }

  claim every retired in archive.retirements {
    if share_a_sample(samples, retired.wolf.samples) { inherits(result, retired.wolf) }
  }

  claim every label in result {
    is_handed_to(successions, label, at) or was_left_with(archive.retirements, label, samples)
  }

  var labels = archive.labels_left_with(samples)
  for succession in successions {
    if succession.heirs.has(at) { labels.add_all(succession.wolf.known_as) }
  }

  labels
}

spec fn is_retirement_of(retired: Retirement, each: Succession, wolves: [Wolf]) -> Bool {
  each.wolf == retired.wolf
    and (every at in each.heirs { at < wolves.size })
    and retired.heirs == each.heirs.map(at => wolves[at].label)
}

// Retires each wolf whose label none of these has kept.
fn retire(successions: [Succession], wolves: [Wolf], date: time.Date) -> List<Retirement> {
  claim every retired in result {
    retired.date == date and any each in successions { is_retirement_of(retired, each, wolves) }
  }

  claim every retired in result {
    every wolf in wolves { wolf.label != retired.wolf.label }
  }

  claim every each in successions { is_kept_or_retired(each.wolf, wolves, result) }

  successions
    .filter(each => not wolves.any(wolf => wolf.label == each.wolf.label))
    .map(each => Retirement {
      date,
      wolf: each.wolf,
      heirs: each.heirs.map(at => wolves[at].label),
    })
}
