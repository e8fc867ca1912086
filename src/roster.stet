// Gives the wolves labels that last from one grouping to the next, and remembers the retired ones.
part roster_lemmas

import time
import ./archive { Archive, was_left_with }
import ./evidence { Evidence, Group, Sample }
import ./index { Index }
import ./rules { replaces, share_a_sample }

// The number in a label such as W12.
pub type Label = Int where it >= 1

pub fn format_label(label: Label) -> Text { "W{label}" }

pub fn parse_label(text: Str) -> Label? {
  digits = try text.strip_prefix("W")
  Label.of(try digits.parse_digits(10))
}

// `known_as` has the wolf's own label, and every retired label that leads to it.
pub data Wolf { label: Label, samples: Group, known_as: Set<Label> }

// A wolf as it last was, and the labels of those that replaced it on that day.
pub data Retirement { date: time.Date, wolf: Wolf, heirs: List<Label> }

pub type Roster {
  pub readonly wolves: List<Wolf> = [],
  pub readonly retirements: List<Retirement> = [],
  labels_issued: Int = 0,
}
  claim @labels_issued >= 0
  claim every wolf in @wolves {
    wolf.known_as.has(wolf.label) and wolf.label <= @labels_issued
  }
  // No two wolves have the same label.
  claim every i, first in @wolves {
    every j, second in @wolves { i == j or first.label != second.label }
  }
  // A retired label is never used again.
  claim every retired in @retirements {
    retired.wolf.known_as.has(retired.wolf.label)
      and retired.wolf.label <= @labels_issued
      and every wolf in @wolves { wolf.label != retired.wolf.label }
  }
  // Whoever has an old label can always find the wolves that now hold its last samples.
  claim every retired in @retirements {
    every wolf in @wolves {
      if share_a_sample(wolf.samples, retired.wolf.samples) {
        wolf.known_as.has(retired.wolf.label)
      }
    }
  }
  // Only a retired label is handed on, so one that's in use leads to its own wolf alone.
  claim every wolf in @wolves { has_only_retired_aliases(wolf, @retirements) }
  claim every retired in @retirements { has_only_retired_aliases(retired.wolf, @retirements) }

spec fn is_retired(retirements: [Retirement], label: Label) -> Bool {
  any retired in retirements { retired.wolf.label == label }
}

spec fn has_only_retired_aliases(wolf: Wolf, retirements: [Retirement]) -> Bool {
  every label in wolf.known_as { label == wolf.label or is_retired(retirements, label) }
}

pub fn Roster.new() -> Roster { Roster {} }

// Returns the wolf that has this label, or the wolves that have replaced it.
pub fn Roster.leads_to(self, label: Label) -> List<Wolf> {
  claim every wolf in @wolves { result.has(wolf) == wolf.known_as.has(label) }
  claim every wolf in result { @wolves.has(wolf) }
  claim if any wolf in @wolves { wolf.label == label } {
    every wolf in result { wolf.label == label }
  }

  @wolves.filter(wolf => wolf.known_as.has(label))
}

// A wolf from the previous grouping, and the positions of the groups that replace it.
data Succession { wolf: Wolf, heirs: List<Size> }

// Replaces the wolves with these groups. A wolf that carries on as one group keeps its label, and
// if several become one, the oldest label stays. Every other label is retired.
pub fn Roster.relabel(edit self, evidence: Evidence, groups: [Group], date: time.Date) {
  claim @wolves.size == groups.size and every at, wolf in @wolves { wolf.samples == groups[at] }

  // Whatever led to a wolf now leads to each of the wolves that replace it.
  claim every earlier in old @wolves {
    every wolf in @wolves {
      if replaces(evidence, groups, wolf.samples, earlier.samples) {
        inherits(wolf.known_as, earlier)
      }
    }
  }

  // Whatever led to a retired wolf leads to each wolf that holds one of its last samples.
  claim every retired in old @retirements {
    every wolf in @wolves {
      if share_a_sample(wolf.samples, retired.wolf.samples) {
        inherits(wolf.known_as, retired.wolf)
      }
    }
  }

  // No label leads to a wolf for any other reason.
  claim every wolf in @wolves {
    every label in wolf.known_as {
      label == wolf.label
        or (any earlier in old @wolves {
          earlier.known_as.has(label) and replaces(evidence, groups, wolf.samples, earlier.samples)
        })
        or was_left_with(old @retirements, label, wolf.samples)
    }
  }

  // A wolf has the oldest label of those that it alone replaces, or else one that's new.
  claim every at, wolf in @wolves {
    every earlier in old @wolves {
      if is_sole_heir(evidence, groups, at, earlier.samples) { wolf.label <= earlier.label }
    }
  }

  claim every at, wolf in @wolves {
    wolf.label > old @labels_issued or any earlier in old @wolves {
      earlier.label == wolf.label and is_sole_heir(evidence, groups, at, earlier.samples)
    }
  }

  // A retirement is recorded with its day, and with just the wolves that replaced that one.
  claim every retired in @retirements {
    (old @retirements).has(retired)
      or (retired.date == date
        and (old @wolves).has(retired.wolf)
        and names_its_heirs(evidence, groups, @wolves, retired))
  }

  // No label just disappears, and no retirement is forgotten.
  claim every retired in old @retirements { @retirements.has(retired) }
  claim every earlier in old @wolves {
    (any wolf in @wolves { wolf.label == earlier.label })
      or any retired in @retirements { retired.wolf == earlier }
  }

  successions = find_successions(evidence, groups, @wolves)
  var issued = @labels_issued
  wolves = give_labels(groups, successions, Archive.of(@retirements), edit issued)
  retiring = retire(successions, wolves, date)
  proof retiring_names_heirs(evidence, groups, successions, wolves, retiring)
  proof holders_inherit(evidence, groups, successions, wolves)
  @retirements.extend(retiring)
  @wolves = wolves
  @labels_issued = issued
}

// Every label that led to `earlier` is one of these.
spec fn inherits(labels: Set<Label>, earlier: Wolf) -> Bool {
  every label in earlier.known_as { labels.has(label) }
}

// The group at this position replaces `earlier`, and no other does.
spec fn is_sole_heir(evidence: Evidence, groups: [Group], at: Size, earlier: [Sample]) -> Bool {
  opaque

  0 <= at < groups.size
    and every i, group in groups { replaces(evidence, groups, group, earlier) == (i == at) }
}

spec fn names_its_heirs(
  evidence: Evidence,
  groups: [Group],
  wolves: [Wolf],
  retired: Retirement,
) -> Bool {
  opaque

  (every label in retired.heirs {
    any wolf in wolves { wolf.label == label }
  })
    and every wolf in wolves {
      retired.heirs.has(wolf.label)
        == replaces(evidence, groups, wolf.samples, retired.wolf.samples)
    }
}

// The label led to a wolf that the group at this position replaces.
spec fn is_handed_to(successions: [Succession], label: Label, at: Size) -> Bool {
  any each in successions { each.wolf.known_as.has(label) and each.heirs.has(at) }
}

spec fn lists_its_heirs(evidence: Evidence, groups: [Group], each: Succession) -> Bool {
  (every at in each.heirs { at < groups.size }) and every at, group in groups {
    each.heirs.has(at) == replaces(evidence, groups, group, each.wolf.samples)
  }
}

fn find_successions(evidence: Evidence, groups: [Group], earlier: [Wolf]) -> List<Succession> {
  claim result.map(each => each.wolf) == earlier
  claim every each in result { lists_its_heirs(evidence, groups, each) }
  claim every each in result {
    every at in 0..groups.size {
      (each.heirs == [at]) == is_sole_heir(evidence, groups, at, each.wolf.samples)
    }
  }

  group_index = Index.of(groups)
  earlier.map(wolf => Succession {
    wolf,
    heirs: heirs(evidence, groups, group_index, wolf.samples),
  })
}

// A wolf is replaced by the groups that hold its samples. If none does, it's replaced by those that
// its unresolved samples fit.
fn heirs(evidence: Evidence, groups: [Group], group_index: Index, samples: [Sample]) -> List<Size> {
  proved require group_index.lists == groups
  claim every at, group in groups { result.has(at) == replaces(evidence, groups, group, samples) }
  claim every at in result { 0 <= at < groups.size }
  claim every at in 0..groups.size {
    (result == [at]) == is_sole_heir(evidence, groups, at, samples)
  }

  var found = group_index.holding(samples)
  prove if not found.is_empty() { share_a_sample(groups[found[0]], samples) }
  if found.is_empty() {
    found = positions(groups, group => samples.any(sample => evidence.fits(sample, group)))
  }

  proof one_position_is_sole_heir(evidence, groups, samples, found)
  found
}

fn positions(groups: [Group], is_wanted: pure fn([Sample]) -> Bool) -> List<Size> {
  claim every at in result { 0 <= at < groups.size }
  claim every at, group in groups { result.has(at) == is_wanted(group) }
  claim result.all_distinct(at => at)

  var found = List<Size>()
  for at, group in groups {
    invariant every i in found { 0 <= i < at }

    if is_wanted(group) { found.push(at) }
  }

  found
}

// The wolf at this position has the oldest label of those that it alone replaces, or a new one.
spec fn has_right_label(wolf: Wolf, at: Size, successions: [Succession], issued: Int) -> Bool {
  (wolf.label > issued
      or any each in successions { each.wolf.label == wolf.label and each.heirs == [at] })
    and every each in successions {
      if each.heirs == [at] { wolf.label <= each.wolf.label }
    }
}

// The wolf at this position answers to its own label, to those that it inherits, and to no other.
spec fn has_right_aliases(
  wolf: Wolf,
  at: Size,
  successions: [Succession],
  retirements: [Retirement],
) -> Bool {
  wolf.known_as.has(wolf.label)
    and (every each in successions {
      if each.heirs.has(at) { inherits(wolf.known_as, each.wolf) }
    })
    and (every retired in retirements {
      if share_a_sample(wolf.samples, retired.wolf.samples) {
        inherits(wolf.known_as, retired.wolf)
      }
    })
    and every label in wolf.known_as {
      label == wolf.label
        or is_handed_to(successions, label, at)
        or was_left_with(retirements, label, wolf.samples)
    }
}

// Makes a wolf of each group. `issued` is the number of labels that have been issued so far.
fn give_labels(
  groups: [Group],
  successions: [Succession],
  archive: Archive,
  edit issued: Int,
) -> List<Wolf> {
  proved require successions.all_distinct(each => each.wolf.label)
  proved require issued >= 0 and every each in successions { each.wolf.label <= issued }
  claim result.size == groups.size and issued >= old issued
  claim every at, wolf in result { wolf.samples == groups[at] and wolf.label <= issued }
  claim every at, wolf in result { has_right_label(wolf, at, successions, old issued) }
  claim every at, wolf in result {
    has_right_aliases(wolf, at, successions, archive.retirements)
  }

  claim result.all_distinct(wolf => wolf.label)

  var wolves = List<Wolf>()
  for at, samples in groups {
    invariant wolves.size == at and issued >= old issued
    invariant every i, wolf in wolves { wolf.samples == groups[i] and wolf.label <= issued }
    invariant every i, wolf in wolves { has_right_label(wolf, i, successions, old issued) }
    invariant every i, wolf in wolves {
      has_right_aliases(wolf, i, successions, archive.retirements)
    }

    invariant wolves.all_distinct(wolf => wolf.label)

    label = kept_label(successions, at) else issue_label(edit issued)
    var known_as = inherited_labels(successions, archive, at, samples)
    known_as.add(label)
    wolves.push(Wolf { label, samples, known_as })
  }

  wolves
}

fn issue_label(edit issued: Int) -> Label {
  issued += 1
  issued
}

fn kept_label(successions: [Succession], at: Size) -> Label? {
  claim if result is some(label) {
    any each in successions { each.wolf.label == label and each.heirs == [at] }
  }

  claim every each in successions {
    if each.heirs == [at] { result is some(label) and label <= each.wolf.label }
  }

  successions.filter(each => each.heirs == [at]).map(each => each.wolf.label).min()
}

// A group answers to the labels of the wolves that it replaces. It also answers to those of a
// retired wolf whose sample it holds, since that sample may have been out of use on the day.
fn inherited_labels(
  successions: [Succession],
  archive: Archive,
  at: Size,
  samples: [Sample],
) -> Set<Label> {
  claim every each in successions {
    if each.heirs.has(at) { inherits(result, each.wolf) }
  }

  claim every retired in archive.retirements {
    if share_a_sample(samples, retired.wolf.samples) { inherits(result, retired.wolf) }
  }

  claim every label in result {
    is_handed_to(successions, label, at) or was_left_with(archive.retirements, label, samples)
  }

  var labels = archive.labels_left_with(samples)
  for succession in successions {
    if succession.heirs.has(at) { labels.add_all(succession.wolf.known_as) }
  }

  labels
}

// Retires each wolf whose label none of these has kept.
fn retire(successions: [Succession], wolves: [Wolf], date: time.Date) -> List<Retirement> {
  successions
    .filter(each => not wolves.any(wolf => wolf.label == each.wolf.label))
    .map(each => Retirement {
      date,
      wolf: each.wolf,
      heirs: each.heirs.map(at => wolves[at].label),
    })
}
