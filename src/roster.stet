// Gives the wolves labels that last from one grouping to the next, and remembers the retired ones.
part roster_lemmas, roster_steps

import time
import ./archive { Archive, was_left_with }
import ./evidence { Evidence, Group, Sample }
import ./index { Index }
import ./rules { replaces, share_a_sample }

// The number in a label such as W12.
pub type Label = Int where it >= 1

pub fn format_label(label: Label) -> Text { "W{label}" }

pub fn parse_label(text: Str) -> Label? {
  digits = try text.strip_prefix("W")
  Label.of(try digits.parse_digits(10))
}

// `known_as` has the wolf's own label, and every retired label that leads to it.
pub data Wolf { label: Label, samples: Group, known_as: Set<Label> }

// A wolf as it last was, and the labels of those that replaced it on that day.
pub data Retirement { date: time.Date, wolf: Wolf, heirs: List<Label> }

pub type Roster {
  pub readonly wolves: List<Wolf> = [],
  pub readonly retirements: List<Retirement> = [],
  labels_issued: Int = 0,
}
  claim @labels_issued >= 0
  claim every wolf in @wolves {
    wolf.known_as.has(wolf.label) and wolf.label <= @labels_issued
  }
  // No two wolves have the same label.
  claim every i, first in @wolves {
    every j, second in @wolves { i == j or first.label != second.label }
  }
  // A retired label is never used again.
  claim every retired in @retirements {
    retired.wolf.known_as.has(retired.wolf.label)
      and retired.wolf.label <= @labels_issued
      and every wolf in @wolves { wolf.label != retired.wolf.label }
  }
  // Whoever has an old label can always find the wolves that now hold its last samples.
  claim every retired in @retirements {
    every wolf in @wolves {
      if share_a_sample(wolf.samples, retired.wolf.samples) {
        wolf.known_as.has(retired.wolf.label)
      }
    }
  }
  // Only a retired label is handed on, so one that's in use leads to its own wolf alone.
  claim every wolf in @wolves { has_only_retired_aliases(wolf, @retirements) }
  claim every retired in @retirements { has_only_retired_aliases(retired.wolf, @retirements) }

spec fn is_retired(retirements: [Retirement], label: Label) -> Bool {
  any retired in retirements { retired.wolf.label == label }
}

spec fn has_only_retired_aliases(wolf: Wolf, retirements: [Retirement]) -> Bool {
  every label in wolf.known_as { label == wolf.label or is_retired(retirements, label) }
}

pub fn Roster.new() -> Roster { Roster {} }

// Returns the wolf that has this label, or the wolves that have replaced it.
pub fn Roster.leads_to(self, label: Label) -> List<Wolf> {
  claim every wolf in @wolves { result.has(wolf) == wolf.known_as.has(label) }
  claim every wolf in result { @wolves.has(wolf) }
  claim if any wolf in @wolves { wolf.label == label } {
    every wolf in result { wolf.label == label }
  }

  @wolves.filter(wolf => wolf.known_as.has(label))
}

// Replaces the wolves with these groups. A wolf that carries on as one group keeps its label, and
// if several become one, the oldest label stays. Every other label is retired.
pub fn Roster.relabel(edit self, evidence: Evidence, groups: [Group], date: time.Date) {
  claim @wolves.size == groups.size and every at, wolf in @wolves { wolf.samples == groups[at] }
  claim heirs_inherit(evidence, groups, old @wolves, @wolves)
  claim later_holders_inherit(old @retirements, @wolves)
  claim inherit_nothing_else(evidence, groups, old self, @wolves)
  claim have_oldest_or_new_labels(evidence, groups, old self, @wolves)
  claim records_retirements(evidence, groups, date, old self, self)
  claim loses_no_label(old self, self)

  successions = find_successions(evidence, groups, @wolves)
  var issued = @labels_issued
  wolves = give_labels(groups, successions, Archive.of(@retirements), edit issued)
  retiring = retire(successions, wolves, date)
  proof retiring_names_heirs(evidence, groups, successions, wolves, retiring)
  proof holders_inherit(evidence, groups, successions, wolves)
  proof aliases_are_retired(self, successions, wolves, retiring)
  @retirements.extend(retiring)
  @wolves = wolves
  @labels_issued = issued
}

// Whatever led to a wolf now leads to each of the wolves that replace it.
spec fn heirs_inherit(evidence: Evidence, groups: [Group], before: [Wolf], wolves: [Wolf]) -> Bool {
  every earlier in before {
    every wolf in wolves {
      if replaces(evidence, groups, wolf.samples, earlier.samples) {
        inherits(wolf.known_as, earlier)
      }
    }
  }
}

// Whatever led to a retired wolf leads to each wolf that holds one of its last samples.
spec fn later_holders_inherit(retirements: [Retirement], wolves: [Wolf]) -> Bool {
  every retired in retirements {
    every wolf in wolves {
      if share_a_sample(wolf.samples, retired.wolf.samples) {
        inherits(wolf.known_as, retired.wolf)
      }
    }
  }
}

// No label leads to a wolf for any reason but those two.
spec fn inherit_nothing_else(
  evidence: Evidence,
  groups: [Group],
  before: Roster,
  wolves: [Wolf],
) -> Bool {
  every wolf in wolves {
    every label in wolf.known_as {
      label == wolf.label
        or (any earlier in before.wolves {
          earlier.known_as.has(label) and replaces(evidence, groups, wolf.samples, earlier.samples)
        })
        or was_left_with(before.retirements, label, wolf.samples)
    }
  }
}

// A wolf has the oldest label of those that it alone replaces, or else one that's new.
spec fn have_oldest_or_new_labels(
  evidence: Evidence,
  groups: [Group],
  before: Roster,
  wolves: [Wolf],
) -> Bool {
  (every at, wolf in wolves {
    every earlier in before.wolves {
      if is_sole_heir(evidence, groups, at, earlier.samples) { wolf.label <= earlier.label }
    }
  })
    and every at, wolf in wolves {
      wolf.label > before.labels_issued or any earlier in before.wolves {
        earlier.label == wolf.label and is_sole_heir(evidence, groups, at, earlier.samples)
      }
    }
}

// A new retirement is recorded with its day, and with just the wolves that replaced that one.
spec fn records_retirements(
  evidence: Evidence,
  groups: [Group],
  date: time.Date,
  before: Roster,
  after: Roster,
) -> Bool {
  every retired in after.retirements {
    before.retirements.has(retired)
      or (retired.date == date
        and before.wolves.has(retired.wolf)
        and names_its_heirs(evidence, groups, after.wolves, retired))
  }
}

// No label just disappears, and no retirement is forgotten.
spec fn loses_no_label(before: Roster, after: Roster) -> Bool {
  (every retired in before.retirements { after.retirements.has(retired) })
    and every earlier in before.wolves {
      is_kept_or_retired(earlier, after.wolves, after.retirements)
    }
}

spec fn is_kept_or_retired(earlier: Wolf, wolves: [Wolf], retirements: [Retirement]) -> Bool {
  (any wolf in wolves { wolf.label == earlier.label })
    or any retired in retirements { retired.wolf == earlier }
}

// Every label that led to `earlier` is one of these.
spec fn inherits(labels: Set<Label>, earlier: Wolf) -> Bool {
  every label in earlier.known_as { labels.has(label) }
}

// The group at this position replaces `earlier`, and no other does.
spec fn is_sole_heir(evidence: Evidence, groups: [Group], at: Size, earlier: [Sample]) -> Bool {
  opaque

  0 <= at < groups.size
    and every i, group in groups { replaces(evidence, groups, group, earlier) == (i == at) }
}

spec fn names_its_heirs(
  evidence: Evidence,
  groups: [Group],
  wolves: [Wolf],
  retired: Retirement,
) -> Bool {
  opaque

  (every label in retired.heirs {
    any wolf in wolves { wolf.label == label }
  })
    and every wolf in wolves {
      retired.heirs.has(wolf.label)
        == replaces(evidence, groups, wolf.samples, retired.wolf.samples)
    }
}
