// Why the positions of a wolf's heirs say what the claims about labels need.
part of roster

proof fn one_position_is_sole_heir(
  evidence: Evidence,
  groups: [Group],
  earlier: [Sample],
  found: [Size],
) {
  require found.all_distinct(at => at), every at in found { 0 <= at < groups.size }
  require every at, group in groups { found.has(at) == replaces(evidence, groups, group, earlier) }
  claim every at in 0..groups.size {
    (found == [at]) == is_sole_heir(evidence, groups, at, earlier)
  }

  if found.size > 1 {
    prove found[0] != found[1] and replaces(evidence, groups, groups[found[1]], earlier)
  }
}

proof fn retiring_names_heirs(
  evidence: Evidence,
  groups: [Group],
  successions: [Succession],
  wolves: [Wolf],
  retiring: [Retirement],
) {
  require wolves.size == groups.size, every at, wolf in wolves { wolf.samples == groups[at] }
  require wolves.all_distinct(wolf => wolf.label)
  require every each in successions { lists_its_heirs(evidence, groups, each) }
  require every retired in retiring {
    any each in successions { is_retirement_of(retired, each, wolves) }
  }

  claim every retired in retiring { names_its_heirs(evidence, groups, wolves, retired) }
}

// A wolf that holds a sample of an earlier one is its heir, and so answers to its label.
proof fn holders_inherit(
  evidence: Evidence,
  groups: [Group],
  successions: [Succession],
  wolves: [Wolf],
) {
  require wolves.size == groups.size, every at, wolf in wolves { wolf.samples == groups[at] }
  require every each in successions {
    lists_its_heirs(evidence, groups, each) and each.wolf.known_as.has(each.wolf.label)
  }

  require every at, wolf in wolves {
    every each in successions {
      if each.heirs.has(at) { inherits(wolf.known_as, each.wolf) }
    }
  }

  claim every each in successions {
    every at, wolf in wolves {
      if share_a_sample(wolf.samples, each.wolf.samples) { wolf.known_as.has(each.wolf.label) }
    }
  } by {
    prove if share_a_sample(groups[at], each.wolf.samples) { each.heirs.has(at) }
  }
}

// A label is only kept by its wolf's sole heir, so one that's handed to another wolf is retired.
proof fn aliases_are_retired(
  before: Roster,
  successions: [Succession],
  wolves: [Wolf],
  retiring: [Retirement],
) {
  require successions.map(each => each.wolf) == before.wolves
  require every at, wolf in wolves { has_right_label(wolf, at, successions, before.labels_issued) }
  require every at, wolf in wolves { has_right_aliases(wolf, at, successions, before.retirements) }
  require every each in successions { is_kept_or_retired(each.wolf, wolves, retiring) }
  claim every wolf in wolves {
    has_only_retired_aliases(wolf, before.retirements + retiring)
  }

  prove every each in successions {
    every at, wolf in wolves {
      if each.heirs.has(at) {
        wolf.label == each.wolf.label or is_retired(retiring, each.wolf.label)
      }
    }
  }
}
