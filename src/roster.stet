// Gives the wolves labels that last from one grouping to the next, and remembers the retired ones.
import time
import ./evidence { Evidence, Group, Sample }

// The number in a label such as W12.
pub type Label = Int where it >= 1

pub fn format_label(label: Label) -> Text { "W{label}" }

pub fn parse_label(text: Str) -> Label? {
  digits = try text.strip_prefix("W")
  Label.of(try digits.parse_digits(10))
}

// `known_as` has the wolf's own label, and every retired label that leads to it.
pub data Wolf { label: Label, samples: Group, known_as: Set<Label> }

// A wolf as it last was, and the labels of those that replaced it on that day.
pub data Retirement { date: time.Date, wolf: Wolf, heirs: List<Label> }

pub type Roster {
  pub readonly wolves: List<Wolf> = [],
  pub readonly retirements: List<Retirement> = [],
  labels_issued: Int = 0,
}

pub fn Roster.new() -> Roster { Roster {} }

// Returns the wolf that has this label, or the wolves that have replaced it.
pub fn Roster.leads_to(self, label: Label) -> List<Wolf> {
  @wolves.filter(wolf => wolf.known_as.has(label))
}

// A wolf from the previous grouping, and the positions of the groups that replace it.
data Succession { wolf: Wolf, heirs: List<Int> }

// Replaces the wolves with these groups. A wolf that carries on as one group keeps its label, and
// if several become one, the oldest label stays. Every other label is retired.
pub fn Roster.relabel(edit self, evidence: Evidence, groups: [Group], date: time.Date) {
  successions =
    @wolves.map(wolf => Succession { wolf, heirs: heirs(evidence, groups, wolf.samples) })

  var wolves = List<Wolf>()
  for at, samples in groups {
    label = kept_label(successions, at) else @issue_label()
    var known_as = inherited_labels(successions, @retirements, at, samples)
    known_as.add(label)
    wolves.push(Wolf { label, samples, known_as })
  }

  for succession in successions {
    if wolves.any(wolf => wolf.label == succession.wolf.label) { continue }
    labels = succession.heirs.map(at => wolves[at].label).sorted()
    @retirements.push(Retirement { date, wolf: succession.wolf, heirs: labels })
  }

  @wolves = wolves
}

fn Roster.issue_label(edit self) -> Label {
  @labels_issued += 1
  @labels_issued
}

// A wolf is replaced by the groups that hold its samples. If none does, it's replaced by those that
// its unresolved samples fit.
fn heirs(evidence: Evidence, groups: [Group], samples: [Sample]) -> List<Int> {
  holders = positions(groups, group => overlap(group, samples))
  if not holders.is_empty() { return holders }
  positions(groups, group => samples.any(sample => evidence.fits(sample, group)))
}

fn positions(groups: [Group], is_wanted: fn([Sample]) -> Bool) -> List<Int> {
  var found = List<Int>()
  for at, group in groups {
    if is_wanted(group) { found.push(at) }
  }

  found
}

fn overlap(first: [Sample], second: [Sample]) -> Bool { first.any(sample => second.has(sample)) }

fn kept_label(successions: [Succession], at: Int) -> Label? {
  successions.filter(each => each.heirs == [at]).map(each => each.wolf.label).min()
}

// A group answers to the labels of the wolves that it replaces. It also answers to those of a
// retired wolf whose sample it holds, since that sample may have been out of use on the day.
fn inherited_labels(
  successions: [Succession],
  retirements: [Retirement],
  at: Int,
  samples: [Sample],
) -> Set<Label> {
  var labels = Set<Label>()
  for succession in successions {
    if succession.heirs.has(at) { labels.add_all(succession.wolf.known_as) }
  }

  for retirement in retirements {
    if overlap(samples, retirement.wolf.samples) { labels.add_all(retirement.wolf.known_as) }
  }

  labels
}
