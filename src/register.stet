// The new register. It asks the Python comparison about each result, and regroups after each day.
import ./evidence { Evidence, Group, Sample }
import ./grouping
import ./ledger { Change, Ledger }
import ./legacy { Animal }
import ./roster { Label, Retirement, Roster, format_label }
import ./rules
import ./transcript { Transcript }
import ./verdicts
import ./winter { Notice }

pub type Register {
  pub readonly ledger: Ledger = Ledger.new(),
  transcript: Transcript = Transcript.new(),
  pub readonly evidence: Evidence = Evidence.new(),
  pub readonly roster: Roster = Roster.new(),
  // For each retired label, the changes on its last day that bore on it.
  causes: Map<Label, List<Change>> = Map(),
}
  claim verdicts.are_current(@transcript, @ledger, @evidence, Set())
  claim rules.are_sound(@evidence, @roster.wolves.map(wolf => wolf.samples))
  claim rules.are_unambiguous(@evidence, @roster.wolves.map(wolf => wolf.samples))
  claim covers_the_standing(@ledger, @evidence, @roster.wolves.map(wolf => wolf.samples))

// The sample has a result, and enough markers to match itself.
spec fn is_usable(ledger: Ledger, evidence: Evidence, sample: Sample) -> Bool {
  ledger.result(sample) is not none and evidence.verdict(sample, sample) == :matching
}

// The wolves hold only usable samples, and none of those is left out without a reason.
spec fn covers_the_standing(ledger: Ledger, evidence: Evidence, wolves: [Group]) -> Bool {
  every sample: Sample {
    if is_usable(ledger, evidence, sample) {
      rules.is_accounted_for(evidence, wolves, sample)
    } else {
      not rules.is_placed(wolves, sample)
    }
  }
}

// `tangled` means that placing the sample would leave it, or another, fitting two wolves.
pub type Reason = too_few_markers | fits_several(List<Label>) | tangled
pub data Unresolved { name: Text, reason: Reason }

pub fn Register.new() -> Register {
  claim result.ledger.received.size == 0

  Register {}
}

// The notices are in order of date.
pub fn Register.after(notices: [Notice]) -> Register {
  claim result.ledger.received == notices

  var register = Register.new()
  register.receive_days(notices)
  register
}

// Takes these notices a day at a time. They're in order of date.
pub fn Register.receive_days(edit self, notices: [Notice]) {
  claim @ledger.received == old @ledger.received + notices

  days = notices.chunks_by(notice => notice.date)
  for at, day in days {
    invariant @ledger.received == old @ledger.received + days[..at].flat_map(each => each)

    @receive(day)
  }
}

// Takes all of one day's notices.
fn Register.receive(edit self, day: [Notice]) {
  require not day.is_empty()
  claim @ledger.received == old @ledger.received + day

  // Yesterday's wolves have no say in today's.
  claim @roster.wolves.map(wolf => wolf.samples)
    == grouping.group(@evidence, rank(@ledger, @evidence))

  changes = @ledger.file(day)
  retired_before = @roster.retirements.size
  changed = Set.of(changes.map(change => change.sample))
  earlier_matches = @evidence.matches_of(changed)
  verdicts.compare_again(edit @transcript, @ledger, edit @evidence, changed)
  groups = grouping.group(@evidence, rank(@ledger, @evidence))
  @roster.relabel(@evidence, groups, day[0].date)
  prove @roster.wolves.map(wolf => wolf.samples) == groups

  // A notice can act through a match that it took away, so yesterday's matches count too.
  for retirement in @roster.retirements[retired_before..] {
    involved = @evidence.linked_to(retirement.wolf.samples, earlier_matches)
    @causes[retirement.wolf.label] = changes.filter(change => involved.has(change.sample))
  }
}

pub fn Register.causes_of(self, retirement: Retirement) -> [Change] {
  @causes.get(retirement.wolf.label) else panic("causes are kept as each label is retired")
}

// The standing samples that have enough markers, with the most complete first.
fn rank(ledger: Ledger, evidence: Evidence) -> List<Sample> {
  claim every sample: Sample { result.has(sample) == is_usable(ledger, evidence, sample) }

  ledger.ranked().filter(each => has_enough_markers(evidence, each.sample)).map(each => each.sample)
}

// With fewer than Python's MIN_SHARED_MARKERS, a sample can't match even itself. The grouping goes
// by that verdict, while `markers.is_poor` has its own copy of the number.
fn has_enough_markers(evidence: Evidence, sample: Sample) -> Bool {
  evidence.are_matching(sample, sample)
}

pub fn Register.name(self, sample: Sample) -> Str { @ledger.name(sample) }

pub fn Register.names(self, samples: [Sample]) -> List<Text> {
  samples.map(sample => Text(@name(sample))).sorted()
}

// The wolves as the old register would list them, with the oldest label first.
pub fn Register.animals(self) -> List<Animal> {
  claim result.size == @roster.wolves.size

  @roster.wolves
    .sorted_by(wolf => wolf.label)
    .map(wolf => Animal { label: format_label(wolf.label), samples: @names(wolf.samples) })
}

// The standing samples that are in no wolf, by name.
pub fn Register.unresolved(self) -> List<Unresolved> {
  claim every sample, notice in @ledger.latest {
    result.any(each => each.name == notice.sample)
      == (notice.news is :reported(_) and not @roster.wolves.any(wolf => wolf.samples.has(sample)))
  }

  placed = @placed()
  @ledger.standing()
    .filter(each => not placed.has(each.sample))
    .map(each => Unresolved { name: @name(each.sample), reason: @reason(each.sample) })
    .sorted_by(each => each.name[..])
}

pub fn Register.placed(self) -> Set<Sample> {
  claim every sample: Sample {
    result.has(sample) == any wolf in @roster.wolves { wolf.samples.has(sample) }
  }

  var placed = Set<Sample>()
  for wolf in @roster.wolves { placed.extend(wolf.samples) }
  placed
}

// Why a standing sample that's in no wolf was left out.
pub fn Register.reason(self, sample: Sample) -> Reason {
  if not has_enough_markers(@evidence, sample) { return :too_few_markers }
  fitted = @roster.wolves.filter(wolf => @evidence.fits(sample, wolf.samples))
  if @evidence.any_distinct(fitted.map(wolf => wolf.samples)) {
    :fits_several(fitted.map(wolf => wolf.label).sorted())
  } else {
    :tangled
  }
}
