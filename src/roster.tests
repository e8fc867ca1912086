import ./legacy { Verdict }

const day = time.Date.of(2026, 11, 2) else panic("that's a date")

// Each word is a group of one-digit samples, and each text is one day's grouping.
fn after(days: [Str], evidence: Evidence = Evidence.new()) -> Roster {
  var roster = Roster.new()
  for text in days {
    groups = text.words().map(word => word.bytes.map(digit => Sample(digit - '0')))
    roster.relabel(evidence, groups, day)
  }

  roster
}

fn Roster.labels(self) -> List<Label> { @wolves.map(wolf => wolf.label) }
fn Roster.trail(self, label: Label) -> List<Label> { @leads_to(label).map(wolf => wolf.label) }

test "a wolf keeps its label as it gains and loses samples" {
  roster = after(["0 1", "1 02", "2 13"])
  expect roster.labels() == [1, 2] and roster.retirements.is_empty()
}

test "in a merge, the oldest label stays and the other leads to it" {
  roster = after(["0", "1 0", "10"])
  expect roster.labels() == [1] and roster.trail(2) == [1]
}

test "in a split, the label is retired and leads to every part" {
  roster = after(["01", "0 1"])
  expect roster.labels() == [2, 3] and roster.trail(1) == [2, 3]
  expect roster.retirements.map(each => (each.wolf.label, each.heirs)) == [(1, [2, 3])]
}

test "a part that joins another wolf takes that wolf's label" {
  roster = after(["01 2", "0 12"])
  expect roster.labels() == [3, 2] and roster.trail(1) == [3, 2]
}

test "a label is followed through later merges and splits" {
  expect after(["0 1", "01", "0 1"]).trail(2) == [3, 4]
  expect after(["01", "0 1", "01"]).trail(1) == [2]
}

test "a merged label still leads to its heir when its own samples are gone" {
  expect after(["0 1", "01", "0"]).trail(2) == [1]
}

test "a wolf whose only sample now fits two wolves leads to both" {
  var evidence = Evidence.new()
  evidence.record(0, 1, :matching)
  evidence.record(0, 2, :matching)
  expect after(["0", "1 2 3"], evidence).trail(1) == [2, 3]
}

test "a wolf that vanished leads nowhere, until a sample of it comes back" {
  expect after(["0 1", "01", "", "2"]).trail(2).is_empty()
  expect after(["0 1", "01", "", "0", "02", "2"]).trail(2) == [3]
}

type Pen = first | second | third | fourth

// One day's grouping of six samples, and the verdicts on them.
data Day { pens: [Pen?; 6], verdicts: [Verdict; 36] }

fn Day.verdict(self, a: Sample, b: Sample) -> Verdict { @verdicts[min(a, b) * 6 + max(a, b)] }

fn Day.fits(self, sample: Sample, wolf: Wolf) -> Bool {
  verdicts = wolf.samples.map(other => @verdict(sample, other))
  verdicts.has(:matching) and not verdicts.has(:conflicting)
}

fn Day.evidence(self) -> Evidence {
  var evidence = Evidence.new()
  for b in 0..6 {
    for a in 0..b { evidence.record(a, b, @verdict(a, b)) }
  }

  evidence
}

// The model keeps an arrow from each retired label to each wolf that took one of its samples. If
// none did on its last day, it has one to each wolf that a sample of it fitted then.
data Model {
  in_use: List<Label> = [],
  last_samples: Map<Label, Group> = Map(),
  arrows: Set<(Label, Label)> = Set(),
}

fn Model.observe(edit self, today: Day, wolves: [Wolf]) {
  for label, samples in @last_samples {
    if wolves.any(wolf => wolf.label == label) { continue }
    var heirs = wolves.filter(wolf => samples.any(sample => wolf.samples.has(sample)))
    if heirs.is_empty() and @in_use.has(label) {
      heirs = wolves.filter(wolf => samples.any(sample => today.fits(sample, wolf)))
    }

    for heir in heirs { @arrows.add((label, heir.label)) }
  }

  @in_use = wolves.map(wolf => wolf.label)
  for wolf in wolves { @last_samples[wolf.label] = wolf.samples }
}

fn Model.reached_from(self, label: Label) -> Set<Label> {
  var reached = Set.of([label])
  for _, _ in @last_samples {
    for (from, to) in @arrows {
      if reached.has(from) { reached.add(to) }
    }
  }

  reached
}

fn check_labels(days: [Day]) {
  var roster = Roster.new(), model = Model {}
  for today in days.first_items(12) {
    samples = List.filled_by(6, at => Sample(at))
    groups = Pen.all.map(pen => samples.filter(sample => today.pens[sample] == pen))
    roster.relabel(today.evidence(), groups.filter(group => not group.is_empty()), day)
    model.observe(today, roster.wolves)

    retired = roster.retirements.map(each => each.wolf.label)
    expect (roster.labels() + retired).sorted() == model.last_samples.keys().sorted()
    for label in model.last_samples.keys() {
      reached = model.reached_from(label)
      expect roster.trail(label) == roster.labels().filter(each => reached.has(each))
    }
  }
}

test "labels lead where the model's arrows do, and never come back" (days: List<[Pen?; 6]>) {
  check_labels(days.map(pens => Day { pens, verdicts: [:conflicting; 36] }))
}

test "labels follow the arrows when a wolf's samples only fit its heirs" (days: List<Day>) {
  check_labels(days)
}
