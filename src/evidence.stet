// What the comparison has said about each pair of samples.
import ./legacy { Verdict }
import ./rules

// A sample's number in the register.
pub type Sample = Size

// The samples of one wolf.
pub type Group = List<Sample>

// Most pairs conflict, so only the others are kept. A pair that was never compared counts as a
// conflict too, and can't be grouped.
pub type Evidence {
  verdicts: Map<(Sample, Sample), Verdict> = Map(),
  // The samples that each one has ever matched, so that its matches are found without trying all.
  partners: Map<Sample, Set<Sample>> = Map(),
}
  claim every (a, b), verdict in @verdicts {
    if verdict is :matching { lists(@partners, a, b) and lists(@partners, b, a) }
  }

spec fn lists(partners: Map<Sample, Set<Sample>>, sample: Sample, other: Sample) -> Bool {
  partners.get(sample) is some(others) and others.has(other)
}

pub fn Evidence.new() -> Evidence { Evidence {} }

fn pair(a: Sample, b: Sample) -> (Sample, Sample) { (min(a, b), max(a, b)) }

pub fn Evidence.record(edit self, a: Sample, b: Sample, verdict: Verdict) {
  claim every x: Sample {
    every y: Sample {
      @verdict(x, y)
        == if (x == a and y == b) or (x == b and y == a) {
          verdict
        } else {
          (old self).verdict(x, y)
        }
    }
  }

  @verdicts[pair(a, b)] = verdict
  if verdict is :matching {
    @partners.get_or_insert(a, Set()).add(b)
    @partners.get_or_insert(b, Set()).add(a)
  }
}

// Forgets every verdict on these samples. Their partners have to stay, since `linked_to` only finds
// an earlier match among those, and without it a retirement would lose some of its causes.
pub fn Evidence.forget(edit self, samples: Set<Sample>) {
  claim every a: Sample {
    every b: Sample {
      @verdict(a, b)
        == if samples.has(a) or samples.has(b) { :conflicting } else { (old self).verdict(a, b) }
    }
  }

  @verdicts.retain(((a, b), _) => not samples.has(a) and not samples.has(b))
}

pub fn Evidence.verdict(self, a: Sample, b: Sample) -> Verdict {
  @verdicts.get(pair(a, b)) else :conflicting
}

pub fn Evidence.are_matching(self, a: Sample, b: Sample) -> Bool { @verdict(a, b) is :matching }

pub fn Evidence.are_conflicting(self, a: Sample, b: Sample) -> Bool {
  a != b and @verdict(a, b) is :conflicting
}

// The samples that this one matches, and any that it once did.
pub fn Evidence.partners_of(self, sample: Sample) -> List<Sample> {
  claim every other: Sample {
    if @verdict(sample, other) == :matching { result.has(other) }
  }

  @partners.get(sample)?.keys() else []
}

// The matches that these samples have now.
pub fn Evidence.matches_of(self, samples: Set<Sample>) -> Set<(Sample, Sample)> {
  var matches = Set<(Sample, Sample)>()
  for sample in samples {
    for other in @partners_of(sample) {
      if @are_matching(sample, other) { matches.add(pair(sample, other)) }
    }
  }

  matches
}

// These samples, and all that a chain of matches leads to. Only those have a say in how these are
// grouped, and even the furthest can, by changing which wolves the next one fits. The chain may
// also use `earlier` matches, from `matches_of`, that have since been forgotten.
pub fn Evidence.linked_to(
  self,
  samples: [Sample],
  earlier: Set<(Sample, Sample)> = Set(),
) -> Set<Sample> {
  var linked = Set<Sample>(), waiting = copy samples
  while waiting.pop() is some(sample) {
    decreases (@partners.keys().count(each => not linked.has(each)), waiting.size)

    if linked.has(sample) { continue }
    linked.add(sample)
    others = @partners.get(sample) else continue
    for other in others {
      if @are_matching(sample, other) or earlier.has(pair(sample, other)) { waiting.push(other) }
    }
  }

  linked
}

// A sample fits a wolf if it conflicts with none of its samples, and matches at least one.
pub fn Evidence.fits(self, sample: Sample, group: [Sample]) -> Bool {
  claim result == rules.fits(self, sample, group)

  group.all(other => not @are_conflicting(sample, other))
    and group.any(other => @are_matching(sample, other))
}

// Two wolves are distinct if a sample of one conflicts with a sample of the other.
pub fn Evidence.are_distinct(self, first: [Sample], second: [Sample]) -> Bool {
  claim result == rules.are_distinct(self, first, second)

  first.any(a => second.any(b => @are_conflicting(a, b)))
}

pub fn Evidence.any_distinct(self, groups: [Group]) -> Bool {
  claim result == rules.any_distinct(self, groups)

  groups.any(first => groups.any(second => first != second and @are_distinct(first, second)))
}

test "a verdict holds both ways round, until either sample is forgotten" {
  var evidence = Evidence.new()
  evidence.record(2, 1, :matching)
  evidence.record(3, 4, :unclear)
  expect evidence.are_matching(1, 2) and evidence.are_matching(2, 1)
  evidence.forget(Set.of([each(1, 2)]))
  expect evidence.are_conflicting(1, 2) and evidence.verdict(4, 3) == :unclear
}

test "a forgotten match only links its samples if it's given as an earlier one" {
  var evidence = Evidence.new()
  for (a, b) in [(1, 0), (1, 2), (3, 2), (5, 6)] { evidence.record(a, b, :matching) }
  evidence.record(3, 4, :unclear)
  expect evidence.linked_to([0]) == Set.of([0, 1, 2, 3])

  earlier = evidence.matches_of(Set.of([2]))
  evidence.forget(Set.of([2]))
  expect evidence.linked_to([0]) == Set.of([0, 1])
  expect evidence.linked_to([0], earlier) == Set.of([0, 1, 2, 3])
}
