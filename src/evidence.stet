// What the comparison has said about each pair of samples.
import ./legacy { Verdict }
import ./rules

// A sample's number in the register.
pub type Sample = Size

// The samples of one wolf.
pub type Group = List<Sample>

// Most pairs conflict, so only the others are kept. A pair that was never compared counts as a
// conflict too, and can't be grouped.
pub type Evidence { verdicts: Map<(Sample, Sample), Verdict> }

pub fn Evidence.new() -> Evidence { Evidence { verdicts: Map() } }

fn pair(a: Sample, b: Sample) -> (Sample, Sample) { (min(a, b), max(a, b)) }

pub fn Evidence.record(edit self, a: Sample, b: Sample, verdict: Verdict) {
  claim every x: Sample {
    every y: Sample {
      @verdict(x, y)
        == if (x == a and y == b) or (x == b and y == a) {
          verdict
        } else {
          (old self).verdict(x, y)
        }
    }
  }

  @verdicts[pair(a, b)] = verdict
}

pub fn Evidence.forget(edit self, samples: Set<Sample>) {
  claim every a: Sample {
    every b: Sample {
      @verdict(a, b)
        == if samples.has(a) or samples.has(b) { :conflicting } else { (old self).verdict(a, b) }
    }
  }

  @verdicts.retain(((a, b), _) => not samples.has(a) and not samples.has(b))
}

pub fn Evidence.verdict(self, a: Sample, b: Sample) -> Verdict {
  @verdicts.get(pair(a, b)) else :conflicting
}

pub fn Evidence.are_matching(self, a: Sample, b: Sample) -> Bool { @verdict(a, b) is :matching }

pub fn Evidence.are_conflicting(self, a: Sample, b: Sample) -> Bool {
  a != b and @verdict(a, b) is :conflicting
}

pub fn Evidence.matches(self) -> List<(Sample, Sample)> {
  @verdicts.filter_map((samples, verdict) => if verdict is :matching {
    some(samples)
  } else {
    none
  })
}

// These samples, and all that a chain of matches leads to. Only those have a say in how these are
// grouped, and even the furthest can, by changing which wolves the next one fits.
pub fn linked_by(matches: [(Sample, Sample)], samples: [Sample]) -> Set<Sample> {
  var linked = Set.of(samples), unused = copy matches
  while unused.find_where(((a, b)) => linked.has(a) != linked.has(b)) is some(at) {
    (a, b) = unused.swap_remove(at)
    linked.extend([a, b])
  }

  linked
}

// A sample fits a wolf if it conflicts with none of its samples, and matches at least one.
pub fn Evidence.fits(self, sample: Sample, group: [Sample]) -> Bool {
  claim result == rules.could_be(self, sample, group)

  group.all(other => not @are_conflicting(sample, other))
    and group.any(other => @are_matching(sample, other))
}

// Two wolves are distinct if a sample of one conflicts with a sample of the other.
pub fn Evidence.are_distinct(self, first: [Sample], second: [Sample]) -> Bool {
  claim result == rules.told_apart(self, first, second)

  first.any(a => second.any(b => @are_conflicting(a, b)))
}

pub fn Evidence.any_distinct(self, groups: [Group]) -> Bool {
  groups.any(first => groups.any(second => first != second and @are_distinct(first, second)))
}

test "a verdict holds both ways round, until either sample is forgotten" {
  var evidence = Evidence.new()
  evidence.record(2, 1, :matching)
  evidence.record(3, 4, :unclear)
  expect evidence.are_matching(1, 2) and evidence.are_matching(2, 1)
  evidence.forget(Set.of([each(1, 2)]))
  expect evidence.are_conflicting(1, 2) and evidence.verdict(4, 3) == :unclear
}
