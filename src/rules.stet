// Terms for claims about wolves and results. They read only the verdicts and the alleles, and share
// no other code with what they judge. A term that checks a function has that function's name, so
// `fits` here checks `Evidence.fits`.
import ./evidence { Evidence, Group, Sample }
import ./markers { Markers, alleles }

pub spec fn are_conflicting(evidence: Evidence, a: Sample, b: Sample) -> Bool {
  a != b and evidence.verdict(a, b) == :conflicting
}

pub spec fn fits(evidence: Evidence, sample: Sample, wolf: [Sample]) -> Bool {
  (every other in wolf { not are_conflicting(evidence, sample, other) })
    and (any other in wolf { evidence.verdict(sample, other) == :matching })
}

pub spec fn are_distinct(evidence: Evidence, first: [Sample], second: [Sample]) -> Bool {
  any a in first {
    any b in second { are_conflicting(evidence, a, b) }
  }
}

pub spec fn any_distinct(evidence: Evidence, wolves: [Group]) -> Bool {
  any first in wolves {
    any second in wolves { first != second and are_distinct(evidence, first, second) }
  }
}

pub spec fn touch(evidence: Evidence, first: [Sample], second: [Sample]) -> Bool {
  any a in first {
    any b in second { evidence.verdict(a, b) == :matching }
  }
}

// No sample is in two wolves.
pub spec fn are_disjoint(wolves: [Group]) -> Bool {
  every sample: Sample { wolves.count(wolf => wolf.has(sample)) <= 1 }
}

// No wolf holds two samples that conflict.
pub spec fn are_consistent(evidence: Evidence, wolves: [Group]) -> Bool {
  every wolf in wolves { not are_distinct(evidence, wolf, wolf) }
}

// No wolf holds a sample that fits another wolf.
pub spec fn are_unambiguous(evidence: Evidence, wolves: [Group]) -> Bool {
  every wolf in wolves {
    every sample in wolf {
      every other in wolves {
        if fits(evidence, sample, other) { other == wolf }
      }
    }
  }
}

// One wolf isn't counted as two: matching samples are only kept apart by a conflict.
pub spec fn are_apart_for_a_reason(evidence: Evidence, wolves: [Group]) -> Bool {
  every first in wolves {
    every second in wolves {
      if first != second and touch(evidence, first, second) {
        are_distinct(evidence, first, second)
      }
    }
  }
}

// No match leads from this part of the wolf to the rest of it.
pub spec fn is_cut_off(evidence: Evidence, wolf: [Sample], part: Set<Sample>) -> Bool {
  every a in wolf {
    every b in wolf {
      if part.has(a) and evidence.verdict(a, b) == :matching { part.has(b) }
    }
  }
}

// A chain of matches inside the wolf leads from each of its samples to every other.
pub spec fn is_linked(evidence: Evidence, wolf: [Sample]) -> Bool {
  opaque

  every part: Set<Sample> {
    if is_cut_off(evidence, wolf, part) and any sample in wolf { part.has(sample) } {
      every sample in wolf { part.has(sample) }
    }
  }
}

// Two wolves aren't counted as one just because nothing conflicts, and none is counted from
// nothing.
pub spec fn are_together_for_a_reason(evidence: Evidence, wolves: [Group]) -> Bool {
  every wolf in wolves { not wolf.is_empty() and is_linked(evidence, wolf) }
}

pub spec fn is_placed(wolves: [Group], sample: Sample) -> Bool {
  any wolf in wolves { wolf.has(sample) }
}

pub spec fn fits_two(evidence: Evidence, wolves: [Group], sample: Sample) -> Bool {
  any first in wolves {
    any second in wolves {
      fits(evidence, sample, first)
        and fits(evidence, sample, second)
        and are_distinct(evidence, first, second)
    }
  }
}

// The wolves as they'd be if the sample and all those that it fits were one.
pub spec fn with_placed(evidence: Evidence, wolves: [Group], sample: Sample) -> [Group] {
  joined = wolves.filter(wolf => fits(evidence, sample, wolf)).flat_map(wolf => wolf) + [sample]
  wolves.filter(wolf => not fits(evidence, sample, wolf)) + [joined]
}

// A sample is only left out if it fits two distinct wolves, or if placing it would leave some
// sample fitting two.
pub spec fn is_accounted_for(evidence: Evidence, wolves: [Group], sample: Sample) -> Bool {
  is_placed(wolves, sample)
    or fits_two(evidence, wolves, sample)
    or not are_unambiguous(evidence, with_placed(evidence, wolves, sample))
}

// No wolf holds a sample that isn't one of these.
pub spec fn hold_only(wolves: [Group], samples: [Sample]) -> Bool {
  every wolf in wolves {
    every sample in wolf { samples.has(sample) }
  }
}

// What holds at every step of the grouping, while some samples may still be ambiguous.
pub spec fn are_sound(evidence: Evidence, wolves: [Group]) -> Bool {
  are_disjoint(wolves)
    and are_consistent(evidence, wolves)
    and are_apart_for_a_reason(evidence, wolves)
    and are_together_for_a_reason(evidence, wolves)
}

pub spec fn share_a_sample(first: [Sample], second: [Sample]) -> Bool {
  any sample in first { second.has(sample) }
}

// `heir`, one of today's wolves, replaces `earlier` if it holds one of its samples. If no wolf
// does, it's enough that one of those samples fits it.
pub spec fn replaces(
  evidence: Evidence,
  wolves: [Group],
  heir: [Sample],
  earlier: [Sample],
) -> Bool {
  opaque

  if any wolf in wolves { share_a_sample(wolf, earlier) } {
    share_a_sample(heir, earlier)
  } else {
    any sample in earlier { fits(evidence, sample, heir) }
  }
}

// Both results have this marker, with different alleles.
pub spec fn differ_at(first: Markers, second: Markers, number: Int) -> Bool {
  alleles(first, number) is some(ours)
    and alleles(second, number) is some(theirs)
    and ours != theirs
}

// The first has one allele twice at this marker, and the second has that allele and another.
pub spec fn looks_like_lost_allele(first: Markers, second: Markers, number: Int) -> Bool {
  alleles(first, number) is some((a, b))
    and alleles(second, number) is some((c, d))
    and a == b
    and c != d
    and (a == c or a == d)
}
