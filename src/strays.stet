// The samples that can't be any of the wolves, and which of those may be another.
import ./evidence { Evidence, Sample }
import ./ledger { Standing }
import ./markers
import ./register { Register }
import ./rules
import ./selection { keep_apart }

// `same_as` is none if the stray is extra, and may be another wolf.
pub data Stray { sample: Sample, same_as: Sample? }

// The strays, with the most complete first.
pub fn find_strays(register: Register) -> List<Stray> {
  claim every sample: Sample {
    result.any(stray => stray.sample == sample) == strays_from_all(register, sample)
  }

  claim every stray in result {
    every wolf in register.roster.wolves { not wolf.samples.has(stray.sample) }
  }

  claim are_sorted_out(register.evidence, result)

  found = register.ledger.ranked().filter(each => is_stray(register, each))
  sort_out(register.evidence, found.map(each => each.sample))
}

// The sample stands, has a marker, and conflicts with a sample of every wolf.
spec fn strays_from_all(register: Register, sample: Sample) -> Bool {
  opaque

  register.ledger.result(sample) is some(read)
    and read.any(marker => marker is not none)
    and every wolf in register.roster.wolves {
      any other in wolf.samples { rules.are_conflicting(register.evidence, sample, other) }
    }
}

// No sample conflicts with its own wolf, so a stray is always unresolved.
fn is_stray(register: Register, standing: Standing) -> Bool {
  claim if register.ledger.result(standing.sample) == standing.markers {
    result == strays_from_all(register, standing.sample)
  }

  markers.count_read(standing.markers) > 0 and register.roster.wolves.all(wolf => {
    wolf.samples.any(other => register.evidence.are_conflicting(standing.sample, other))
  })
}

// No two extra strays could be one animal, and any other could be the extra one that it names.
spec fn are_sorted_out(evidence: Evidence, all: [Stray]) -> Bool {
  every stray in all {
    if stray.same_as is some(extra) {
      all.has(Stray { sample: extra, same_as: none })
        and not rules.are_conflicting(evidence, stray.sample, extra)
    } else {
      every other in all {
        if other.same_as is none and other != stray {
          rules.are_conflicting(evidence, stray.sample, other.sample)
        }
      }
    }
  }
}

fn sort_out(evidence: Evidence, samples: [Sample]) -> List<Stray> {
  claim result.map(stray => stray.sample) == samples
  claim are_sorted_out(evidence, result)

  extra = keep_apart(samples, (sample, earlier) => evidence.are_conflicting(sample, earlier))

  // An extra one conflicts with all of the others, so it finds none.
  samples.map(sample => Stray {
    sample,
    same_as: extra.first_where(
      other => other != sample and not evidence.are_conflicting(sample, other)
    ),
  })
}
