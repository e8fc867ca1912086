// Why comparing just the changed samples leaves no verdict stale.
part of verdicts

// Each verdict is current, or else was forgotten because one of its samples changed.
spec fn are_current_or_blank(
  transcript: Transcript,
  ledger: Ledger,
  evidence: Evidence,
  changed: Set<Sample>,
) -> Bool {
  every a: Sample {
    every b: Sample {
      is_current(transcript, ledger, a, b, evidence.verdict(a, b))
        or (evidence.verdict(a, b) == :conflicting and (changed.has(a) or changed.has(b)))
    }
  }
}

// Every verdict on this sample is current.
spec fn is_done(
  transcript: Transcript,
  ledger: Ledger,
  evidence: Evidence,
  sample: Sample,
) -> Bool {
  every other: Sample {
    is_current(transcript, ledger, sample, other, evidence.verdict(sample, other))
  }
}

spec fn links_to(links: [Link], standing: [Standing], other: Sample, verdict: Verdict) -> Bool {
  any link in links {
    link.other < standing.size and standing[link.other].sample == other and link.verdict == verdict
  }
}

// Each sample that the links name has a verdict from them, and no other verdict has changed.
spec fn are_recorded(
  before: Evidence,
  after: Evidence,
  sample: Sample,
  links: [Link],
  standing: [Standing],
) -> Bool {
  (every link in links {
    link.other < standing.size
      and links_to(
        links,
        standing,
        standing[link.other].sample,
        after.verdict(sample, standing[link.other].sample),
      )
  })
    and every a: Sample {
      every b: Sample {
        after.verdict(a, b) == before.verdict(a, b)
          or (a == sample and links_to(links, standing, b, after.verdict(a, b)))
          or (b == sample and links_to(links, standing, a, after.verdict(a, b)))
      }
    }
}

proof fn either_way_round(
  transcript: Transcript,
  ledger: Ledger,
  a: Sample,
  b: Sample,
  verdict: Verdict,
) {
  about is_current(transcript, ledger, a, b, verdict)
  claim is_current(transcript, ledger, a, b, verdict)
    == is_current(transcript, ledger, b, a, verdict)
}

proof fn recording_makes_current(
  transcript: Transcript,
  ledger: Ledger,
  before: Evidence,
  after: Evidence,
  changed: Set<Sample>,
  sample: Sample,
  links: [Link],
  standing: [Standing],
) {
  require are_current_or_blank(transcript, ledger, before, changed)
  require are_recorded(before, after, sample, links, standing)
  require every other: Sample {
    ledger.result(other) is none or any each in standing { each.sample == other }
  }

  require every at, other in standing {
    every verdict: Verdict {
      if says(links, at, verdict) {
        is_current(transcript, ledger, sample, other.sample, verdict)
      }
    }
  }

  claim are_current_or_blank(transcript, ledger, after, changed)
  claim is_done(transcript, ledger, after, sample)
  claim every other: Sample {
    if is_done(transcript, ledger, before, other) { is_done(transcript, ledger, after, other) }
  }

  prove every other: Sample {
    every verdict: Verdict {
      if links_to(links, standing, other, verdict) {
        is_current(transcript, ledger, sample, other, verdict)
      }
    }
  }
}

proof fn none_is_left_blank(
  transcript: Transcript,
  ledger: Ledger,
  evidence: Evidence,
  changed: Set<Sample>,
  fresh: [Standing],
) {
  require are_current_or_blank(transcript, ledger, evidence, changed)
  require every each in fresh { is_done(transcript, ledger, evidence, each.sample) }
  require every sample in changed {
    ledger.result(sample) is none or any each in fresh { each.sample == sample }
  }

  claim are_current(transcript, ledger, evidence, Set())
}
