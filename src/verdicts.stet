// Asks Python about the results that have changed, so that no stored verdict is stale.
part verdicts_lemmas

import ./evidence { Evidence, Sample }
import ./ledger { Ledger, Standing }
import ./legacy { Link, Verdict }
import ./transcript { Transcript, says }

// If both samples stand, the stored verdict is one that Python gave on the results that they have
// now. Otherwise nothing is stored, which counts as a conflict.
pub spec fn is_current(
  transcript: Transcript,
  ledger: Ledger,
  a: Sample,
  b: Sample,
  verdict: Verdict,
) -> Bool {
  opaque

  if ledger.result(a) is some(first) and ledger.result(b) is some(second) {
    transcript.has(first, second, verdict) or transcript.has(second, first, verdict)
  } else {
    verdict == :conflicting
  }
}

pub spec fn are_current(
  transcript: Transcript,
  ledger: Ledger,
  evidence: Evidence,
  changed: Set<Sample>,
) -> Bool {
  every a: Sample {
    every b: Sample {
      changed.has(a)
        or changed.has(b)
        or is_current(transcript, ledger, a, b, evidence.verdict(a, b))
    }
  }
}

pub fn compare_again(
  edit transcript: Transcript,
  ledger: Ledger,
  edit evidence: Evidence,
  changed: Set<Sample>,
) {
  proved require are_current(transcript, ledger, evidence, changed)
  claim are_current(transcript, ledger, evidence, Set())

  standing = ledger.standing()
  fresh = standing.filter(each => changed.has(each.sample))
  links = transcript.compare(fresh.map(each => each.markers), standing.map(each => each.markers))

  evidence.forget(changed)
  for at, each in fresh {
    // Forgetting left only blanks to fill.
    invariant are_current_or_blank(transcript, ledger, evidence, changed)

    // Each row fills all of one sample's.
    invariant every done in fresh[..at] { is_done(transcript, ledger, evidence, done.sample) }

    row = links[at]
    spec before = evidence
    record_links(edit evidence, each.sample, row, standing)
    proof recording_makes_current(
      transcript, ledger, before, evidence, changed, each.sample, row, standing,
    )
  }

  proof none_is_left_blank(transcript, ledger, evidence, changed, fresh)
}

fn record_links(edit evidence: Evidence, sample: Sample, links: [Link], standing: [Standing]) {
  claim are_recorded(old evidence, evidence, sample, links, standing)

  for link in links {
    evidence.record(sample, standing[link.other].sample, link.verdict)
  }
}
