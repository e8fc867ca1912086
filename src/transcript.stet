// What the Python comparison has answered. Only proofs read this, so it takes no time or memory.
import ./legacy { Legacy, Lengths, Link, Verdict }
import ./markers { Markers }

data Answer { fresh: List<Markers>, others: List<Markers>, links: List<List<Link>> }

pub type Transcript { answers: ProofOnly<List<Answer>> = proof_only([]) }

pub fn Transcript.new() -> Transcript {
  claim result.answers.size == 0

  Transcript {}
}

// The links give this verdict on the list at position `other`. Leaving it out means a conflict.
pub spec fn says(links: [Link], other: Int, verdict: Verdict) -> Bool {
  (any link in links { link.other == other and link.verdict == verdict })
    or (verdict == :conflicting and every link in links { link.other != other })
}

spec fn Answer.has(self, first: Markers, second: Markers, verdict: Verdict) -> Bool {
  any i, links in @links {
    any j, other in @others {
      @fresh.get(i) == first and other == second and says(links, j, verdict)
    }
  }
}

// Python has compared these two results, and has given this verdict.
pub spec fn Transcript.has(self, first: Markers, second: Markers, verdict: Verdict) -> Bool {
  opaque

  any answer in @answers { answer.has(first, second, verdict) }
}

pub spec fn Transcript.extends(self, earlier: Transcript) -> Bool {
  every first: Markers {
    every second: Markers {
      every verdict: Verdict {
        if earlier.has(first, second, verdict) { @has(first, second, verdict) }
      }
    }
  }
}

pub fn Transcript.compare(
  edit self,
  fresh: List<Markers>,
  others: List<Markers>,
) -> List<List<Link>> {
  // All that's added is the answer that Python really gave.
  claim last Legacy.compare(asked, against) returned links
    and asked == all_lengths(fresh)
    and against == all_lengths(others)
    and links == result
  claim @answers == old @answers + [Answer { fresh, others, links: result }]

  // So it has every verdict that it had, and those in this answer.
  claim @extends(old self)
  claim every i, links in result {
    every j, other in others {
      every verdict: Verdict {
        if i < fresh.size and says(links, j, verdict) { @has(fresh[i], other, verdict) }
      }
    }
  }

  links = Legacy.compare(all_lengths(fresh), all_lengths(others))
  @answers = proof_only(@answers + [Answer { fresh, others, links }])
  links
}

fn all_lengths(results: [Markers]) -> List<Lengths> {
  claim result.size == results.size
  claim every at, read in results { result[at] == legacy.lengths(read) }

  results.map(read => legacy.lengths(read))
}
