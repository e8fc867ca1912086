// A slow, plain version of the report of doubts, written from the ticket's words. It takes the
// wolves from the register, and works out all the rest from the notices.
import ./helpers { are_matching, final_results, shared_markers }
import ./markers { Markers }
import ./register { Register }
import ./winter { Notice }

type Results = Map<Text, Markers>

// `samples` are sorted by name.
data Wolf { label: Text, samples: List<Text>, profile: Markers }

fn positions(read: Markers) -> List<Int> { List.filled_by(read.size, at => at) }

fn gaps(read: Markers) -> List<Int> { positions(read).filter(at => read[at] is none) }

fn combined(all: [Markers]) -> Markers {
  positions(all[0]).map(at => all.filter_map(read => read[at]).first())
}

fn differing(first: Wolf, second: Wolf) -> List<Int> {
  positions(first.profile).filter(at => {
    shared_markers([first.profile[at]], [second.profile[at]]) is none
  })
}

fn having(results: Results, wolf: Wolf, at: Int) -> List<Text> {
  wolf.samples.filter(name => results[name][at] is not none)
}

fn is_confirmed(results: Results, wolf: Wolf, at: Int) -> Bool {
  wolf.samples.any(name => results[name][at]?.is_confirmed == true)
}

// The two wolves differ at this marker.
fn may_have_lost(results: Results, wolf: Wolf, other: Wolf, at: Int) -> Bool {
  wolf.profile[at] is some(ours)
    and other.profile[at] is some(theirs)
    and ours.first == ours.second
    and [theirs.first, theirs.second].has(ours.first)
    and having(results, wolf, at).size < 3
    and not is_confirmed(results, wolf, at)
}

fn are_well_apart(results: Results, first: Wolf, second: Wolf) -> Bool {
  counted = differing(first, second).filter(at => {
    not may_have_lost(results, first, second, at) and not may_have_lost(results, second, first, at)
  })

  differing(first, second).size >= 4 or counted.size >= 2 or counted.any(at => {
    [first, second].all(
      wolf => having(results, wolf, at).size >= 2 or is_confirmed(results, wolf, at)
    )
  })
}

fn conflict(results: Results, a: Str, b: Str) -> Bool {
  shared_markers(results[a], results[b]) is none
}

fn most_complete_first(results: Results, names: [Text]) -> List<Text> {
  names.sorted_by(name => (gaps(results[name]).size, name[..]))
}

fn in_words(at: [Int]) -> Text {
  if at.is_empty() { return "no difference" }
  "marker{if at.size > 1 { "s" } else { "" }} {at.map(each => "{each + 1}").join(" ")}"
}

fn section(one: Str, many: Str, rows: [(Text, Text)]) -> Text {
  width = rows.map(row => row.0.size).max() else 0
  "\n{rows.size} {if rows.size == 1 { one } else { many }}\n"
    + rows.map(((name, rest)) => "  {name.pad_end(width)}  {rest}\n").join("")
}

// The notices have to give each marker's alleles in one order.
pub fn expected_report(register: Register, all: [Notice]) -> Text {
  results = final_results(all)
  wolves = register.animals().map(animal => Wolf {
    label: animal.label,
    samples: animal.samples,
    profile: combined(animal.samples.map(name => results[name])),
  })

  var firm = List<Wolf>()
  for wolf in wolves.sorted_by(w => (-w.samples.size, gaps(w.profile).size, w.samples[0][..])) {
    if firm.all(earlier => are_well_apart(results, wolf, earlier)) { firm.push(wolf) }
  }

  var doubtful = List<(Text, Text)>(), asked = Map.of(results.keys(), name => (name, Set<Int>()))
  for wolf in wolves {
    if firm.has(wolf) { continue }
    may_be = wolves.filter(other => firm.has(other) and not are_well_apart(results, wolf, other))
    choices = may_be.map(other => "{other.label} ({in_words(differing(wolf, other))})")
    doubtful.push((wolf.label, "may be {choices.join(" or ")}"))
    for other in may_be {
      for at in differing(wolf, other) {
        for (side, opposite) in [(wolf, other), (other, wolf)] {
          if having(results, side, at) is [only] and not is_confirmed(results, side, at) {
            asked[only].add(at)
          }

          if may_have_lost(results, side, opposite, at) {
            for name in having(results, side, at) { asked[name].add(at) }
          }
        }
      }

      if differing(wolf, other).is_empty() {
        best = most_complete_first(results, wolf.samples)[0]
        asked[best].extend(gaps(results[best]))
      }
    }
  }

  var extra = List<Text>(), strays = List<(Text, Text)>()
  for name in most_complete_first(results, results.keys()) {
    if wolves.any(wolf => wolf.samples.has(name)) { continue }
    possible = wolves.filter(wolf => not wolf.samples.any(other => conflict(results, name, other)))
    fitted = possible.filter(wolf => {
      wolf.samples.any(other => are_matching(results[name], results[other]))
    })

    for first in fitted {
      for second in fitted { asked[name].extend(differing(first, second)) }
    }

    if not possible.is_empty() or results[name].all(marker => marker is none) { continue }
    asked[name].extend(gaps(results[name]))
    if extra.first_where(earlier => not conflict(results, name, earlier)) is some(same) {
      strays.push((name, "may be the same as {same}"))
    } else {
      strays.push((name, "may be another wolf"))
      extra.push(name)
    }
  }

  poor = results.keys().filter(name => 1 <= results[name].size - gaps(results[name]).size <= 5)
  for name in poor { asked[name].extend(gaps(results[name])) }

  most = wolves.size + extra.size
  reruns = asked
    .filter((_, at) => not at.is_empty())
    .map((name, at) => (Text(name), in_words(at.keys().sorted())))
  "The register counts {wolves.size} {if wolves.size == 1 { "wolf" } else { "wolves" }}. "
    + (if firm.size == most and not poor.is_empty() {
      "Poor samples may hide more.\n"
    } else if firm.size == most {
      "The count isn't in doubt.\n"
    } else {
      "The doubts allow {firm.size} to {most}.\n"
    })
    + section("doubtful wolf", "doubtful wolves", doubtful)
    + section("stray sample", "stray samples", strays.sorted())
    + section("sample to run again", "samples to run again", reruns.sorted())
}
