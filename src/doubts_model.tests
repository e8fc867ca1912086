// A slow, plain version of the report of doubts, as README.md describes it. It takes the wolves
// from the register, and works out all the rest from the notices.
import ./helpers { are_matching, final_results, shared_markers }
import ./markers { Markers }
import ./register { Register }
import ./winter { Notice }

type Results = Map<Text, Markers>

// `samples` are sorted by name.
data Wolf { label: Text, samples: List<Text>, profile: Markers }

// A sample's name, and the positions of some markers that are wanted of it.
type Request = (Text, List<Int>)

fn positions(read: Markers) -> List<Int> { List.filled_by(read.size, at => at) }

fn gaps(read: Markers) -> List<Int> { positions(read).filter(at => read[at] is none) }

fn combined(all: [Markers]) -> Markers {
  positions(all[0]).map(at => all.filter_map(read => read[at]).first())
}

fn differing(first: Wolf, second: Wolf) -> List<Int> {
  positions(first.profile).filter(at => {
    shared_markers([first.profile[at]], [second.profile[at]]) is none
  })
}

fn having(results: Results, wolf: Wolf, at: Int) -> List<Text> {
  wolf.samples.filter(name => results[name][at] is not none)
}

fn is_confirmed(results: Results, wolf: Wolf, at: Int) -> Bool {
  wolf.samples.any(name => results[name][at]?.is_confirmed == true)
}

// The two wolves differ at this marker.
fn may_have_lost(results: Results, wolf: Wolf, other: Wolf, at: Int) -> Bool {
  wolf.profile[at] is some(ours)
    and other.profile[at] is some(theirs)
    and ours.first == ours.second
    and [theirs.first, theirs.second].has(ours.first)
    and having(results, wolf, at).size < 3
    and not is_confirmed(results, wolf, at)
}

fn are_well_apart(results: Results, first: Wolf, second: Wolf) -> Bool {
  counted = differing(first, second).filter(at => {
    not may_have_lost(results, first, second, at) and not may_have_lost(results, second, first, at)
  })

  differing(first, second).size >= 4 or counted.size >= 2 or counted.any(at => {
    [first, second].all(
      wolf => having(results, wolf, at).size >= 2 or is_confirmed(results, wolf, at)
    )
  })
}

fn conflict(results: Results, a: Str, b: Str) -> Bool {
  shared_markers(results[a], results[b]) is none
}

fn most_complete_first(results: Results, names: [Text]) -> List<Text> {
  names.sorted_by(name => (gaps(results[name]).size, name[..]))
}

fn firm_wolves(results: Results, wolves: [Wolf]) -> List<Wolf> {
  var firm = List<Wolf>()
  for wolf in wolves.sorted_by(w => (-w.samples.size, gaps(w.profile).size, w.samples[0][..])) {
    if firm.all(earlier => are_well_apart(results, wolf, earlier)) { firm.push(wolf) }
  }

  wolves.filter(wolf => firm.has(wolf))
}

fn may_be(results: Results, wolf: Wolf, firm: [Wolf]) -> List<Wolf> {
  firm.filter(other => not are_well_apart(results, wolf, other))
}

fn possible_wolves(results: Results, name: Str, wolves: [Wolf]) -> List<Wolf> {
  wolves.filter(wolf => not wolf.samples.any(other => conflict(results, name, other)))
}

fn is_stray(results: Results, name: Str, wolves: [Wolf]) -> Bool {
  possible_wolves(results, name, wolves).is_empty()
    and results[name].any(marker => marker is not none)
}

fn to_complete(results: Results, name: Str) -> Request { (name, gaps(results[name])) }

fn to_settle(results: Results, doubtful: Wolf, firm: Wolf) -> List<Request> {
  if differing(doubtful, firm).is_empty() {
    return [to_complete(results, most_complete_first(results, doubtful.samples)[0])]
  }

  var asked = List<Request>()
  for at in differing(doubtful, firm) {
    for (side, opposite) in [(doubtful, firm), (firm, doubtful)] {
      if having(results, side, at) is [only] and not is_confirmed(results, side, at) {
        asked.push((only, [at]))
      }

      if may_have_lost(results, side, opposite, at) {
        for name in having(results, side, at) { asked.push((name, [at])) }
      }
    }
  }

  asked
}

fn to_place(results: Results, name: Str, wolves: [Wolf]) -> Request {
  fitted = possible_wolves(results, name, wolves).filter(wolf => {
    wolf.samples.any(other => are_matching(results[name], results[other]))
  })

  (name, fitted.flat_map(first => fitted.flat_map(second => differing(first, second))))
}

fn in_words(at: [Int]) -> Text {
  if at.is_empty() { return "no difference" }
  "marker{if at.size > 1 { "s" } else { "" }} {at.map(each => "{each + 1}").join(" ")}"
}

fn section(one: Str, many: Str, rows: [(Text, Text)]) -> Text {
  width = rows.map(row => row.0.size).max() else 0
  "\n{rows.size} {if rows.size == 1 { one } else { many }}\n"
    + rows.map(((name, rest)) => "  {name.pad_end(width)}  {rest}\n").join("")
}

fn summary(count: Int, fewest: Int, most: Int, poor: [Text]) -> Text {
  "The register counts {count} {if count == 1 { "wolf" } else { "wolves" }}. "
    + if fewest == most and not poor.is_empty() {
      "Poor samples may hide more.\n"
    } else if fewest == most {
      "The count isn't in doubt.\n"
    } else {
      "The doubts allow {fewest} to {most}.\n"
    }
}

fn doubtful_row(results: Results, wolf: Wolf, firm: [Wolf]) -> (Text, Text) {
  choices =
    may_be(results, wolf, firm).map(other => "{other.label} ({in_words(differing(wolf, other))})")
  (wolf.label, "may be {choices.join(" or ")}")
}

// Returns the rows, and the number of extra strays.
fn sort_out(results: Results, strays: [Text]) -> (List<(Text, Text)>, Int) {
  var extra = List<Text>(), rows = List<(Text, Text)>()
  for name in most_complete_first(results, strays) {
    if extra.first_where(earlier => not conflict(results, name, earlier)) is some(same) {
      rows.push((name, "may be the same as {same}"))
    } else {
      rows.push((name, "may be another wolf"))
      extra.push(name)
    }
  }

  (rows.sorted(), extra.size)
}

fn rerun_rows(requests: [Request]) -> List<(Text, Text)> {
  var asked = Map<Text, Set<Int>>()
  for (name, at) in requests { asked.get_or_insert(name, Set()).extend(at) }
  asked
    .filter((_, at) => not at.is_empty())
    .map((name, at) => (Text(name), in_words(at.keys().sorted())))
    .sorted()
}

// The notices have to give each marker's alleles in one order.
pub fn expected_report(register: Register, all: [Notice]) -> Text {
  results = final_results(all)
  wolves = register.animals().map(animal => Wolf {
    label: animal.label,
    samples: animal.samples,
    profile: combined(animal.samples.map(name => results[name])),
  })

  firm = firm_wolves(results, wolves)
  doubtful = wolves.filter(wolf => not firm.has(wolf))
  unresolved = results.keys().filter(name => not wolves.any(wolf => wolf.samples.has(name)))
  strays = unresolved.filter(name => is_stray(results, name, wolves))
  poor = results.keys().filter(name => 1 <= results[name].size - gaps(results[name]).size <= 5)

  var requests = unresolved.map(name => to_place(results, name, wolves))
  for name in strays + poor { requests.push(to_complete(results, name)) }
  for wolf in doubtful {
    for other in may_be(results, wolf, firm) { requests.extend(to_settle(results, wolf, other)) }
  }

  doubtful_rows = doubtful.map(wolf => doubtful_row(results, wolf, firm))
  (stray_rows, extra) = sort_out(results, strays)
  summary(wolves.size, firm.size, wolves.size + extra, poor)
    + section("doubtful wolf", "doubtful wolves", doubtful_rows)
    + section("stray sample", "stray samples", stray_rows)
    + section("sample to run again", "samples to run again", rerun_rows(requests))
}
