import random
import ./legacy { Verdict }

// The verdicts on a few samples, as a full square. The checks below read this, and not Evidence.
data World { verdicts: List<List<Verdict>> }

fn World.new(size: Int, verdict: fn(Int, Int) -> Verdict) -> World {
  var verdicts = List.filled(size, List.filled(size, Verdict.matching))
  for b in 0..size {
    for a in 0..b {
      verdicts[a][b] = verdict(a, b)
      verdicts[b][a] = verdicts[a][b]
    }
  }

  World { verdicts }
}

// Samples are digits, with 0 the most complete. "0=1" is a match, "0?1" is unclear, and pairs that
// aren't listed conflict.
fn world(size: Int, pairs: Str) -> World {
  World.new(size, (a, b) => {
    if pairs.contains("{a}={b}") { return :matching }
    if pairs.contains("{a}?{b}") { :unclear } else { :conflicting }
  })
}

fn World.groups(self) -> List<Group> {
  @groups_when_numbered(List.filled_by(@verdicts.size, at => Sample(at)))
}

// The grouping knows each sample by its entry in `numbers`, and the result has the world's own.
fn World.groups_when_numbered(self, numbers: [Sample]) -> List<Group> {
  var evidence = Evidence.new()
  for a, row in @verdicts {
    for b, verdict in row { evidence.record(numbers[a], numbers[b], verdict) }
  }

  positions = Map.of_pairs(List.filled_by(numbers.size, at => (numbers[at], Sample(at))))
  group(evidence, numbers).map(wolf => wolf.map(number => positions[number]).sorted()).sorted()
}

fn World.has(self, verdict: Verdict, first: [Sample], second: [Sample]) -> Bool {
  first.any(a => second.any(b => @verdicts[a][b] == verdict))
}

fn World.fits(self, sample: Sample, wolf: [Sample]) -> Bool {
  @has(:matching, [sample], wolf) and not @has(:conflicting, [sample], wolf)
}

fn World.is_linked_by_matches(self, wolf: [Sample]) -> Bool {
  var reached: List<Sample> = [wolf[0]]
  for _ in wolf {
    reached = wolf.filter(sample => @has(:matching, [sample], reached))
  }

  reached.size == wolf.size
}

fn World.check_rules(self) {
  wolves = @groups()
  for wolf in wolves {
    expect not @has(:conflicting, wolf, wolf)
    expect @is_linked_by_matches(wolf)
    for other in wolves {
      if other != wolf and @has(:matching, wolf, other) { expect @has(:conflicting, wolf, other) }
    }
  }

  for sample in 0..@verdicts.size {
    times_placed = wolves.sum(wolf => wolf.count(other => other == sample))
    expect times_placed <= 1
    if times_placed == 1 {
      expect wolves.count(wolf => @fits(sample, wolf)) == 1
    } else {
      expect @has_reason_to_wait(sample, wolves)
    }
  }
}

// Either the sample fits two distinct wolves, or placing it would make some sample fit two.
fn World.has_reason_to_wait(self, sample: Sample, wolves: [Group]) -> Bool {
  joined = wolves.filter(wolf => @fits(sample, wolf)).flat_map(wolf => copy wolf) + [sample]
  placed = wolves.filter(wolf => not @fits(sample, wolf)) + [joined]
  @has(:conflicting, joined, joined)
    or placed.any(wolf => wolf.any(member => placed.count(other => @fits(member, other)) > 1))
}

test "matching samples are one wolf, and others are not" {
  expect world(0, "").groups().is_empty()
  expect world(4, "0=2 1?3").groups() == [[0, 2], [1], [3]]
}

test "a sample that fits two distinct wolves is unresolved, whatever its rank" {
  expect world(3, "0=2 1=2").groups() == [[0], [1]]
  expect world(3, "0=1 1=2").groups() == [[0], [2]]
  expect world(3, "0=1 0=2").groups() == [[1], [2]]
}

test "a sample joins two groups that nothing tells apart" {
  expect world(3, "0?1 0=2 1=2").groups() == [[0, 1, 2]]
}

test "a sample doesn't fit a wolf if it conflicts with any of its samples" {
  expect world(4, "0=2 1=3 2=3").groups() == [[0, 2], [1, 3]]
}

test "setting one sample aside doesn't cost the samples that it had kept apart" {
  expect world(4, "0=1 0=2 1=3 2?3").groups() == [[0, 2], [1, 3]]
}

test "a ring of matches, which no grouping fully explains, still keeps the rules" {
  world(5, "0=1 1=2 2=3 3=4 0=4").check_rules()
}

fn for_each_world_of_five(check: fn(World)) {
  for code in 0..Int(3).pow(10) {
    var digits = code
    check(World.new(5, (_, _) => {
      verdict = Verdict.all[digits % 3]
      digits /= 3
      verdict
    }))
  }
}

test "the rules hold for every set of verdicts on five samples" {
  for_each_world_of_five(each_world => each_world.check_rules())
}

// The wolves keep the rules, and each sample that they leave out fits two distinct ones.
fn World.is_explained_by(self, wolves: [Group]) -> Bool {
  for wolf in wolves {
    if @has(:conflicting, wolf, wolf) or not @is_linked_by_matches(wolf) { return false }
    touched = wolves.filter(other => other != wolf and @has(:matching, wolf, other))
    if not touched.all(other => @has(:conflicting, wolf, other)) { return false }
  }

  for sample in 0..@verdicts.size {
    fitted = wolves.filter(wolf => @fits(sample, wolf))
    theirs = fitted.flat_map(wolf => wolf)
    is_placed = wolves.any(wolf => wolf.has(sample))
    if is_placed and fitted.size > 1 { return false }
    if not is_placed and not @has(:conflicting, theirs, theirs) { return false }
  }

  true
}

// Every way to make wolves of some of the first samples.
fn all_groupings(size: Int) -> List<List<Group>> {
  if size == 0 { return [[]] }
  sample = Sample(size - 1)
  var all = List<List<Group>>()
  for wolves in all_groupings(size - 1) {
    all.push(wolves)
    all.push(wolves + [[sample]])
    for at in 0..wolves.size {
      var joined = wolves
      joined[at].push(sample)
      all.push(joined)
    }
  }

  all
}

test "of five samples, one is only left out for fitting two wolves, unless no grouping does that" {
  groupings = all_groupings(5)
  for_each_world_of_five(each_world => {
    if each_world.is_explained_by(each_world.groups()) { return }
    expect groupings.filter(wolves => each_world.is_explained_by(wolves)) == []
  })
}

fn all_orders(size: Int) -> List<List<Int>> {
  if size == 0 { return [[]] }
  all_orders(size - 1)
    .flat_map(order => List.filled_by(size, at => order[..at] + [size - 1] + order[at..]))
}

test "a chain of wolves, with a sample between each two, is counted in full in any order" {
  for places in all_orders(each(3, 5, 7)) {
    chain = World.new(places.size, (a, b) => {
      if (places[a] - places[b]).abs() == 1 { :matching } else { :conflicting }
    })

    expect chain.groups().flat_map(wolf => wolf.map(sample => places[sample])).sorted()
      == List.filled_by(places.size / 2 + 1, at => 2 * at)
  }
}

test "the rules hold for any verdicts on twelve samples" (verdicts: [Verdict; 144]) {
  World.new(12, (a, b) => verdicts[a * 12 + b]).check_rules()
}

// A sample's number is all that the grouping could learn of when it arrived.
test "the samples' numbers have no say" (verdicts: [Verdict; 144], seed: u64) {
  each_world = World.new(12, (a, b) => verdicts[a * 12 + b])
  var numbers = List.filled_by(30, at => Sample(at)), rng = random.new(seed)
  rng.shuffle(edit numbers)
  expect each_world.groups_when_numbered(numbers[..12]) == each_world.groups()
}

// A retired label names only the notices that are linked to it, so no others may have a say.
test "samples that no chain of matches links have no say in each other's wolves" (seed: u64) {
  var rng = random.new(seed)
  for _ in 0..20 {
    // The even samples and the odd ones are two worlds, and no match crosses between them.
    both = World.new(16, (a, b) => {
      if a % 2 != b % 2 { :unclear } else { Verdict.all[rng.below(3)] }
    })

    apart = [0, 1].flat_map(side => {
      World
        .new(8, (a, b) => both.verdicts[2 * a + side][2 * b + side])
        .groups()
        .map(wolf => wolf.map(sample => Sample(2 * sample + side)))
    })

    expect both.groups() == apart.sorted()
  }
}
