// These tests call the real Python comparison.
import ./helpers {
  are_matching, day, final_results, notices, one_a_day, shared_markers, shuffled,
  standing_on_one_day, tangled_winter,
}
import ./invent
import ./markers { Markers }
import ./winter { News }

fn after(words: Str) -> Register { Register.after(notices(words)) }

fn Register.summary(self) -> Text {
  @roster.wolves.map(wolf => "{wolf.label}={@names(wolf.samples).join("+")}").sorted().join(" ")
}

fn Register.trail(self, label: Label) -> List<Label> {
  @roster.leads_to(label).map(wolf => wolf.label).sorted()
}

fn Register.groups(self) -> List<List<Text>> {
  @roster.wolves.map(wolf => @names(wolf.samples)).sorted()
}

test "a late result merges two wolves" {
  before = "a:111111---- b:----111111"
  expect after(before).summary() == "1=a 2=b"
  merged = after("{before} a:1111111111")
  expect merged.summary() == "1=a+b" and merged.trail(2) == [1]
}

test "a late result splits a wolf" {
  split = after("a:1111111 b:111111- b:1111112")
  expect split.summary() == "2=a 3=b" and split.trail(1) == [2, 3]
}

test "withdrawing the only link between two samples splits their wolf" {
  before = "a:111111---- b:----111111 c:1111111111"
  expect after(before).summary() == "1=a+b+c"
  expect after("{before} c").summary() == "3=a 4=b"
}

test "an earlier match is given up when a second wolf fits, and made again when that one goes" {
  before = "a:1111111 b:111111- c:1111112"
  expect after(before).summary() == "1=a 2=c"
  expect after(before).unresolved() == [Unresolved { name: "b", reason: :fits_several([1, 2]) }]
  expect after("{before} c").summary() == "1=a+b"
  expect after("{before} b:1111112").summary() == "1=a 2=b+c"
}

test "a result that's replaced on the same day moves no label" {
  slip = notices("b:222222 b:111111").map(notice => Notice { ..notice, date: day(2) })
  register = Register.after(notices("a:111111 b:111111") + slip)
  expect register.summary() == "1=a+b" and register.roster.retirements.is_empty()
}

test "a sample with too few markers is no wolf" {
  register = after("a:11111--")
  expect register.summary() == ""
  expect register.unresolved() == [Unresolved { name: "a", reason: :too_few_markers }]
}

test "a sample is tangled if placing it would leave another fitting two wolves" {
  // In this ring, each sample matches its two neighbors and conflicts with the other two.
  register = after("a:1111111--2- b:111111-1--2 c:1111112-1-- d:111111-2-1- e:111111--2-1")
  expect register.groups() == [["a", "e"], ["b", "c"]]
  expect register.unresolved() == [Unresolved { name: "d", reason: :tangled }]
}

test "a wolf is still counted when two more complete samples each fit it and another wolf" {
  // p, q and r all conflict. x fits p and q, and y fits q and r.
  register = after("p:1111111-1--- q:1111112---11 r:1111113-2--- x:111111-111-1 y:111111-222-1")
  expect register.summary() == "1=p 2=q 3=r"
  expect register.unresolved() == [
    Unresolved { name: "x", reason: :fits_several([1, 2]) },
    Unresolved { name: "y", reason: :fits_several([2, 3]) },
  ]
}

test "the most complete samples are placed first, and then by name" {
  register = after("d:111111-- b:2222222- c:33333333 a:-4444444 e:55555--- f:66666666 f")
  expect rank(register.ledger, register.evidence).map(sample => Text(register.name(sample)))
    == ["c", "a", "b", "d"]
}

// Four markers always agree, so the other four decide between a match, a conflict and neither.
type Digit = Int where 1 <= it <= 2
type Name = a | b | c | d | e | f
data Step { name: Name, result: [Digit?; 4]?, starts_day: Bool }

fn notices_of(steps: [Step]) -> List<Notice> {
  var all = List<Notice>(), days = 0
  for step in steps {
    if step.starts_day { days += 1 }
    news: News = if step.result is some(digits) {
      :reported(helpers.panel("1111" + digits.map(d => d.map(n => "{n}") else "-").join("")))
    } else {
      :withdrawn
    }

    all.push(Notice { date: day(days), sample: step.name.name, news })
  }

  all
}

fn fits(read: Markers, wolf: [Markers]) -> Bool {
  wolf.all(other => shared_markers(read, other) is not none)
    and wolf.any(other => are_matching(read, other))
}

// Judges the register by the markers that stand after these notices, and not by its own verdicts.
fn Register.check_rules(self, all: [Notice]) {
  results = final_results(all)
  unresolved = @unresolved()
  listed = @groups().flat_map(group => group) + unresolved.map(each => each.name)
  expect listed.sorted() == results.keys().sorted()

  wolves =
    Map.of(@roster.wolves, wolf => (wolf.label, @names(wolf.samples).map(name => results[name])))
  for name, read in results {
    fitted = wolves.keys().filter(label => fits(read, wolves[label])).sorted()
    if @roster.wolves.first_where(wolf => @names(wolf.samples).has(name)) is some(home) {
      expect fitted == [home.label]
      continue
    }

    theirs = fitted.flat_map(label => wolves[label])
    reason: Reason = if not are_matching(read, read) {
      :too_few_markers
    } else if theirs.any(first => theirs.any(second => shared_markers(first, second) is none)) {
      :fits_several(fitted)
    } else {
      :tangled
    }

    expect unresolved.filter(each => each.name == name) == [Unresolved { name, reason }]
  }
}

// Compares the register with one that gets just the standing results, on one day and in a new
// order.
fn Register.check_order(self, all: [Notice], seed: u64) {
  results = standing_on_one_day(all)
  for at_once in [results.reversed(), shuffled(results, seed)] {
    expect @groups() == Register.after(at_once).groups()
  }
}

test "the rules hold of the markers themselves, after any notices" (steps: List<Step>) {
  all = notices_of(steps.first_items(30))
  Register.after(all).check_rules(all)
}

test "only the results that stand decide the wolves, in whatever order" (
  steps: List<Step>,
  seed: u64,
) {
  all = notices_of(steps.first_items(30))
  Register.after(all).check_order(all, seed)
}

// Calls `check` with each day's notices, those that came earlier, and the register on either side.
// Returns the register after the last day.
pub fn for_each_day(all: [Notice], check: fn([Notice], [Notice], Register, Register)) -> Register {
  var register = Register.new(), done = 0
  for today in all.chunks_by(notice => notice.date) {
    before = register
    register.receive(today)
    check(all[..done], today, before, register)
    done += today.size
  }

  register
}

test "the rules hold on every day of a tangled winter" (seed: u64) {
  set_time_limit(120s)
  _ = for_each_day(
    tangled_winter(seed),
    (earlier, today, _, register) => register.check_rules(earlier + today),
  )
}

test "the order has no say on any day of a tangled winter" (seed: u64) {
  set_time_limit(120s)
  _ = for_each_day(
    tangled_winter(seed),
    (earlier, today, _, register) => register.check_order(earlier + today, seed),
  )
}

test "an invented winter keeps the rules, in whatever order" (seed: u64) {
  set_time_limit(120s)
  all = invent.winter(seed, 2).notices
  register = Register.after(all)
  register.check_rules(all)
  register.check_order(all, seed)
}

fn Register.retired_since(self, before: Register) -> [Retirement] {
  @roster.retirements[before.roster.retirements.size..]
}

fn Register.cause_names(self, retirement: Retirement) -> List<Text> {
  @names(@causes_of(retirement).map(change => change.sample))
}

// The samples of each wolf that replaced this one, or none if the label is still in use.
fn Register.fate(self, label: Label) -> List<List<Text>>? {
  retirement = try @roster.retirements.first_where(each => each.wolf.label == label)
  heirs = @roster.wolves.filter(wolf => retirement.heirs.has(wolf.label))
  heirs.map(wolf => @names(wolf.samples)).sorted()
}

test "with one notice a day, every retirement names that notice" (seed: u64) {
  _ = for_each_day(one_a_day(tangled_winter(seed)), (_, today, before, register) => {
    for retirement in register.retired_since(before) {
      expect register.cause_names(retirement) == [today[0].sample]
    }
  })
}

test "every retirement names a notice, and happens without any that it doesn't name" (seed: u64) {
  set_time_limit(120s)
  _ = for_each_day(tangled_winter(seed), (earlier, today, before, register) => {
    for retirement in register.retired_since(before) {
      named = register.cause_names(retirement)
      expect not named.is_empty()
      expect named.all(name => today.any(notice => notice.sample == name))

      for name in Set.of(today.map(notice => notice.sample)) {
        if named.has(name) { continue }
        rest = today.filter(notice => notice.sample != name)

        // Keeping its earlier result could make a match between two that never stood together.
        if final_results(earlier).get(name) is some(kept) {
          if final_results(rest).any((_, read) => are_matching(kept, read)) { continue }
        }

        var without = before
        without.receive(rest)
        expect without.fate(retirement.wolf.label) == register.fate(retirement.wolf.label)
      }
    }
  })
}
