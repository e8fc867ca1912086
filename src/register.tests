// These tests call the real Python comparison.
import ./helpers { are_matching, day, final_results, notices, shared_markers, tangled_winter }

fn after(words: Str) -> Register { Register.after(notices(words)) }

fn Register.summary(self) -> Text {
  @roster.wolves.map(wolf => "{wolf.label}={@names(wolf.samples).join("+")}").sorted().join(" ")
}

fn Register.trail(self, label: Label) -> List<Label> {
  @roster.leads_to(label).map(wolf => wolf.label).sorted()
}

fn Register.groups(self) -> List<List<Text>> {
  @roster.wolves.map(wolf => @names(wolf.samples)).sorted()
}

test "a late result merges two wolves" {
  before = "a:111111---- b:----111111"
  expect after(before).summary() == "1=a 2=b"
  merged = after("{before} a:1111111111")
  expect merged.summary() == "1=a+b" and merged.trail(2) == [1]
}

test "a late result splits a wolf" {
  split = after("a:1111111 b:111111- b:1111112")
  expect split.summary() == "2=a 3=b" and split.trail(1) == [2, 3]
}

test "withdrawing the only link between two samples splits their wolf" {
  before = "a:111111---- b:----111111 c:1111111111"
  expect after(before).summary() == "1=a+b+c"
  expect after("{before} c").summary() == "3=a 4=b"
}

test "an earlier match is given up when a second wolf fits, and made again when that one goes" {
  before = "a:1111111 b:111111- c:1111112"
  expect after(before).summary() == "1=a 2=c"
  expect after(before).unresolved() == [Unresolved { name: "b", reason: :fits_several([1, 2]) }]
  expect after("{before} c").summary() == "1=a+b"
  expect after("{before} b:1111112").summary() == "1=a 2=b+c"
}

test "a sample with too few markers is no wolf" {
  register = after("a:11111--")
  expect register.summary() == ""
  expect register.unresolved() == [Unresolved { name: "a", reason: :too_few_markers }]
}

test "a sample is tangled if placing it would leave another fitting two wolves" {
  // In this ring, each sample matches its two neighbors and conflicts with the other two.
  register = after("a:1111111--2- b:111111-1--2 c:1111112-1-- d:111111-2-1- e:111111--2-1")
  expect register.groups() == [["a", "e"], ["b", "c"]]
  expect register.unresolved() == [Unresolved { name: "d", reason: :tangled }]
}

test "the most complete samples are placed first, and then by name" {
  register = after("d:111111-- b:2222222- c:33333333 a:-4444444 e:55555--- f:66666666 f")
  expect rank(register.ledger, register.evidence).map(sample => Text(register.name(sample)))
    == ["c", "a", "b", "d"]
}

// Four markers always agree, so the other four decide between a match, a conflict and neither.
type Digit = Int where 1 <= it <= 2
type Name = a | b | c | d | e | f
data Step { name: Name, result: [Digit?; 4]?, starts_day: Bool }

fn notices_of(steps: [Step]) -> List<Notice> {
  var all = List<Notice>(), days = 0
  for step in steps {
    if step.starts_day { days += 1 }
    news: News = if step.result is some(digits) {
      :reported(helpers.panel("1111" + digits.map(d => d.map(n => "{n}") else "-").join("")))
    } else {
      :withdrawn
    }

    all.push(Notice { date: day(days), sample: step.name.name, news })
  }

  all
}

test "the rules hold of the markers themselves, after any notices" (steps: List<Step>) {
  all = notices_of(steps.first_items(30))
  register = Register.after(all)
  results = final_results(all)
  listed = register.groups().flat_map(group => group) + register.unresolved().map(each => each.name)
  expect listed.sorted() == results.keys().sorted()

  for name, read in results {
    fitted = register.groups().filter(group => {
      counts = group.map(other => shared_markers(read, results[other]))
      not counts.has(none) and counts.any(count => count is some(n) and n >= 6)
    })

    for group in register.groups() {
      if group.has(name) { expect fitted == [group] }
    }
  }
}

test "only the results that stand decide the wolves, in whatever order" (steps: List<Step>) {
  all = notices_of(steps.first_items(30))
  at_once = final_results(all)
    .map((sample, read) => { Notice { date: day(0), sample, news: :reported(read) } })

  expect Register.after(all).groups() == Register.after(at_once.reversed()).groups()
}

// Calls `check` with each day's notices, those that came earlier, and the register on either side.
fn for_each_day(all: [Notice], check: fn([Notice], [Notice], Register, Register)) {
  var register = Register.new(), done = 0
  for today in all.chunks_by(notice => notice.date) {
    before = register
    register.receive(today)
    check(all[..done], today, before, register)
    done += today.size
  }
}

fn Register.retired_since(self, before: Register) -> [Retirement] {
  @roster.retirements[before.roster.retirements.size..]
}

fn Register.cause_names(self, retirement: Retirement) -> List<Text> {
  @names(@causes_of(retirement).map(change => change.sample))
}

// The samples of each wolf that replaced this one, or none if the label is still in use.
fn Register.fate(self, label: Label) -> List<List<Text>>? {
  retirement = try @roster.retirements.first_where(each => each.wolf.label == label)
  heirs = @roster.wolves.filter(wolf => retirement.heirs.has(wolf.label))
  heirs.map(wolf => @names(wolf.samples)).sorted()
}

test "with one notice a day, every retirement names that notice" (seed: u64) {
  var all = tangled_winter(seed)
  for at in 0..all.size { all[at].date = day(at) }
  for_each_day(all, (_, today, before, register) => {
    for retirement in register.retired_since(before) {
      expect register.cause_names(retirement) == [today[0].sample]
    }
  })
}

test "every retirement names a notice, and happens without any that it doesn't name" (seed: u64) {
  for_each_day(tangled_winter(seed), (earlier, today, before, register) => {
    for retirement in register.retired_since(before) {
      named = register.cause_names(retirement)
      expect not named.is_empty()
      expect named.all(name => today.any(notice => notice.sample == name))

      for name in Set.of(today.map(notice => notice.sample)) {
        if named.has(name) { continue }
        rest = today.filter(notice => notice.sample != name)

        // Keeping its earlier result could make a match between two that never stood together.
        if final_results(earlier).get(name) is some(kept) {
          if final_results(rest).any((_, read) => are_matching(kept, read)) { continue }
        }

        var without = before
        without.receive(rest)
        expect without.fate(retirement.wolf.label) == register.fate(retirement.wolf.label)
      }
    }
  })
}
