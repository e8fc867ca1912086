import ./evidence { Group }
import ./helpers { day, final_results, notices, partly_confirmed, tangled_winter, thawed_winter }
import ./legacy { Animal }
import ./register { for_each_day }
import ./winter { Notice }

fn compared(words: Str) -> Text { comparison(season.replay(notices(words))) }

test "an empty winter has no wolves" {
  expect compared("").starts_with("The old register counts 0 wolves. The new one counts 0, ")
}

test "wolves are matched one to one, though their numbers differ" {
  // The first wolf is split for a day, so the new register has used two more labels.
  text = compared("a:111111 b:111111 b:222222 b c:333333")
  expect text.contains("The registers agree on every wolf.\n")
  expect text.ends_with("2 wolves matched one to one\n  U1=W2  U2=W4\n")
}

test "an old animal whose samples are all unresolved is one wolf fewer" {
  expect compared("a:111111 a:1-----").contains("""
      -1 U1 has only unresolved samples
        U1 -> unresolved  a
    """)
}

test "swapped tubes are reported, though the head counts agree" {
  text = compared("a:111111 b:111111 c:222222 d:222222 b:222222 d:111111")
  expect text.contains("  0 U1 and U2 are regrouped as W3 and W4\n")
}

test "a retirement names only the day's notices that bore on it" {
  later = notices("b:1111111 c:1111112 d:3333333").map(notice => Notice { ..notice, date: day(1) })
  register = Register.after(notices("a:111111-") + later)
  expect history(register)
    .ends_with("W1 split into W2 and W3 when b was reported and c was reported\n")
}

test "a merge names the notice that took away the conflict between its wolves" {
  before = "a:111111-- x:111111-2 b:-1111111 c:1111111-"
  expect history(Register.after(notices("{before} x")))
    .ends_with("2026-11-05  W2 merged into W1 when x was withdrawn\n")
  expect history(Register.after(notices("{before} x:11111---")))
    .ends_with("2026-11-05  W2 merged into W1 when x was revised\n")
}

test "a trail tells of each label on the way" {
  register = Register.after(notices("a:111111 b:222222 c:333333 c b:111111 b:444444"))
  expect trail(register, 2) == """
    2026-11-05  W2 merged into W1 when b was revised
    2026-11-06  W1 split into W4 and W5 when b was revised
    W2 leads to W4 and W5.
      W4  a
      W5  b

    """
}

test "a trail goes on through a wolf that took over a sample later" {
  register = Register.after(notices("a:1111111 a a:1111111 b:111111- b:1111112"))
  expect trail(register, 1) == """
    2026-11-02  W1 was left with no samples when a was withdrawn
    later       W2 took over a sample from a wolf above
    2026-11-05  W2 split into W3 and W4 when b was revised
    W1 leads to W3 and W4.
      W3  a
      W4  b

    """
}

test "a trail and the listing give each retired label's wolves" (seed: u64) {
  register = Register.after(tangled_winter(seed))
  listed = lines_under(listing(register), "retired label")
  for retirement in register.roster.retirements {
    label = format_label(retirement.wolf.label)
    heirs = register.roster.leads_to(retirement.wolf.label).map(wolf => format_label(wolf.label))
    story = trail(register, retirement.wolf.label) else panic("{label} was issued")
    expect story.starts_with("{retirement.date}  {label} ")

    rows = story.lines().filter(line => line.starts_with(" ")).map(line => line.trim().cut(' ').0)
    expect rows.map(row => Text(row)).sorted() == heirs.sorted()
    [words] = listed.filter(each => each[0] == label) else panic("{label} is listed once")
    told = words[1..].filter(word => word.starts_with("W")).map(word => Text(word.trim_suffix(",")))
    expect told.sorted() == heirs.sorted()
  }
}

fn labels_in(text: Str) -> List<Label> {
  text.words().filter_map(word => roster.parse_label(word.trim_chars(ascii_set(",."))))
}

test "following a trail line by line ends at just the wolves that its label leads to" (seed: u64) {
  set_time_limit(120s)
  var has_held = Set<(Label, Int)>()
  register = for_each_day(tangled_winter(seed), (_, _, _, after) => {
    for wolf in after.roster.wolves {
      has_held.extend(wolf.samples.map(sample => (wolf.label, Int(sample))))
    }
  })

  last_samples = Map.of(register.roster.retirements, each => (each.wolf.label, each.wolf.samples))
  for label in last_samples.keys() {
    var reached = Set.of([label]), left_behind = Group()
    story = trail(register, label) else panic("a retired label was issued")
    for line in story.lines().filter(each => not each.starts_with(" ")) {
      named = labels_in(line)
      if line.contains(" leads to ") {
        expect reached == Set.of(named[1..])
      } else if line.contains(" took over ") {
        expect left_behind.any(sample => has_held.has((named[0], sample)))
        reached.add(named[0])
      } else {
        expect reached.has(named[0])
        reached.swap_remove(named[0])
        reached.extend(named[1..])
        left_behind.extend(last_samples[named[0]])
      }
    }
  }
}

// The words of each line under a heading, down to the next blank line.
pub fn lines_under(text: Str, heading: Str) -> List<List<Str>> {
  block = text.split_text("\n\n").first_where(each => each.lines()[0].contains(heading)) else ""
  block.lines().filter(line => line.starts_with(" ")).map(line => line.words().list())
}

test "the report names every animal once, and its differences add up" (seed: u64) {
  outcome = season.replay(tangled_winter(seed))
  text = comparison(outcome)
  headlines = lines_under(text, "Where they differ").filter(words => words[1] != "->")
  pairs = lines_under(text, "matched one to one").flat_map(words => words)
  expect headlines.sum(words => words[0].to_int() else panic("a headline starts with a number"))
    == outcome.register.animals().size - outcome.old_animals.size

  named = headlines.flat_map(words => words) + pairs.flat_map(pair => pair.split('=').list())
  for animal in outcome.old_animals + outcome.register.animals() {
    expect named.count(word => word.trim_suffix(",") == animal.label) == 1
  }
}

fn label_of(sample: Text, animals: [Animal]) -> Text {
  animals.first_where(animal => animal.samples.has(sample))?.label else "unresolved"
}

test "the report says where each register has each sample of an animal that differs" (seed: u64) {
  all = tangled_winter(seed)
  outcome = season.replay(all)
  text = comparison(outcome)
  rows = lines_under(text, "Where they differ").filter(words => words[1] == "->")
  pairs = lines_under(text, "matched one to one").flat_map(words => words)
  for sample in final_results(all).keys() {
    before = label_of(sample, outcome.old_animals)
    after = label_of(sample, outcome.register.animals())
    told = rows.filter(words => words[3..].has(sample)).map(words => "{words[0]}={words[2]}")
    if before == "unresolved" {
      expect after == "unresolved" and told.is_empty()
    } else if pairs.any(pair => pair.starts_with("{before}=")) {
      expect told.is_empty() and (after == "unresolved" or pairs.has("{before}={after}"))
    } else {
      expect told == ["{before}={after}"]
    }
  }
}

test "a ! changes nothing in list, compare or trace" (seed: u64) {
  set_time_limit(120s)
  for all in [tangled_winter(seed), thawed_winter(seed)] {
    plain = season.replay(all)
    confirmed = season.replay(partly_confirmed(all, seed))
    expect comparison(confirmed) == comparison(plain)
    expect listing(confirmed.register) == listing(plain.register)
    for label in labels_in(listing(plain.register)) {
      expect trail(confirmed.register, label) == trail(plain.register, label)
    }
  }
}
