// The report of doubts: its corner cases, and then whole winters against doubts_model.tests.
import ./doubts_model
import ./helpers {
  doubtful_winter, final_results, notices, one_a_day, partly_confirmed, shuffled,
  standing_on_one_day, tangled_winter, thawed_winter,
}
import ./invent
import ./register { Register, for_each_day }
import ./report { doubts, lines_under }
import ./winter { Notice }

fn doubted(words: Str) -> Text { doubts(Register.after(notices(words))) }

test "an empty winter's count isn't in doubt" {
  expect doubted("").starts_with("The register counts 0 wolves. The count isn't in doubt.\n")
}

test "a sample of a short panel is poor, though it lacks nothing" {
  expect doubted("a:11111").starts_with("The register counts 0 wolves. The doubts allow 0 to 1.\n")
  expect doubted("a:11111").ends_with("\n0 samples to run again\n")
}

test "a doubtful wolf is listed with each firm wolf that it may be, by label" {
  expect doubted("d:1111112 c:1111121 b:1111211 b2:1111211 a:1111111").starts_with("""
    The register counts 4 wolves. The doubts allow 3 to 4.

    1 doubtful wolf
      W4  may be W1 (marker 7) or W2 (marker 6) or W3 (marker 5)

    """)
}

test "doubtful wolves go by the number in their labels" {
  others = "c:3333333 d:4444444 e:5555555 f:6666666 g:7777777 h:8888888 i:9999999"
  expect doubted("a:1111111 z:1111112 {others} b:1111113").contains("""
    2 doubtful wolves
      W2   may be W1 (marker 7)
      W10  may be W1 (marker 7)
    """)
}

test "a tangled sample can be a stray, so the range covers a ring's third animal" {
  ring = "a:1111111--2- b:111111-1--2 c:1111112-1-- d:111111-2-1- e:111111--2-1"
  expect doubted(ring).starts_with("""
    The register counts 2 wolves. The doubts allow 2 to 3.

    0 doubtful wolves

    1 stray sample
      d  may be another wolf

    """)
}

test "with no wolves, every standing sample that has a marker is a stray" {
  expect doubted("c:-3----- b:2------ a:1------ blank:------- gone:44----- gone").starts_with("""
    The register counts 0 wolves. The doubts allow 0 to 2.

    0 doubtful wolves

    3 stray samples
      a  may be another wolf
      b  may be another wolf
      c  may be the same as a

    """)
}

test "an animal that isn't counted leaves the count uncertain, and its sample is asked for" (
  is_read: [Bool; 8],
  is_alike: [Bool; 5],
) {
  // The two animals differ at their last three markers, so no six of them match.
  digits = List.filled_by(8, at => {
    if not is_read[at] { "-" } else if at < 5 and is_alike[at] { "1" } else { "2" }
  })

  text = doubted("known:11111111 other:{digits.join("")}")
  if is_read.has(true) and not text.starts_with("The register counts 2 wolves.") {
    expect not text.contains("isn't in doubt")
    expect lines_under(text, "to run again").map(words => words[0]) == ["other"]
  }
}

fn hard_winters(seed: u64) -> List<List<Notice>> {
  thawed = thawed_winter(seed)
  [doubtful_winter(seed), tangled_winter(seed), thawed, partly_confirmed(thawed, seed)]
}

test "the doubts are as a plain version has them, on every day of a hard winter" (seed: u64) {
  set_time_limit(120s)
  for all in hard_winters(seed) {
    _ = for_each_day(all, (earlier, today, _, register) => {
      expect doubts(register) == doubts_model.expected_report(register, earlier + today)
    })
  }
}

test "the doubts of an invented winter are as a plain version has them" (seed: u64) {
  set_time_limit(120s)
  all = invent.winter(seed, 2).notices
  register = Register.after(all)
  expect doubts(register) == doubts_model.expected_report(register, all)
}

test "the lab is asked about the wolf that seed 19's count misses" {
  invented = invent.winter(19, 5)
  register = Register.after(invented.notices)
  counted = register.animals().flat_map(animal => animal.samples)
  asked = lines_under(doubts(register), "to run again").map(words => Text(words[0]))
  expect Set.of(counted.map(sample => invented.wolf_of[sample])).size == 27
  expect Set.of((counted + asked).map(sample => invented.wolf_of[sample])).size == 28
}

// Each line of the doubts, with each wolf called by its samples. Labels decide the order of the
// lines and of a line's choices, so those are sorted.
fn unlabeled_doubts(register: Register) -> List<List<Text>> {
  names = Map.of(register.animals(), animal => (animal.label, animal.samples.join("+")))
  doubts(register)
    .lines()
    .map(line => {
      renamed = line.words().map(word => Text(names.get(word) else word)).join(" ")
      (subject, choices) = renamed.cut_text(" may be ")
      [Text(subject)] + (choices else "").split_text(" or ").map(choice => Text(choice)).sorted()
    })
    .sorted()
}

test "apart from the labels, only the results that stand decide the doubts" (seed: u64) {
  set_time_limit(120s)
  for all in hard_winters(seed) {
    standing = one_a_day(shuffled(standing_on_one_day(all), seed))
    expect unlabeled_doubts(Register.after(standing)) == unlabeled_doubts(Register.after(all))
  }
}

test "every doubtful wolf gives the lab a sample, and a withdrawn one is never asked for" (
  seed: u64,
) {
  set_time_limit(120s)
  all = doubtful_winter(seed)
  register = Register.after(all)
  text = doubts(register)
  asked = lines_under(text, "to run again").map(words => Text(words[0]))
  expect asked.all(sample => final_results(all).has(sample))
  for words in lines_under(text, "doubtful") {
    wolves = register.animals().filter(animal => words.has(animal.label))
    expect wolves.any(wolf => wolf.samples.any(sample => asked.has(sample)))
  }
}
