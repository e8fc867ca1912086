// These tests call the real Python code.
import ./difference
import ./marker_syntax
import ./markers

const grey = "1/2 1/2 1/2 1/2 1/2 1/2 1/2"
const brown = "1/2 1/2 1/2 1/2 1/2 1/2 3/3"
const either = "1/2 1/2 1/2 1/2 1/2 1/2 -"

fn result_of(text: Str) -> markers.Markers {
  marker_syntax.fill_in(marker_syntax.parse(text), []) else panic("these results have no *")
}

fn links(first: Str, second: Str) -> List<Link> {
  Legacy.compare([lengths(result_of(first))], [lengths(result_of(second))])[0]
}

fn register_of(results: [(Str, Str)]) -> OldRegister {
  var register = OldRegister.open()
  for (sample, text) in results { register.file(sample, lengths(result_of(text))) }
  register
}

fn OldRegister.summary(self) -> Text {
  @animals().map(animal => "{animal.label}={animal.samples.join("+")}").join(" ")
}

test "six shared markers are a match, and five are unclear" {
  expect links(grey, either) == [Link { other: 0, verdict: :matching }]
  expect links(either, "- 1/2 1/2 1/2 1/2 1/2 1/2") == [Link { other: 0, verdict: :unclear }]
}

test "a sample that has a marker is poor just when Python can't match it with itself" {
  count = each(1..=30)
  text = "1/2 ".repeat(count) + "- ".repeat(30 - count)
  expect markers.is_poor(result_of(text)) == (links(text, text)[0].verdict != :matching)
}

test "one differing marker is a conflict, however few were read" {
  expect links(grey, brown).is_empty()
  expect links(grey, "- - - - - - 1/3").is_empty()
}

test "the order of a marker's alleles doesn't matter" {
  expect links(grey, "2/1 1/2 1/2 1/2 1/2 1/2 2/1") == [Link { other: 0, verdict: :matching }]
}

type Length = Int where 1 <= it <= 2
type Reading = [(Length, Length)?; 4]

// Four more markers always agree, so these four decide the verdict.
fn completed(reading: Reading) -> markers.Markers {
  result_of("1/2 1/2 1/2 1/2")
    + reading.map(pair => pair.map(((first, second)) => markers.Marker { first, second }))
}

fn plain_verdict(first: Reading, second: Reading) -> Verdict {
  var shared = 4
  for at, marker in first {
    some((a, b)) = marker else continue
    some((c, d)) = second[at] else continue
    if (min(a, b), max(a, b)) != (min(c, d), max(c, d)) { return :conflicting }
    shared += 1
  }

  if shared >= 6 { :matching } else { :unclear }
}

// Python doesn't say where two results differ, so that's worked out in Stet.
test "two results conflict just when they differ at some marker" (first: Reading, second: Reading) {
  (ours, theirs) = (completed(first), completed(second))
  expect Legacy.compare([lengths(ours)], [lengths(theirs)])[0].is_empty()
    == markers.numbers(ours).any(number => difference.differ_at(ours, theirs, number))
}

// The register asks about a pair either way round, and among whatever else has changed that day.
test "a verdict depends on its two results alone" (fresh: List<Reading>, others: List<Reading>) {
  rows = Legacy.compare(
    fresh.map(each => lengths(completed(each))),
    others.map(each => lengths(completed(each))),
  )
  expect rows == fresh.map(first => {
    List
      .filled_by(others.size, at => Link { other: at, verdict: plain_verdict(first, others[at]) })
      .filter(link => link.verdict != :conflicting)
  })
}

test "a sample goes to the first plausible animal" {
  expect register_of([("a", grey), ("b", brown), ("c", either)]).summary() == "U1=a+c U2=b"
}

test "an incomplete sample that comes first draws two wolves into one animal" {
  var register = register_of([("c", either), ("a", grey), ("b", brown)])
  expect register.summary() == "U1=c+a+b"
  register.withdraw("c")
  expect register.summary() == "U1=a+b"
}

test "a corrected sample keeps its animal" {
  expect register_of([("a", grey), ("b", brown), ("b", grey)]).summary() == "U1=a U2=b"
}

test "a sample with too few markers waits for a better result" {
  var register = register_of([("a", "1/2 - - - - - -")])
  expect register.summary() == ""
  register.file("a", lengths(result_of(grey)))
  expect register.summary() == "U1=a"
  register.withdraw("a")
  expect register.summary() == ""
}
