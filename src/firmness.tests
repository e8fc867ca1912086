import random
import ./doubts { Doubts, after, assess }
import ./helpers { day }
import ./markers { Marker, Markers }
import ./winter { Notice }

fn Doubts.summary(self) -> Text {
  @doubtful
    .map(each => "{each.wolf.label}={each.may_be.map(wolf => wolf.label).sorted()}")
    .join(" ")
}

test "a wolf that's only close to a doubtful one is firm" {
  expect after("a:1111111 b:1111112 c:1111122").firm.map(wolf => wolf.label) == [1, 3]
}

test "a doubtful wolf may be a firm one that comes after it" {
  expect after("a:1111111 b:1111112 c:1111122").summary() == "2=[1, 3]"
}

test "of two wolves that are close, the one with fewer samples is doubtful" {
  expect after("a:1111111 b:1111112 c:1111112").summary() == "1=[2]"
}

fn on_one_day(results: [Markers]) -> List<Notice> {
  List.filled_by(results.size, at => {
    Notice { date: day(0), sample: "s{at}", news: :reported(results[at]) }
  })
}

test "one animal is one firm wolf, if up to three alleles are each lost once or twice" (seed: u64) {
  var rng = random.new(seed)
  truth: Markers = List.filled(8, some(Marker { first: 1, second: 2 }))
  var results = List.filled(rng.between(2, 8), truth)
  for at in 0..rng.between(1, 3) {
    left = rng.between(1, 2)
    for _ in 0..2 {
      results[rng.below(results.size)][at] = Marker { first: left, second: left }
    }
  }

  expect assess(Register.after(on_one_day(results))).firm.size == 1
}
