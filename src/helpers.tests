import random { Rng }
import time
import ./markers { Marker, Markers }
import ./winter { News, Notice }

pub fn day(number: Int) -> time.Date {
  time.Date.of(2026, 11, 1)?.plus_days(number) else panic("that's a date")
}

// Each character is a marker. A digit has that allele twice, `x` is 1/2, `y` is 2/3 and `-` is
// unread.
pub fn panel(digits: Str) -> Markers {
  digits.bytes.map(c => match c {
    'x' => some(Marker { first: 1, second: 2 })
    'y' => some(Marker { first: 2, second: 3 })
    else => c.to_digit(10).map(n => Marker { first: n, second: n })
  })
}

// Makes one notice a day from words such as `a:111111-`. A word with no markers withdraws a sample.
pub fn notices(words: Str) -> List<Notice> {
  var all = List<Notice>()
  for word in words.words() {
    (sample, digits) = word.cut(':')
    news: News = if digits is some(text) { :reported(panel(text)) } else { :withdrawn }
    all.push(Notice { date: day(all.size), sample, news })
  }

  all
}

// The result that stands for each sample after these notices.
pub fn final_results(all: [Notice]) -> Map<Text, Markers> {
  var results = Map<Text, Markers>()
  for notice in all {
    match notice.news {
      :reported(read) => results[notice.sample] = read
      :withdrawn => _ = results.swap_remove(notice.sample)
    }
  }

  results
}

// A notice of each result that stands after these, all on one day.
pub fn standing_on_one_day(all: [Notice]) -> List<Notice> {
  final_results(all).map((sample, read) => Notice { date: day(0), sample, news: :reported(read) })
}

pub fn one_a_day(take all: List<Notice>) -> List<Notice> {
  for at in 0..all.size { all[at].date = day(at) }
  all
}

pub fn shuffled(take all: List<Notice>, seed: u64) -> List<Notice> {
  var rng = random.new(seed)
  rng.shuffle(edit all)
  all
}

// The markers that two results share, or none if they differ at any.
pub fn shared_markers(first: Markers, second: Markers) -> Int? {
  var count = 0
  for at, marker in first {
    ours = marker else continue
    theirs = second[at] else continue
    if (ours.first, ours.second) != (theirs.first, theirs.second) { return none }
    count += 1
  }

  count
}

pub fn are_matching(first: Markers, second: Markers) -> Bool {
  shared_markers(first, second) is some(count) and count >= 6
}

// A far harder winter than an invented one, with 120 notices about 40 samples of 12 markers. Each
// of three packs has four wolves that differ at a marker or two, so matches form chains and rings.
// The lab keeps changing its mind, several times a day, and withdrawn samples come back.
pub fn tangled_winter(seed: u64) -> List<Notice> { busy_winter(seed, partial_reading) }

// The same, but the wolves are near twins, and many samples are poor or have a marker misread.
pub fn doubtful_winter(seed: u64) -> List<Notice> { busy_winter(seed, poor_reading) }

// The same, but the wolves share alleles, and the lab often loses one of a marker's two.
pub fn thawed_winter(seed: u64) -> List<Notice> { busy_winter(seed, thawed_reading) }

// The same notices, had the lab confirmed some of their readings.
pub fn partly_confirmed(all: [Notice], seed: u64) -> List<Notice> {
  var rng = random.new(seed)
  all.map(notice => {
    :reported(read) = notice.news else return notice
    marked = read.map(marker => marker.map(m => Marker { ..m, is_confirmed: rng.chance(0.3) }))
    Notice { ..notice, news: :reported(marked) }
  })
}

fn busy_winter(seed: u64, reading: fn(edit Rng) -> Markers) -> List<Notice> {
  var rng = random.new(seed), all = List<Notice>(), standing = Set<Text>(), days = 0
  for _ in 0..120 {
    if rng.chance(0.4) { days += 1 }
    sample = "s{rng.below(40)}"
    if standing.has(sample) and rng.chance(0.4) {
      standing.swap_remove(sample)
      all.push(Notice { date: day(days), sample, news: :withdrawn })
    } else {
      standing.add(sample)
      all.push(Notice { date: day(days), sample, news: :reported(reading(edit rng)) })
    }
  }

  all
}

fn partial_reading(edit rng: Rng) -> Markers {
  pack = rng.between(1, 3)
  wolf = rng.below(4)
  digits = List.filled_by(12, at => {
    if rng.chance(0.3) { "-" } else if at == wolf { "9" } else { "{pack}" }
  })

  panel(digits.join(""))
}

fn poor_reading(edit rng: Rng) -> Markers {
  pack = rng.between(1, 3)
  wolf = rng.below(3)
  loss = 0.8 * rng.float()
  digits = List.filled_by(10, at => {
    if rng.chance(loss) { "-" } else if at == wolf or rng.chance(0.03) { "9" } else { "{pack}" }
  })

  panel(digits.join(""))
}

fn thawed_reading(edit rng: Rng) -> Markers {
  wolves = ["xxxx1111", "xxxx111x", "xxxy1111", "yyxx1111", "22xx11xx"]
  panel(wolves[rng.below(wolves.size)]).map(whole => {
    marker = try whole
    if rng.chance(0.12) { return none }
    left = if rng.chance(0.8) { marker.first } else { marker.second }
    some(if rng.chance(0.12) { Marker { first: left, second: left } } else { marker })
  })
}
