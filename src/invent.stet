// Invents a winter: packs of related wolves, their droppings, and a lab that makes mistakes.
import random { Rng }
import time
import ./markers { Marker, Markers }
import ./winter { News, Notice }

const panel_size = 12

// Scandinavia's wolves descend from a few founders, so a marker has few alleles.
const alleles_per_marker = 3

const first_day = time.Date.of(2026, 10, 1) else panic("that's a date")
const tracking_days = 182  // October to March

// The chances that a dropping's first result is wrong, in each way.
const misread_chance = 0.04
const swapped_tube_chance = 0.02
const contamination_chance = 0.02

// The chance that an incomplete result is run again.
const rerun_chance = 0.4

type Genotype = List<Marker>

// `wolf_of` is the truth that neither register sees: which wolf left each sample.
pub data Invented { notices: List<Notice>, wolf_of: Map<Text, Int> }

pub fn Invented.head_count(self) -> Int { Set.of(@wolf_of.values()).size }

data Dropping { day: Int, wolf: Int }
data Delivery { days_later: Int, news: News }

pub fn winter(seed: u64, packs: Size) -> Invented {
  var rng = random.new(seed), wolves = List<Genotype>(), droppings = List<Dropping>()
  for _ in 0..packs { wolves.extend(pack(edit rng)) }
  for wolf in 0..wolves.size {
    for _ in 0..rng.between(1, 11) {
      droppings.push(Dropping { day: rng.below(tracking_days), wolf })
    }
  }

  // Samples are numbered as they're found, so a name says nothing about its wolf.
  droppings.sort_by(dropping => dropping.day)
  var invented = Invented { notices: [], wolf_of: Map() }
  for at, dropping in droppings {
    sample = "S{(at + 1).zero_pad("{droppings.size}".size)}"
    invented.wolf_of[sample] = dropping.wolf
    for delivery in deliveries(edit rng, wolves, dropping.wolf) {
      date =
        first_day.plus_days(dropping.day + delivery.days_later) else panic("it's within a year")
      invented.notices.push(Notice { date, sample, news: delivery.news })
    }
  }

  invented.notices.sort_by(notice => notice.date)
  invented
}

// Two parents and their pups, which are alike enough to be confused.
fn pack(edit rng: Rng) -> List<Genotype> {
  mother = founder(edit rng)
  father = founder(edit rng)
  var members: List<Genotype> = [mother, father]
  for _ in 0..rng.between(2, 7) {
    members.push(List.filled_by(panel_size, at => offspring(edit rng, mother[at], father[at])))
  }

  members
}

fn founder(edit rng: Rng) -> Genotype {
  List.filled_by(panel_size, at => marker_of(allele(edit rng, at), allele(edit rng, at)))
}

// Each marker has its own range of lengths, in steps of one four-letter repeat.
fn allele(edit rng: Rng, marker: Int) -> Int {
  96 + 14 * marker + 4 * rng.below(alleles_per_marker)
}

fn offspring(edit rng: Rng, mother: Marker, father: Marker) -> Marker {
  marker_of(either_allele(edit rng, mother), either_allele(edit rng, father))
}

fn either_allele(edit rng: Rng, marker: Marker) -> Int {
  if rng.chance(0.5) { marker.first } else { marker.second }
}

fn marker_of(a: Int, b: Int) -> Marker { Marker { first: min(a, b), second: max(a, b) } }

// What the lab says about one dropping. It finds each of its mistakes, but only weeks later.
fn deliveries(edit rng: Rng, wolves: [Genotype], wolf: Int) -> List<Delivery> {
  genotype = wolves[wolf]
  another = wolves[rng.below(wolves.size)]
  var first = reading(edit rng, genotype), second: News? = none
  better = News.reported(rerun(edit rng, genotype, first))

  if rng.chance(misread_chance) {
    at = rng.below(panel_size)
    first[at] = marker_of(genotype[at].first, genotype[at].second + 4)
    second = better
  } else if rng.chance(swapped_tube_chance) {
    first = reading(edit rng, another)
    second = better
  } else if rng.chance(contamination_chance) {
    mixture = List.filled_by(panel_size, at => offspring(edit rng, genotype[at], another[at]))
    first = reading(edit rng, mixture)
    second = :withdrawn
  } else if first.has(none) and rng.chance(rerun_chance) {
    second = better
  }

  var all: List<Delivery> = [Delivery { days_later: 0, news: :reported(first) }]
  if second is some(news) { all.push(Delivery { days_later: rng.between(14, 60), news }) }
  all
}

// Fresh droppings lose few markers, and thawed ones up to half.
fn reading(edit rng: Rng, genotype: Genotype) -> Markers {
  loss = 0.55 * rng.float()
  genotype.map(marker => if rng.chance(loss) { none } else { some(marker) })
}

// A second run keeps what the first one read, and fills most of the gaps.
fn rerun(edit rng: Rng, genotype: Genotype, first: Markers) -> Markers {
  List.filled_by(panel_size, at => {
    if first[at] is none and rng.chance(0.25) { none } else { some(genotype[at]) }
  })
}
