// The latest news of each sample, and the number that the register knows it by.
import ./evidence { Sample }
import ./markers { Markers }
import ./winter { Notice }

pub type Ledger {
  // Each sample's last notice, at the position that is its number.
  pub readonly latest: List<Notice> = [],
  numbers: Map<Text, Sample> = Map(),
  pub readonly received: ProofOnly<List<Notice>> = proof_only([]),
}
  // Each sample has one number.
  claim every sample, notice in @latest { @numbers.get(notice.sample) == sample }
  claim every name, sample in @numbers { sample < @latest.size and @latest[sample].sample == name }
  // Every sample that the lab has named is here, with the last that it said of it.
  claim every notice in @received { @numbers.has(notice.sample) }
  claim every notice in @latest { is_last_word(@received, notice) }

// No later notice is about the same sample.
spec fn is_last_word(received: [Notice], notice: Notice) -> Bool {
  last = received.last() else return false
  if last.sample == notice.sample { return last == notice }
  is_last_word(received[..received.size - 1], notice)
}

pub type ChangeKind = reported | revised | withdrawn
pub data Change { sample: Sample, kind: ChangeKind }

pub data Standing { sample: Sample, markers: Markers }

pub fn Ledger.new() -> Ledger { Ledger {} }

pub fn Ledger.name(self, sample: Sample) -> Str { @latest[sample].sample }

// The result that stands for a sample, or none if it was withdrawn.
pub spec fn Ledger.result(self, sample: Sample) -> Markers? {
  if sample < @latest.size and @latest[sample].news is :reported(read) { some(read) } else { none }
}

// The sample's news is as it was in the earlier ledger.
pub spec fn Ledger.keeps(self, earlier: Ledger, sample: Sample) -> Bool {
  @latest.get(sample) == earlier.latest.get(sample)
}

pub fn Ledger.file(edit self, day: [Notice]) -> List<Change> {
  claim @received == old @received + day
  claim result.size == day.size
  claim every sample: Sample {
    @keeps(old self, sample) or any change in result { change.sample == sample }
  }

  var changes = List<Change>()
  for notice in day { changes.push(@file_one(notice)) }
  changes
}

fn Ledger.file_one(edit self, notice: Notice) -> Change {
  claim @received == old @received + [notice]
  claim every sample: Sample { sample == result.sample or @keeps(old self, sample) }

  @received = proof_only(@received + [notice])
  if @numbers.get(notice.sample) is some(sample) {
    @latest[sample] = notice
    return Change { sample, kind: if notice.news is :withdrawn { :withdrawn } else { :revised } }
  }

  sample = @latest.size
  @numbers[notice.sample] = sample
  @latest.push(notice)
  Change { sample, kind: :reported }
}

pub fn Ledger.standing(self) -> List<Standing> {
  claim every each in result { @result(each.sample) == each.markers }
  claim every sample: Sample {
    if @result(sample) is not none {
      any each in result { each.sample == sample }
    }
  }

  claim result.all_distinct(each => each.sample)

  var standing = List<Standing>()
  for sample, notice in @latest {
    invariant every each in standing {
      each.sample < sample and @result(each.sample) == each.markers
    }

    if notice.news is :reported(read) { standing.push(Standing { sample, markers: read }) }
  }

  standing
}

// The list has each result that stands, once, and no other.
pub spec fn Ledger.stands_at(self, results: [Standing]) -> Bool {
  (every each in results { @result(each.sample) == each.markers })
    and results.all_distinct(each => each.sample)
    and every sample: Sample {
      if @result(sample) is not none {
        any each in results { each.sample == sample }
      }
    }
}

// The standing results, with the most complete first. Ties go by name and not by number, so that
// the order of arrival has no say.
pub fn Ledger.ranked(self) -> List<Standing> {
  claim @stands_at(result)

  @standing().sorted_by(each => (-markers.count_read(each.markers), @name(each.sample)))
}
