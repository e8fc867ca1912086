// A wolf's profile, which combines its samples' markers, and what tells two profiles apart. As in
// rules.stet, a term that checks a method has that method's name.
part profile_lemmas

import ./difference
import ./evidence { Sample }
import ./ledger { Ledger, Standing }
import ./markers
import ./register { Register }
import ./roster { Label, Wolf }
import ./rules

// `results` are those of the wolf's samples, with the most complete first. They never conflict, so
// any that has a marker speaks for the wolf.
pub data Profile { label: Label, results: List<Standing> }
  where results.size > 0 and every each in results { each.markers.size == results[0].markers.size }

// The profile has the wolf's label, and the standing result of each of its samples, once.
pub spec fn Profile.describes(self, ledger: Ledger, wolf: Wolf) -> Bool {
  @label == wolf.label
    and @results.all_distinct(each => each.sample)
    and (every each in @results {
      wolf.samples.has(each.sample) and ledger.result(each.sample) == each.markers
    })
    and every sample in wolf.samples { @holds(sample) }
}

pub spec fn Profile.holds(self, sample: Sample) -> Bool {
  any each in @results { each.sample == sample }
}

pub spec fn differs_at(first: Profile, second: Profile, number: Int) -> Bool {
  any ours in first.results {
    any theirs in second.results { rules.differ_at(ours.markers, theirs.markers, number) }
  }
}

spec fn count_readings(wolf: Profile, number: Int) -> Int {
  wolf.results.count(each => markers.alleles(each.markers, number) is not none)
}

spec fn is_confirmed_at(wolf: Profile, number: Int) -> Bool {
  any each in wolf.results { markers.is_confirmed(each.markers, number) }
}

pub spec fn is_borne_out_at(wolf: Profile, number: Int) -> Bool {
  count_readings(wolf, number) >= 2 or is_confirmed_at(wolf, number)
}

// The wolf has half of the other's marker, and neither three samples nor the lab rule out more.
pub spec fn may_have_lost_at(wolf: Profile, other: Profile, number: Int) -> Bool {
  count_readings(wolf, number) < 3
    and not is_confirmed_at(wolf, number)
    and any ours in wolf.results {
      any theirs in other.results {
        rules.looks_like_lost_allele(ours.markers, theirs.markers, number)
      }
    }
}

spec fn differ_at_four(first: Profile, second: Profile) -> Bool {
  opaque

  any numbers: List<Int> {
    numbers.size >= 4
      and numbers.all_distinct(number => number)
      and every number in numbers { differs_at(first, second, number) }
  }
}

// They differ at three markers at most, and one or the other may have lost an allele at each.
pub spec fn differ_only_by_losses(first: Profile, second: Profile) -> Bool {
  not differ_at_four(first, second) and every number: Int {
    if differs_at(first, second, number) {
      may_have_lost_at(first, second, number) or may_have_lost_at(second, first, number)
    }
  }
}

// They differ at this marker, and no lost allele could explain it.
pub spec fn clearly_differ(first: Profile, second: Profile, number: Int) -> Bool {
  differs_at(first, second, number)
    and not may_have_lost_at(first, second, number)
    and not may_have_lost_at(second, first, number)
}

// They differ at four markers, or clearly at two, or clearly at one that's borne out in each.
pub spec fn is_well_apart(first: Profile, second: Profile) -> Bool {
  differ_at_four(first, second) or any number: Int {
    clearly_differ(first, second, number)
      and ((any another: Int { another != number and clearly_differ(first, second, another) })
        or (is_borne_out_at(first, number) and is_borne_out_at(second, number)))
  }
}

// Every wolf's profile, with the most samples first, then the fullest, then by the first of its
// samples' names. Labels depend on the order of arrival, so they have no say.
pub fn ranked(register: Register) -> List<Profile> {
  claim result.size == register.roster.wolves.size
  claim result.all_distinct(profile => profile.label)
  claim every wolf in register.roster.wolves {
    any profile in result { profile.describes(register.ledger, wolf) }
  }

  claim every profile in result {
    any wolf in register.roster.wolves { profile.describes(register.ledger, wolf) }
  }

  results = register.ledger.ranked()
  prove every wolf in register.roster.wolves {
    every sample in wolf.samples { register.ledger.result(sample) is not none }
  }

  register.roster.wolves
    .map(wolf => profile_of(wolf, results))
    .sorted_by(profile => (-profile.results.size, -profile.count_read(), profile.names(register)))
}

fn profile_of(wolf: Wolf, results: [Standing]) -> Profile {
  claim result.label == wolf.label
  claim every ledger: Ledger {
    if ledger.stands_at(results)
        and every sample in wolf.samples { ledger.result(sample) is not none } {
      result.describes(ledger, wolf)
    }
  }

  Profile { label: wolf.label, results: results.filter(each => wolf.samples.has(each.sample)) }
}

fn Profile.names(self, register: Register) -> List<Text> {
  register.names(@results.map(each => each.sample))
}

pub fn Profile.most_complete(self) -> read Standing { @results[0] }

fn Profile.numbers(self) -> List<Int> { markers.numbers(@most_complete().markers) }

// The results that have this marker.
pub fn Profile.readings(self, number: Int) -> List<Standing> {
  claim result.size == count_readings(self, number)
  claim every each: Standing {
    result.has(each) == (@results.has(each) and markers.alleles(each.markers, number) is not none)
  }

  @results.filter(each => markers.is_read(each.markers, number))
}

fn Profile.has(self, number: Int) -> Bool {
  @results.any(each => markers.is_read(each.markers, number))
}

fn Profile.count_read(self) -> Int { @numbers().count(number => @has(number)) }

fn Profile.differs_at(self, other: Profile, number: Int) -> Bool {
  claim result == differs_at(self, other, number)

  @results.any(ours => {
    other.results.any(theirs => difference.differ_at(ours.markers, theirs.markers, number))
  })
}

// Two of these profiles differ at this marker. If so, one differs from the first that has it.
pub fn any_differ_at(profiles: [Profile], number: Int) -> Bool {
  first = profiles.first_where(profile => profile.has(number)) else return false
  profiles.any(other => first.differs_at(other, number))
}

// The numbers of the markers at which the two profiles differ.
pub fn Profile.differences(self, other: Profile) -> List<Int> {
  claim every number: Int { result.has(number) == differs_at(self, other, number) }
  claim result.all_distinct(number => number)
  claim (result.size >= 4) == differ_at_four(self, other)

  found = @numbers().filter(number => @differs_at(other, number))
  proof counting_finds_four(self, other, found)
  found
}

fn Profile.is_confirmed_at(self, number: Int) -> Bool {
  @results.any(each => markers.is_confirmed(each.markers, number))
}

pub fn Profile.is_borne_out_at(self, number: Int) -> Bool {
  claim result == is_borne_out_at(self, number)

  @readings(number).size >= 2 or @is_confirmed_at(number)
}

pub fn Profile.may_have_lost_at(self, other: Profile, number: Int) -> Bool {
  claim result == may_have_lost_at(self, other, number)

  @readings(number).size < 3 and not @is_confirmed_at(number) and @results.any(ours => {
    other.results.any(
      theirs => difference.looks_like_lost_allele(ours.markers, theirs.markers, number)
    )
  })
}

fn Profile.clear_differences(self, other: Profile) -> List<Int> {
  claim every number: Int { result.has(number) == clearly_differ(self, other, number) }
  claim result.all_distinct(number => number)

  @differences(other).filter(number => {
    not @may_have_lost_at(other, number) and not other.may_have_lost_at(self, number)
  })
}

// It would take more than one wrong reading, or a few lost alleles, to make these two of one wolf.
pub fn Profile.is_well_apart(self, other: Profile) -> Bool {
  claim result == is_well_apart(self, other)

  if @differences(other).size >= 4 { return true }
  match @clear_differences(other) {
    [] => false
    [number] => @is_borne_out_at(number) and other.is_borne_out_at(number)
    [first, second, ..] => {
      prove first != second
        and clearly_differ(self, other, first)
        and clearly_differ(self, other, second)
      true
    }
  }
}
