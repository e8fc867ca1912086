// A wolf's profile, which combines its samples' markers, and what tells two profiles apart.
import ./ledger { Standing }
import ./markers
import ./register { Register }
import ./roster { Label }

// `results` are those of the wolf's samples, with the most complete first. They never conflict, so
// any that has a marker speaks for the wolf.
pub data Profile { label: Label, results: List<Standing> }

// Every wolf's profile, with the most samples first, then the fullest, then by the first of its
// samples' names. Labels depend on the order of arrival, so they have no say.
pub fn ranked(register: Register) -> List<Profile> {
  results = register.ledger.ranked()
  register.roster.wolves
    .map(wolf => Profile {
      label: wolf.label,
      results: results.filter(each => wolf.samples.has(each.sample)),
    })
    .sorted_by(profile => {
      names = register.names(profile.results.map(each => each.sample))
      (-profile.results.size, -profile.count_read(), names)
    })
}

pub fn Profile.most_complete(self) -> read Standing { @results[0] }

fn Profile.numbers(self) -> List<Int> { markers.numbers(@most_complete().markers) }

// The results that have this marker.
pub fn Profile.readings(self, number: Int) -> List<Standing> {
  @results.filter(each => markers.is_read(each.markers, number))
}

fn Profile.has(self, number: Int) -> Bool {
  @results.any(each => markers.is_read(each.markers, number))
}

fn Profile.count_read(self) -> Int { @numbers().count(number => @has(number)) }

fn Profile.differs_at(self, other: Profile, number: Int) -> Bool {
  @results.any(ours => {
    other.results.any(theirs => markers.differ_at(ours.markers, theirs.markers, number))
  })
}

// Two of these profiles differ at this marker. If so, one differs from the first that has it.
pub fn any_differ_at(profiles: [Profile], number: Int) -> Bool {
  first = profiles.first_where(profile => profile.has(number)) else return false
  profiles.any(other => first.differs_at(other, number))
}

// The numbers of the markers at which the two profiles differ.
pub fn Profile.differences(self, other: Profile) -> List<Int> {
  @numbers().filter(number => @differs_at(other, number))
}

// No one wrong reading could be all that tells these two wolves apart.
pub fn Profile.is_well_apart(self, other: Profile) -> Bool {
  match @differences(other) {
    [] => false
    [number] => @readings(number).size >= 2 and other.readings(number).size >= 2
    else => true
  }
}
