import ./season
import ./winter as file

test "a seed always gives the same winter, and another seed a different one" {
  expect winter(7, 2) == winter(7, 2)
  expect winter(7, 2).notices != winter(8, 2).notices
}

test "an invented winter is a valid file" (seed: u64) {
  notices = winter(seed, 1).notices
  expect file.parse(file.format(notices)) == notices
}

test "by the end, the lab has corrected or withdrawn every mistake" (seed: u64) {
  invented = winter(seed, 1)
  var known = Map<(Int, Int), Marker>()
  for sample, news in Map.of(invented.notices, notice => (notice.sample, notice.news)) {
    :reported(read) = news else continue
    for at, marker in read {
      if marker is some(m) {
        expect known.get_or_insert((invented.wolf_of[sample], at), m) == m
      }
    }
  }
}

test "the new register comes closer to the truth than the old one" {
  invented = winter(each(u64(1), 2, 3), 4)
  outcome = season.replay(invented.notices)
  old_error = (outcome.old_animals.size - invented.head_count()).abs()
  new_error = (outcome.register.roster.wolves.size - invented.head_count()).abs()
  expect new_error < old_error
}
