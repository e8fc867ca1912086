// A grouping that's being worked out. It knows where each sample is, so a sample is only tried
// against the groups of those that it matches, however many wolves there are.
part draft_lemmas

import ./evidence { Evidence, Group, Sample }
import ./rules {
  are_apart_for_a_reason, are_consistent, are_disjoint, are_distinct, are_sound,
  are_together_for_a_reason, fits, fits_two, is_cut_off, is_linked, is_placed,
}

pub type Draft {
  // A group that's joined to others leaves its slot empty, so that no other group has to move.
  slots: List<Group> = [],
  slot_of: Map<Sample, Size> = Map(),
}
  claim every sample, at in @slot_of { at < @slots.size and @slots[at].has(sample) }
  claim every at, group in @slots {
    every sample in group { @slot_of.get(sample) == at }
  }

pub fn Draft.new() -> Draft {
  claim result.groups().is_empty()

  Draft {}
}

pub spec fn Draft.groups(self) -> [Group] {
  opaque

  @slots.filter(group => not group.is_empty())
}

// The groups, in the order in which they got their last sample. New labels go by that order.
pub fn Draft.finish(self) -> List<Group> {
  claim result == @groups()

  @slots.filter(group => not group.is_empty())
}

pub fn Draft.holds(self, sample: Sample) -> Bool {
  claim result == is_placed(@groups(), sample)

  @slot_of.has(sample)
}

pub fn Draft.home(self, sample: Sample) -> read Group {
  proved require is_placed(@groups(), sample)
  claim every group: Group {
    (@groups().has(group) and group.has(sample)) == (group == result)
  }

  @slots[@slot_of[sample]]
}

// The slots of the sample's partners, in order.
fn Draft.slots_near(self, evidence: Evidence, sample: Sample) -> List<Size> {
  claim result.strictly_sorted((a, b) => a < b)
  claim every at in result { at < @slots.size and not @slots[at].is_empty() }
  claim every at, group in @slots {
    if fits(evidence, sample, group) { result.has(at) }
  }

  var near = List<Size>()
  partners = evidence.partners_of(sample)
  for done, other in partners {
    invariant near.all_distinct(at => at)
    invariant every each in partners[..done] {
      if @slot_of.get(each) is some(at) { near.has(at) }
    }

    if @slot_of.get(other) is some(at) { near.push_unique(at) }
  }

  near.sort()
  near
}

// The other groups that hold a partner of this sample. It can't fit any of the rest, even in part.
pub fn Draft.rivals(self, evidence: Evidence, sample: Sample) -> List<Group> {
  claim every group in result { @groups().has(group) and not group.has(sample) }
  claim every group in @groups() {
    if fits(evidence, sample, group) { group.has(sample) or result.has(group) }
  }

  @slots_near(evidence, sample).filter(at => @slot_of.get(sample) != at).map(at => @slots[at])
}

// The slots of the groups that the sample fits, or none if two of those are distinct.
fn Draft.slots_to_join(self, evidence: Evidence, sample: Sample) -> List<Size>? {
  claim if are_sound(evidence, @groups()) {
    (result is none) == fits_two(evidence, @groups(), sample)
  }

  claim if result is some(positions) {
    (every at: Size {
      positions.has(at) == (at < @slots.size and fits(evidence, sample, @slots[at]))
    })
      and (every at in positions { at < @slots.size })
      and positions.map(at => @slots[at])
        == @groups().filter(group => fits(evidence, sample, group))
  }

  positions = @slots_near(evidence, sample).filter(at => evidence.fits(sample, @slots[at]))
  proof picking_is_filtering(evidence, sample, @slots, positions)
  fitted = positions.map(at => @slots[at])
  proof distinct_fits_are_two(evidence, @groups(), sample, fitted)
  if evidence.any_distinct(fitted) { none } else { positions }
}

pub fn Draft.fits_two(self, evidence: Evidence, sample: Sample) -> Bool {
  claim if are_sound(evidence, @groups()) { result == fits_two(evidence, @groups(), sample) }

  @slots_to_join(evidence, sample) is none
}

// Makes one group of the sample and all the groups that it fits, unless two of those are distinct.
pub fn Draft.place(edit self, evidence: Evidence, sample: Sample) -> Bool {
  proved require are_sound(evidence, @groups()) and not is_placed(@groups(), sample)
  claim result == not fits_two(evidence, old @groups(), sample)
  claim @groups()
    == if result { rules.with_placed(evidence, old @groups(), sample) } else { old @groups() }
  claim are_sound(evidence, @groups())
  claim every group in @groups() {
    every member in group { member == sample or is_placed(old @groups(), member) }
  }

  claim if result { is_placed(@groups(), sample) }
  claim every member: Sample {
    if is_placed(old @groups(), member) { is_placed(@groups(), member) }
  }

  positions = @slots_to_join(evidence, sample) else return false
  proof placing_keeps_rules(evidence, @groups(), sample)
  joined = positions.map(at => @slots[at]).flat_map(group => group) + [sample]
  proof joining_takes_whole_slots(self, positions, sample, joined)
  spec before = @slots
  @replace(positions, joined)
  proof emptying_is_filtering(evidence, sample, before, @slots[..before.size])
  true
}

// Empties these slots, and gives a new one to a group that has all of their samples.
fn Draft.replace(edit self, positions: [Size], take joined: Group) {
  proved require every at in positions { at < @slots.size }
  proved require every at, group in @slots {
    every member in group { joined.has(member) == positions.has(at) }
  }

  claim @slots.size == old @slots.size + 1 and @slots[old @slots.size] == joined
  claim every at, group in old @slots {
    if positions.has(at) { @slots[at].is_empty() } else { @slots[at] == group }
  }

  empty_slots(edit @slots, positions)
  move_to_slot(edit @slot_of, joined, @slots.size)
  @slots.push(joined)
}

fn empty_slots(edit slots: List<Group>, positions: [Size]) {
  claim slots.size == old slots.size
  claim every at, group in old slots {
    if positions.has(at) { slots[at].is_empty() } else { slots[at] == group }
  }

  for at in positions { slots[at] = [] }
}

fn move_to_slot(edit slot_of: Map<Sample, Size>, samples: [Sample], at: Size) {
  claim every sample: Sample {
    slot_of.get(sample) == if samples.has(sample) { some(at) } else { (old slot_of).get(sample) }
  }

  for sample in samples { slot_of[sample] = at }
}

test "a sample joins the groups that it fits, which then come last" {
  var evidence = Evidence.new(), draft = Draft.new()
  for (a, b) in [(3, 2), (3, 0), (4, 1), (4, 3)] { evidence.record(a, b, :matching) }
  for (a, b) in [(0, 2), (4, 0), (4, 2)] { evidence.record(a, b, :unclear) }
  for sample in 0..4 { expect draft.place(evidence, sample) }
  expect draft.fits_two(evidence, 4) and not draft.place(evidence, 4)
  expect draft.finish() == [[1], [0, 2, 3]]
}
