// The retired wolves, looked up by the samples that they last had.
import ./evidence { Sample }
import ./index { Index }
import ./roster { Label, Retirement }
import ./rules { share_a_sample }

pub type Archive { pub readonly retirements: [Retirement], index: Index }
  claim @index.lists == @retirements.map(retired => retired.wolf.samples)

pub fn Archive.of(retirements: [Retirement]) -> Archive {
  claim result.retirements == retirements

  Archive { retirements, index: Index.of(retirements.map(retired => retired.wolf.samples)) }
}

// The label led to a retired wolf that last had one of these samples.
pub spec fn was_left_with(retirements: [Retirement], label: Label, samples: [Sample]) -> Bool {
  any retired in retirements {
    retired.wolf.known_as.has(label) and share_a_sample(samples, retired.wolf.samples)
  }
}

pub fn Archive.labels_left_with(self, samples: [Sample]) -> Set<Label> {
  claim every label: Label {
    result.has(label) == was_left_with(@retirements, label, samples)
  }

  var labels = Set<Label>()
  sharing = @index.holding(samples)
  for done, at in sharing {
    invariant every label: Label {
      labels.has(label)
        == any each in sharing[..done] { @retirements[each].wolf.known_as.has(label) }
    }

    labels.add_all(@retirements[at].wolf.known_as)
  }

  labels
}
