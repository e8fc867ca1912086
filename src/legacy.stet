// The older Python register, legacy/wolf_register.py. legacy.py connects this port to it.
import ./markers { Markers }

// A result as Python is given it: each marker's first allele and then each one's second, with 0
// where a marker wasn't read. `as_pairs` in legacy.py undoes this.
pub type Lengths = List<Int>

// `unclear` means that two samples agree, but share too few markers to be called one animal.
pub type Verdict = matching | unclear | conflicting

// The verdict on the list at position `other`.
pub data Link { other: Size, verdict: Verdict }

pub data Animal { label: Text, samples: List<Text> }

pub foreign type OldRegister

// These calls only compute, and nothing else runs meanwhile, so they have no time limit.
pub port Legacy {
  // Compares each fresh list with all of the others. Most pairs conflict, so those are left out.
  // Every standing result crosses each day, and numbers cross far quicker than records.
  compare(fresh: [Lengths], others: [Lengths]) readonly -> List<List<Link>>

  OldRegister.open() -> OldRegister
  OldRegister.file(edit self, sample: Str, lengths: Lengths)
  OldRegister.withdraw(edit self, sample: Str)
  OldRegister.animals(self) readonly -> List<Animal>
}

pub fn lengths(markers: Markers) -> Lengths {
  claim result.size == 2 * markers.size
  claim every at, marker in markers {
    (result[at], result[markers.size + at])
      == if marker is some(m) { (Int(m.first), Int(m.second)) } else { (0, 0) }
  }

  markers.map(marker => Int(marker?.first else 0))
    + markers.map(marker => Int(marker?.second else 0))
}
