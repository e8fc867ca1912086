"""The older register of wolf samples.

A marker list has one entry for each marker on the lab's panel: a pair of allele lengths, or None
where the lab couldn't read it. A sample is attached to the first plausible animal, and stays there.
"""

MIN_SHARED_MARKERS = 6  # src/markers.stet has the same number, so change both together.

MATCHING = "matching"
UNCLEAR = "unclear"
CONFLICTING = "conflicting"


def compare(first, second):
    """Says whether two marker lists came from one animal, by the markers that both have."""
    shared = 0
    for ours, theirs in zip(first, second, strict=True):
        if ours is None or theirs is None:
            continue
        if ours != theirs and ours != theirs[::-1]:
            return CONFLICTING
        shared += 1
    return MATCHING if shared >= MIN_SHARED_MARKERS else UNCLEAR


class Register:
    def __init__(self):
        self.markers = {}  # sample -> its latest marker list
        self.animal_of = {}  # sample -> label
        self.animals = {}  # label -> samples, with the oldest animal first
        self.labels_issued = 0

    def file(self, sample, markers):
        """Files a result. A sample that already has an animal keeps it, whatever the result says."""
        self.markers[sample] = markers
        if sample in self.animal_of:
            return
        if compare(markers, markers) != MATCHING:
            return  # Too few markers to match anything, so it waits for a better result.

        label = self._first_plausible_animal(markers) or self._new_animal()
        self.animals[label].append(sample)
        self.animal_of[sample] = label

    def withdraw(self, sample):
        """Strikes a sample out. Samples that were attached because of it stay where they are."""
        del self.markers[sample]
        label = self.animal_of.pop(sample, None)
        if label is None:
            return
        self.animals[label].remove(sample)
        if not self.animals[label]:
            del self.animals[label]

    def _first_plausible_animal(self, markers):
        for label, samples in self.animals.items():
            if any(compare(markers, self.markers[other]) == MATCHING for other in samples):
                return label
        return None

    def _new_animal(self):
        self.labels_issued += 1
        label = f"U{self.labels_issued}"  # U is for ulv.
        self.animals[label] = []
        return label
