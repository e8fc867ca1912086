"""The Python side of legacy.stet. It only converts values: the rules are in wolf_register."""
from functools import cache

import wolf_register
from stet import Animal, Link, Verdict

LINKING_VERDICTS = {wolf_register.MATCHING: Verdict.matching, wolf_register.UNCLEAR: Verdict.unclear}


@cache  # The same results come every day.
def as_pairs(*lengths):
    """Undoes `lengths` in legacy.stet, and returns a marker list for wolf_register.

    The first half has each marker's first allele, and the second half has each one's second. Both
    are 0 where a marker wasn't read. So 120, 0, 124, 0 becomes [(120, 124), None].
    """
    half = len(lengths) // 2
    return list(map(as_pair, lengths[:half], lengths[half:]))


@cache  # Results that share their pairs take less memory, and are quicker to compare.
def as_pair(first, second):
    return (first, second) if first else None


def compare(fresh, others):
    others = [as_pairs(*lengths) for lengths in others]
    return [links(as_pairs(*lengths), others) for lengths in fresh]


def links(markers, others):
    return [
        Link(position, LINKING_VERDICTS[verdict])
        for position, other in enumerate(others)
        if (verdict := wolf_register.compare(markers, other)) != wolf_register.CONFLICTING
    ]


class OldRegister:
    def __init__(self):
        self.register = wolf_register.Register()

    @staticmethod
    def open():
        return OldRegister()

    def file(self, sample, lengths):
        self.register.file(sample, as_pairs(*lengths))

    def withdraw(self, sample):
        self.register.withdraw(sample)

    def animals(self):
        return [Animal(label, samples) for label, samples in self.register.animals.items()]
