"""The Python side of legacy.stet. It only converts values: the rules are in wolf_register."""
import wolf_register
from stet import Animal, Link, Verdict

LINKING_VERDICTS = {wolf_register.MATCHING: Verdict.matching, wolf_register.UNCLEAR: Verdict.unclear}


def as_pairs(markers):
    return [None if marker is None else (marker.first, marker.second) for marker in markers]


def compare(fresh, others):
    others = [as_pairs(markers) for markers in others]
    return [links(as_pairs(markers), others) for markers in fresh]


def links(markers, others):
    return [
        Link(position, LINKING_VERDICTS[verdict])
        for position, other in enumerate(others)
        if (verdict := wolf_register.compare(markers, other)) != wolf_register.CONFLICTING
    ]


class OldRegister:
    def __init__(self):
        self.register = wolf_register.Register()

    @staticmethod
    def open():
        return OldRegister()

    def file(self, sample, markers):
        self.register.file(sample, as_pairs(markers))

    def withdraw(self, sample):
        self.register.withdraw(sample)

    def animals(self):
        return [Animal(label, samples) for label, samples in self.register.animals.items()]
