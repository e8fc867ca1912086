#!/usr/bin/env python3
"""Runs the built program on a winter of Scandinavia's size, and checks its output against the markers."""
import csv
import hashlib
import os
import re
import subprocess
from concurrent.futures import ThreadPoolExecutor
from itertools import combinations


def run(arguments):
    command = [os.environ["PROGRAM"], *arguments.split()]
    return subprocess.run(command, check=True, capture_output=True, text=True).stdout


def rows(section):
    return {name: rest for name, *rest in map(str.split, section.splitlines()[1:])}


notices = run("notices --packs 70")
latest = {row["sample"]: row["result"] for row in csv.DictReader(notices.splitlines())}
results = {sample: result.split() for sample, result in latest.items() if result != "withdrawn"}

# The same winter, had the lab sent just its final results, on one day and in the opposite order.
with open("at_once.csv", "w") as file:
    print("date,sample,result", file=file)
    for sample, result in reversed(results.items()):
        print(f"2027-06-01,{sample},{' '.join(result)}", file=file)

# The same winter, with * for each marker that a revision left as it was.
with open("reruns.csv", "w") as file:
    print("date,sample,result", file=file)
    last, stars = {}, 0
    for date, sample, result in csv.reader(notices.splitlines()[1:]):
        words = ["*" if last.get((sample, at)) == word else word for at, word in enumerate(result.split())]
        last.update({(sample, at): word for at, word in enumerate(result.split())})
        stars += words.count("*")
        print(f"{date},{sample},{' '.join(words)}", file=file)

assert stars > 5000 and run("notices --file reruns.csv") == notices

with ThreadPoolExecutor() as pool:
    listing, comparison, doubts, at_once = pool.map(
        run, ["list --packs 70", "compare --packs 70", "doubts --packs 70", "list --file at_once.csv"]
    )

wolves, unresolved, retired = map(rows, listing.split("\n\n"))
assert len(results) > 2500 and len(wolves) > 400 and len(retired) > 100

# Nothing is saved, so people's labels only last if every version of the program gives the same ones.
assert hashlib.sha256(listing.encode()).hexdigest().startswith("c992f09ad5eb8bec")


def fits(sample, wolf):
    most_shared = 0
    for other in wolves[wolf]:
        shared = [(a, b) for a, b in zip(results[sample], results[other]) if "-" not in (a, b)]
        if any(a != b for a, b in shared):
            return False
        most_shared = max(most_shared, len(shared))
    return most_shared >= 6


def labels_in(words):
    return re.findall(r"W\d+", " ".join(words))


# Each standing sample is listed once, and fits just the wolves that the listing says.
placed = [(sample, [wolf]) for wolf, samples in wolves.items() for sample in samples]
expected_fits = placed + [(sample, labels_in(reason)) for sample, reason in unresolved.items()]
assert sorted(sample for sample, _ in expected_fits) == sorted(results)
for sample, expected in expected_fits:
    assert [wolf for wolf in wolves if fits(sample, wolf)] == expected, sample

# Only the results that stand decide the wolves.
assert sorted(rows(at_once.split("\n\n")[0]).values()) == sorted(wolves.values())

# Every label is either in use or retired, and a retired one leads only to those in use.
assert sorted(int(label[1:]) for label in [*wolves, *retired]) == list(range(1, len(wolves) + len(retired) + 1))
assert all(label in wolves for trail in retired.values() for label in labels_in(trail))

# The differences that the comparison lists add up to the difference between the head counts.
old_count, new_count = map(int, re.search(r"counts (\d+) wolves. The new one counts (\d+)", comparison).groups())
assert new_count == len(wolves)
assert sum(map(int, re.findall(r"^  ([+-]\d+) ", comparison, re.MULTILINE))) == new_count - old_count

# Every retired label is reported once, and names notices that the lab sent on that day.
sent = {(row["date"], row["sample"], row["result"] == "withdrawn") for row in csv.DictReader(notices.splitlines())}
history = re.findall(r"^  (\d{4}-\d\d-\d\d)  (W\d+) (.*)", comparison, re.MULTILINE)
assert sorted(label for _, label, _ in history) == sorted(retired)
for date, label, story in history:
    causes = re.findall(r"(S\d+) was (\w+)", story)
    assert causes and all((date, sample, kind == "withdrawn") in sent for sample, kind in causes), label


def readings(wolf):
    """What the wolf's samples have at each marker."""
    return [[each for each in column if each != "-"] for column in zip(*(results[s] for s in wolves[wolf]))]


def may_have_lost(ours, theirs):
    return len(ours) < 3 and set(ours[0].split("/")) < set(theirs[0].split("/"))


def are_well_apart(first, second):
    differing = [(a, b) for a, b in zip(profiles[first], profiles[second]) if a and b and a[0] != b[0]]
    clear = [(a, b) for a, b in differing if not may_have_lost(a, b) and not may_have_lost(b, a)]
    return len(differing) >= 4 or len(clear) >= 2 or any(len(a) >= 2 and len(b) >= 2 for a, b in clear)


# Firm wolves are well apart, and each of the others is listed with all the firm ones that it may be.
summary, *sections = doubts.split("\n\n")
doubtful, strays, reruns = map(rows, sections)
profiles = {wolf: readings(wolf) for wolf in wolves}
firm = [wolf for wolf in wolves if wolf not in doubtful]
assert doubtful and all(are_well_apart(first, second) for first, second in combinations(firm, 2))
for wolf, words in doubtful.items():
    assert labels_in(words) == [other for other in firm if not are_well_apart(wolf, other)], wolf
    assert any(sample in reruns for each in [wolf, *labels_in(words)] for sample in wolves[each]), wolf

poor = {sample: result for sample, result in results.items() if 1 <= len(result) - result.count("-") <= 5}
assert len(poor) > 100
for sample, result in poor.items():
    assert reruns[sample][1:] == [str(at + 1) for at, word in enumerate(result) if word == "-"], sample

assert set(strays) <= set(unresolved) and set(reruns) <= set(results)
most = len(wolves) + sum("another" in words for words in strays.values())
assert summary == f"The register counts {len(wolves)} wolves. The doubts allow {len(firm)} to {most}."
