#!/usr/bin/env python3
"""Runs the built program on a winter of Scandinavia's size, and checks its output against the markers."""
import csv
import hashlib
import os
import re
import subprocess
from concurrent.futures import ThreadPoolExecutor
from itertools import combinations


def main():
    notices = run("notices --packs 70")
    results = standing_results(notices)
    write_at_once("at_once.csv", results)
    with ThreadPoolExecutor() as pool:
        listing, comparison, doubts, at_once = pool.map(
            run, ["list --packs 70", "compare --packs 70", "doubts --packs 70", "list --file at_once.csv"]
        )

    wolves, unresolved, retired = sections(listing)
    assert len(results) > 2500 and len(wolves) > 400 and len(retired) > 100
    check_stars_are_filled_in(notices)
    check_samples_fit_as_listed(results, wolves, unresolved)
    check_order_has_no_say(wolves, at_once)
    check_labels_never_change(listing)
    check_labels_are_accounted_for(wolves, retired)
    check_differences_add_up(comparison, wolves)
    check_causes(comparison, notices, retired)

    _, doubtful, strays, reruns = sections(doubts)
    assert set(strays) <= set(unresolved) and set(reruns) <= set(results)
    check_firm_and_doubtful_wolves(results, wolves, doubtful, reruns)
    check_poor_samples_are_asked_for(results, reruns)
    check_range(doubts, wolves, doubtful, strays)


# Running the program, and reading what it prints


def run(arguments):
    command = [os.environ["PROGRAM"], *arguments.split()]
    return subprocess.run(command, check=True, capture_output=True, text=True).stdout


def sections(report):
    """The rows of each section, by their first word."""
    return [
        {name: rest for name, *rest in map(str.split, section.splitlines()[1:])} for section in report.split("\n\n")
    ]


def labels_in(words):
    return re.findall(r"W\d+", " ".join(words))


def notice_rows(notices):
    return csv.reader(notices.splitlines()[1:])


def standing_results(notices):
    latest = {sample: result for _, sample, result in notice_rows(notices)}
    return {sample: result.split() for sample, result in latest.items() if result != "withdrawn"}


def write_at_once(path, results):
    """The same winter, had the lab sent just its final results, on one day and in the opposite order."""
    with open(path, "w") as file:
        print("date,sample,result", file=file)
        for sample, result in reversed(results.items()):
            print(f"2027-06-01,{sample},{' '.join(result)}", file=file)


def write_with_stars(path, notices):
    """The same winter, with * for each marker that a revision left as it was. Returns the number of stars."""
    last, stars = {}, 0
    with open(path, "w") as file:
        print("date,sample,result", file=file)
        for date, sample, result in notice_rows(notices):
            words = ["*" if last.get((sample, at)) == word else word for at, word in enumerate(result.split())]
            last.update({(sample, at): word for at, word in enumerate(result.split())})
            stars += words.count("*")
            print(f"{date},{sample},{' '.join(words)}", file=file)
    return stars


# README.md's terms, worked out from the markers alone


def fits(results, sample, samples):
    most_shared = 0
    for other in samples:
        shared = [(a, b) for a, b in zip(results[sample], results[other]) if "-" not in (a, b)]
        if any(a != b for a, b in shared):
            return False
        most_shared = max(most_shared, len(shared))
    return most_shared >= 6


def readings(results, samples):
    """What a wolf's samples have at each marker."""
    return [[each for each in column if each != "-"] for column in zip(*(results[s] for s in samples))]


def may_have_lost(ours, theirs):
    return len(ours) < 3 and set(ours[0].split("/")) < set(theirs[0].split("/"))


def are_well_apart(first, second):
    differing = [(a, b) for a, b in zip(first, second) if a and b and a[0] != b[0]]
    clear = [(a, b) for a, b in differing if not may_have_lost(a, b) and not may_have_lost(b, a)]
    return len(differing) >= 4 or len(clear) >= 2 or any(len(a) >= 2 and len(b) >= 2 for a, b in clear)


# The checks


def check_stars_are_filled_in(notices):
    stars = write_with_stars("reruns.csv", notices)
    assert stars > 5000 and run("notices --file reruns.csv") == notices


def check_samples_fit_as_listed(results, wolves, unresolved):
    """Each standing sample is listed once, and fits just the wolves that the listing says."""
    placed = [(sample, [wolf]) for wolf, samples in wolves.items() for sample in samples]
    expected_fits = placed + [(sample, labels_in(reason)) for sample, reason in unresolved.items()]
    assert sorted(sample for sample, _ in expected_fits) == sorted(results)
    for sample, expected in expected_fits:
        assert [wolf for wolf, samples in wolves.items() if fits(results, sample, samples)] == expected, sample


def check_order_has_no_say(wolves, at_once):
    """Only the results that stand decide the wolves."""
    assert sorted(sections(at_once)[0].values()) == sorted(wolves.values())


def check_labels_never_change(listing):
    """Nothing is saved, so people's labels only last if every version of the program gives the same ones."""
    assert hashlib.sha256(listing.encode()).hexdigest().startswith("c992f09ad5eb8bec")


def check_labels_are_accounted_for(wolves, retired):
    """Every label is either in use or retired, and a retired one leads only to those in use."""
    assert sorted(int(label[1:]) for label in [*wolves, *retired]) == list(range(1, len(wolves) + len(retired) + 1))
    assert all(label in wolves for trail in retired.values() for label in labels_in(trail))


def check_differences_add_up(comparison, wolves):
    """The differences that the comparison lists add up to the difference between the head counts."""
    old_count, new_count = map(int, re.search(r"counts (\d+) wolves. The new one counts (\d+)", comparison).groups())
    assert new_count == len(wolves)
    assert sum(map(int, re.findall(r"^  ([+-]\d+) ", comparison, re.MULTILINE))) == new_count - old_count


def check_causes(comparison, notices, retired):
    """Every retired label is reported once, and names notices that the lab sent on that day."""
    sent = {(date, sample, result == "withdrawn") for date, sample, result in notice_rows(notices)}
    history = re.findall(r"^  (\d{4}-\d\d-\d\d)  (W\d+) (.*)", comparison, re.MULTILINE)
    assert sorted(label for _, label, _ in history) == sorted(retired)
    for date, label, story in history:
        causes = re.findall(r"(S\d+) was (\w+)", story)
        assert causes and all((date, sample, kind == "withdrawn") in sent for sample, kind in causes), label


def check_firm_and_doubtful_wolves(results, wolves, doubtful, reruns):
    """Firm wolves are well apart. Any other names each firm one that it may be, and gives the lab a sample."""
    profiles = {wolf: readings(results, samples) for wolf, samples in wolves.items()}
    firm = [wolf for wolf in wolves if wolf not in doubtful]
    assert doubtful and all(are_well_apart(profiles[a], profiles[b]) for a, b in combinations(firm, 2))
    for wolf, words in doubtful.items():
        may_be = [other for other in firm if not are_well_apart(profiles[wolf], profiles[other])]
        assert labels_in(words) == may_be, wolf
        assert any(sample in reruns for each in [wolf, *may_be] for sample in wolves[each]), wolf


def check_poor_samples_are_asked_for(results, reruns):
    poor = {sample: result for sample, result in results.items() if 1 <= len(result) - result.count("-") <= 5}
    assert len(poor) > 100
    for sample, result in poor.items():
        assert reruns[sample][1:] == [str(at + 1) for at, word in enumerate(result) if word == "-"], sample


def check_range(doubts, wolves, doubtful, strays):
    fewest = sum(wolf not in doubtful for wolf in wolves)
    most = len(wolves) + sum("another" in words for words in strays.values())
    summary = doubts.split("\n\n")[0]
    assert summary == f"The register counts {len(wolves)} wolves. The doubts allow {fewest} to {most}."


if __name__ == "__main__":
    main()
