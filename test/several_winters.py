#!/usr/bin/env python3
"""Times the built program on a file that's kept for four winters.

The yardstick is the same standing results dated on one day, which Python has to compare anyway. It
runs beside the commands, so that a busy or slow machine holds them all back alike.
"""
import csv
import os
import subprocess
import sys
import time
from concurrent.futures import ThreadPoolExecutor

PACKS = sys.argv[1] if len(sys.argv) > 1 else "15"
COMMANDS = ["compare", "list", "doubts", "trace W1", "notices"]
MAX_RATIO = 2.5


def timed(arguments):
    command = [os.environ["PROGRAM"], *arguments.split()]
    start = time.monotonic()
    output = subprocess.run(command, check=True, capture_output=True, text=True).stdout
    return output, time.monotonic() - start


def write(name, rows):
    with open(name, "w", newline="") as file:
        csv.writer(file).writerows([("date", "sample", "result"), *rows])


def check(seeds):
    """Each seed is one year's winter, whose samples get new names."""
    rows = []
    for year, seed in enumerate(seeds):
        notices, _ = timed(f"notices --seed {seed} --packs {PACKS}")
        for date, sample, result in csv.reader(notices.splitlines()[1:]):
            rows.append((f"{int(date[:4]) + year}{date[4:]}", f"Y{year}{sample}", result))

    latest = {sample: result for _, sample, result in rows}
    write("winters.csv", rows)
    write("one_day.csv", [("2031-01-01", *each) for each in latest.items() if each[1] != "withdrawn"])
    runs = ["doubts --file one_day.csv", *(f"{command} --file winters.csv" for command in COMMANDS)]
    with ThreadPoolExecutor(len(runs)) as pool:
        yardstick, *times = [seconds for _, seconds in pool.map(timed, runs)]

    for command, seconds in zip(COMMANDS, times):
        report = f"seeds {seeds}: {command} took {seconds:.1f} s, against {yardstick:.1f} s on one day"
        print(report)
        assert seconds <= MAX_RATIO * yardstick, report


# Wolves that stay get more samples every year, and new ones make for more wolves and labels.
check([1, 1, 1, 1])
check([1, 2, 3, 4])
