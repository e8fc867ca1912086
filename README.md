# One Wolf or Two

Counts wolves from the genetic markers in their droppings, in two ways.

- **The old register** is in Python (legacy/wolf_register.py). It attaches each sample to the first
  plausible animal, and never looks again. Its labels are U1, U2 and so on.
- **The new register** keeps the Python comparison of markers, but regroups the samples whenever
  results arrive, improve or are withdrawn. Its labels are W1, W2 and so on.

The command feeds both the same winter, matches up their animals by the samples that they share,
and reports where and why the head counts differ.

## Running it

Build it with `stet build`, which needs Python 3.11 or later and a C compiler. Then:

    tmp/main                                     # compare the registers on an invented winter
    tmp/main --seed 7 --packs 10                 # another winter, with more wolves
    tmp/main list                                # wolves, unresolved samples and retired labels
    tmp/main trace W14                           # what became of one label
    tmp/main notices                             # the invented winter, as CSV
    tmp/main compare --file examples/small.csv   # a winter of your own

The last of those prints, among other things:

    Where they differ
      +2 U1 is 3 wolves: W4, W5 and W7
        U1 -> W4          lake
        U1 -> W5          ridge
        U1 -> W7          trail
        U1 -> unresolved  bog
      -1 U2 and U3 are one wolf: W2
        U2 -> W2  road
        U3 -> W2  ford

A file has a row for each notice from the lab. A result lists the same markers in the same order,
each as two allele lengths, or `-` if it couldn't be read. It replaces the sample's earlier result.

    date,sample,result
    2026-11-02,bog,120/124 98/98 141/145 202/206 88/92 160/160 - -
    2027-01-04,bog,withdrawn

**Date each notice by the day that it arrived.** Nothing is saved between runs, so labels only last
from run to run if new rows have later dates than those that have been run. Otherwise W2 may be
another wolf in the next run, with no warning.

The exit code is 1 for a mistake in the file or a label that was never issued, 2 for a wrong command
line or a file that can't be read, and 3 if output was lost. A winter of Scandinavia's size
(`--packs 70`, with 2,700 samples) takes about 25 seconds. Twice the samples take about four times
as long.

## How samples are grouped

Two samples *conflict* if they differ at a marker that both have. Otherwise they *match* if they
share six markers or more. A sample *fits* a wolf if it matches one of its samples and conflicts
with none. The most complete samples are placed first. A sample is *tangled* if it can't be placed
without some sample fitting two wolves. The register then looks for an order that tangles fewer.

## What's proved

These hold of the new register, whatever verdicts Python gives (src/rules.stet has the terms). They
say nothing of a run that stops with a panic, as it would if Python's answer had the wrong shape.

**Results and verdicts**
- The register takes every notice that it's given, and holds the last one about each sample.
- No verdict is stale. For any two standing samples, it has a verdict that Python gave on their
  latest results, and a withdrawn sample matches nothing.

**Wolves**
- No sample is in two wolves, and no wolf holds two samples that conflict.
- No wolf holds a sample that fits another wolf.
- Every wolf has a sample, and a chain of matches inside it links each of its samples to the others.
- Two wolves with a match between them also have a conflict between them.
- No wolf holds a sample that was withdrawn, or has too few markers to match itself. Any other sample
  is only left out if it fits two distinct wolves, or if placing it would leave some sample fitting two.
- A sample is listed as unresolved if it stands and is in no wolf, and only then.
- Each day's wolves are grouped afresh, with no regard to yesterday's, and the grouping always ends.

**Labels**
- No two wolves have the same label, and a retired label is never used again.
- A label that's in use leads to its own wolf alone.
- A retired label always leads to the wolves that now hold the samples that it last had.
- At each regrouping, a label that led to a wolf goes on to lead to all the wolves that replace it.
  One that led to a retired wolf also leads to those that hold its last samples. It leads to no others.
- A wolf has the oldest label of those that it alone replaces, or else a new one.
- Each retirement is recorded with just the wolves that replaced that one.

**The matchup**
- It has each animal that it's given exactly once. An old and a new animal are matched up if a chain
  of shared samples links them, and only then.
- The differences of the matches that aren't one to one add up to the difference in head counts.

## What's only tested

- The Python code and its glue, including that a verdict depends on its two results alone.
- That no sample is tangled without need. The proofs allow a wolf to go uncounted while the samples
  that fit it are given to others. The tests rule that out for every set of five samples, and for
  chains of up to seven. With more, the search sometimes misses the better grouping (NOTES.md).
- That the order of arrival doesn't change the wolves. The proofs stop short of two things that it
  needs: that samples are ranked by completeness and then by name, and that the grouping ignores
  their numbers.
- That each merge and split names the notices behind it. A test replays the day without each notice
  that wasn't named, and expects the same outcome. It skips a notice if the result that it replaced
  would match another of that day's.
- That notices are taken a day at a time, and that the labels are updated once a day, by that day's
  verdicts.
- The reason that's given for an unresolved sample.
- Feeding the old register, and turning the wolves into lists of names for the matchup.
- Reading files, inventing winters, and that the reports print all of this faithfully.

The random tests use winters of up to 40 samples that are made to be ambiguous, and invented ones of
two packs. test/national_winter.py checks the built program's output on 2,700 samples.
