# One Wolf or Two

This program counts wolves from the genetic markers in their droppings. A lab's results are often
incomplete, and some are later corrected or withdrawn, so it can be hard to tell whether two samples
came from one wolf or two. The program counts them in two ways.

- **The old register** is in Python (legacy/wolf_register.py). It attaches each sample to the first
  plausible animal, and never looks again. Its labels are U1, U2 and so on.
- **The new register** keeps the Python comparison of markers, but regroups the samples whenever
  results arrive, improve or are withdrawn. Its labels are W1, W2 and so on.

It feeds both the same winter, matches up their animals by the samples that they share, and reports
where and why the head counts differ. It can also say how sure the new count is, and what the lab
should run again. Read [the limits](#limits) before you rely on a count.

## Running it

You need Stet, Python 3.11 or later and a C compiler. From the project's top folder, build the program
and compare the two registers on a small winter:

    stet build
    tmp/main compare --file examples/small.csv

The report begins with the two counts and the animals behind the difference:

    The old register counts 3 wolves. The new one counts 4, and leaves 2 samples unresolved.

    Head counts at the end of each month
               old  new  difference
      2026-11    3    3           0
      2026-12    4    5          +1
      2027-01    3    4          +1

    Where they differ
      +2 U1 is 3 wolves: W4, W5 and W7
        U1 -> W4          lake
        U1 -> W5          ridge
        U1 -> W7          trail
        U1 -> unresolved  bog
      -1 U2 and U3 are one wolf: W2
        U2 -> W2  road
        U3 -> W2  ford

Every command takes `--file`. Without it, the program invents a winter:

    tmp/main                       # compare the registers
    tmp/main --seed 7 --packs 10   # do the same for another winter, with more wolves
    tmp/main list                  # list the wolves, unresolved samples and retired labels
    tmp/main doubts                # say how sure the count is, and what to run again
    tmp/main trace W14             # show what became of one label
    tmp/main notices               # print the winter as a file

The exit code is 1 for a mistake in the file or a label that was never issued, 2 for a wrong command
line or a file that can't be read, and 3 if output was lost.

## Writing a file

A winter is a CSV file with a row for each *notice* from the lab, which gives a sample's result or
withdraws it. This is examples/reruns.csv:

    date,sample,result
    2026-11-02,bog,120/124 98/98 141/145 202/206 88/92 160/160 - -
    2026-12-21,moose,120/120 102/102 145/145 206/206 92/92 164/164 - -
    2027-01-04,moose,withdrawn
    2027-01-25,bog,* * * * * * 131/135 *
    2027-02-08,bog,* * * * * * 131/135! *

**Every result lists the same markers in the same order.** Each is two allele lengths, either way
round, or `-` if it couldn't be read. A result replaces the sample's earlier one, and *stands* until
it's replaced or withdrawn. Withdrawing a sample that has no standing result is a mistake. A withdrawn
sample may be reported again.

**Date each notice by the day that it arrived.** Rows may come in any order of dates, and within a day
the later row wins.

**Give each sample a one-word name of its own, and always spell it the same way.** Names that differ
only in capitals, such as S1 and s1 or Åsen and åsen, are a mistake, even if one was withdrawn. The
message gives both names, and the first line with the second spelling.

**To enter a rerun,** give the markers that came back, and write `*` for each of the others. A `*`
stands for that marker, read or not, in the sample's last result, by date and then by the file's
order. So after 25 January, bog has its first seven markers, and the eighth is still unread. Don't
write `-` for a marker that wasn't run, since that wipes it. A `*` is a mistake in a sample's first
result, and in its first after a withdrawal. This prints the rows filled in:

    tmp/main notices --file examples/reruns.csv

**If the lab has confirmed a reading,** write `!` after it, as in the last row. A row that only
repeats a reading settles nothing, since it may be a copy. A `*` keeps the `!`, and alleles that are
written again without it lose it. `-!`, `*!` and `1/2!!` are mistakes. `notices` prints the `!` and
`doubts` goes by it, but it changes nothing in `list`, `compare` or `trace`.

## How samples are grouped

Two samples *conflict* if they differ at a marker that both have. Otherwise they *match* if they
share six markers or more. A sample with fewer than six starts no wolf in either register. A sample
*fits* a wolf if it matches one of its samples and conflicts with none. Two wolves are *distinct* if a
sample of one conflicts with a sample of the other.

The new register places the most complete samples first, and takes equally complete ones by name. It
leaves a sample *unresolved* if it has too few markers, fits two distinct wolves, or is tangled. A
sample is *tangled* if it can't be placed without some sample fitting two wolves. The register then
looks for an order that tangles fewer.

A wolf keeps its label while it gains or loses samples. In a merge the oldest label stays, and the
others are *retired*. In a split the label is retired, and each part gets a new one or that of the
wolf it joins. A label that nothing replaced leads to no wolf, as when its only sample is withdrawn
or tangled.

## How sure the count is

    tmp/main doubts --file examples/doubts.csv

This gives the count as a range, with the reasons and the samples that would settle it:

    The register counts 3 wolves. The doubts allow 2 to 4.

    1 doubtful wolf
      W3  may be W1 (marker 7)

    1 stray sample
      fen  may be another wolf

    2 samples to run again
      bog  marker 7
      fen  markers 4 5 6 7 8

The range runs from the number of firm wolves to the number of all wolves plus the extra strays. If
those are equal, the report gives no range. It then says "Poor samples may hide more" if a standing
sample is *poor*, with one to five markers read, and otherwise "The count isn't in doubt."

**Doubtful wolves.** Markers are numbered from 1, and a wolf's *profile* combines its samples'
markers. Where one wolf has the same allele twice, and another has that allele and a different one,
the first *may have lost an allele*, unless three or more of its samples have that marker, or one has
it confirmed. Any other difference is *clear*. Two wolves are *well apart* if their profiles have:
- four differences or more, of any kind, or
- two clear ones, or
- one clear one, at a marker that each wolf has in two samples or more, or has confirmed.

Wolves are taken with the most samples first, then the fullest profile, then by their first sample's
name. One is *firm* if it's well apart from every firm wolf before it. Otherwise it's *doubtful*, and
is listed with each firm wolf that it isn't well apart from, and every marker at which they differ.

**Strays.** A *stray* is an unresolved sample that has a marker, and conflicts with a sample of every
wolf. They're taken with the most complete first, then by name. One that conflicts with every extra
stray before it is *extra*, and "may be another wolf". Any other "may be the same as" the first extra
one that it doesn't conflict with.

**Samples to run again.** Each is listed once, with all of the markers that are wanted. A confirmed
reading is never one of them.
- A marker at which a doubtful and a firm wolf differ is wanted from any sample that's the only one of
  its wolf to have it, and from every sample that has it in a wolf that may have lost an allele there.
- If the two don't differ, the doubtful wolf's most complete sample is run for the markers it lacks.
- A sample that fits two or more distinct wolves is run for the markers at which their profiles differ.
- Every stray and every poor sample is run for the markers that it lacks.

## Limits

**Some mistakes in a file go unnoticed.**
- A mistyped name is taken for a new sample, unless only its capitals are wrong. A name that's used
  for a second sample replaces the first one's result.
- Any date is accepted, so a row with a mistyped later year, such as 2062, outranks every correction.
- A file that's cut off inside its last allele is accepted, so `174/178` may be read as `174/17`.

**A label may not always mean the same animal.**
- Nothing is saved between runs. Labels only last from run to run if new rows have later dates than
  those that have been run. Otherwise W2 may be another wolf in the next run, with no warning.
- A label follows its samples, and not their markers. So it stays with a swapped tube when the result
  is corrected. If a wolf's only sample is withdrawn and reported under a new name, even on the same
  day, the old label leads to no wolf.

**The count may be too high or too low.**
- A sample with six markers or more that matches nothing is a wolf of its own, even if nothing
  conflicts with it.
- A tangled sample isn't counted as a wolf. So five samples in a ring, each matching its neighbors
  and conflicting with the other two, are two wolves and an unresolved sample. With six or more
  linked samples, one can rarely stay tangled though a better grouping exists.

**The range is no guarantee.**
- A wolf may leave no sample, or only poor ones that agree with another wolf. A wrong result may not
  have been caught yet.
- "Poor samples may hide more" is never said after a range, though the truth can lie above it.
  `tmp/main doubts --seed 19` allows 26 to 27 wolves, and that winter has 28.
- Three samples can lose the same allele, which can make two firm wolves of one animal.
- `1/1` against `2/2` is a clear difference, though both could come from a `1/2` wolf that lost a
  different allele each time. So two samples of each make two firm wolves.
- The range can depend on the samples' names, since names settle ties in the order in which wolves
  and strays are taken.

**The lab can't mark a marker as unreadable.** A poor sample's missing markers are asked for until it
gets a sixth marker or is withdrawn.

**A cause can be named twice.** Two rows for one sample on one day are both named, as in "W2 merged
into W1 when b was revised and b was revised".

**A file of several winters takes minutes.** One winter of Scandinavia's size (`--packs 70`, with 2,700
samples) takes 6 to 10 seconds, and twice the samples take about four times as long. A file with four
such winters takes about 100 seconds, or two minutes for `compare`, which also runs the old register.
Most of that is Python comparing each result with all of the others, which takes 70 seconds even if
the standing results are dated on one day.

## What's proved

Reading the file and printing the reports are only tested, and the next section has more. The proofs
say nothing of a run that stops with a panic, as it would if Python's answer had the wrong shape.

**Filling in `*`.** This holds for both registers, once the rows have been read and put in order.
- Each row becomes one notice, with its date, its sample and every marker that it gives, even `-`.
- Each `*` becomes that marker of the same sample's last result, and never of a withdrawn one.
- This step refuses the file just when a `*` or a withdrawal has no standing result to refer to.

The rest is about the new register. A *verdict* is Python's answer on whether two samples match,
conflict or do neither. The proofs take Python's word for that, and its comparison is only tested.

**Results and verdicts**
- The register takes every notice that it's given, and holds the last one about each sample. A
  sample stands unless that notice withdrew it.
- No verdict is stale. Any two standing samples are judged by a verdict on their latest results, and
  a withdrawn sample matches nothing.

**Wolves**
- No sample is in two wolves, and no wolf holds two samples that conflict.
- No wolf holds a sample that fits another wolf.
- Every wolf has a sample, and a chain of matches inside it links each of its samples to the others.
- Matching samples are only in different wolves if those wolves are distinct.
- No wolf holds a sample that was withdrawn, or has too few markers. Any other sample is only left
  out if it fits two distinct wolves, or is tangled. A tangle can leave a wolf uncounted.
- A sample is listed as unresolved if it stands and is in no wolf, and only then.
- Each day's wolves are grouped afresh, with no regard to yesterday's, and the grouping always ends.

**Labels.** This holds within one run. Nothing is proved of a label from one run to the next.

At each regrouping, a wolf is *replaced* by the wolves that hold its samples, or if none does, by
those that its samples fit. If there are none of those either, its label may lead to no wolf.
- No two wolves have the same label, and a retired label is never used again.
- A label that's in use leads to its own wolf alone.
- A retired label always leads to the wolves that now hold the samples that it last had.
- When a wolf is replaced, every label that led to it leads to all the wolves that replace it. If
  it's retired, they also lead to any wolf that later holds one of its last samples. A label reaches
  a wolf in no other way.
- A wolf that's replaced by just one passes its label on, and in a merge the oldest label stays. Any
  other wolf gets a new label.
- Each retirement is recorded with just the wolves that replaced the retired one.

**Matching up the two registers' animals**
- Each animal that the matchup is given appears in it exactly once. An old and a new animal are
  matched up if a chain of shared samples links them, and only then.
- Where animals don't match one to one, the differences add up to the difference in head counts.

**The doubts.** The range itself is only tested.
- Each wolf is either firm or doubtful, and is judged by its samples' standing results.
- Any two firm wolves are well apart. Each doubtful wolf is listed with just the firm wolves that it
  isn't well apart from, and there's at least one. Wolves that differ at three markers at most, each
  where one may have lost an allele, are never both firm.
- For each doubtful wolf and each firm one that it may be, the lab is asked for a sample of one or the
  other. That it's asked for the right markers is only tested. This proof assumes two things of
  Python: results that differ nowhere don't conflict, and they match if one is complete and the other
  has enough markers.
- The lab is asked for every marker that a poor sample lacks. While one stands, the count is never
  judged to be beyond doubt. Putting that judgment into words is only tested.
- A withdrawn sample is never asked for, and nor is a confirmed reading. No report asks for a sample
  twice, or with no markers.
- The strays are just the standing samples that have a marker and conflict with every wolf, and none
  is in a wolf. Any two extra ones conflict, and each of the rest names an extra one that it doesn't
  conflict with.

## What's only tested

These aren't proved, so only the tests check them.
- The Python code and its glue work as described, and a verdict depends on its two results alone.
- A sample that has a marker is poor just when Python finds too few to match it.
- No sample is tangled without need. The proofs allow a wolf to go uncounted while the samples that
  fit it are given to others. The tests rule that out for every set of five samples, and for chains of
  up to seven. With more, the search sometimes misses the better grouping.
- The order of arrival changes nothing in the wolves or the doubts but the labels. The proofs stop
  short of two things that this needs: that samples are ranked by completeness and then by name, and
  that the grouping ignores their numbers.
- Each merge and split names the notices behind it. A test replays the day without each notice that
  wasn't named, and expects the same outcome. It skips a notice if the result that it replaced would
  match another of that day's.
- Notices are taken a day at a time, and the labels are updated once a day, by that day's verdicts.
- Each unresolved sample is given the right reason.
- The doubts take wolves and strays in the right order, give the right range, and ask for just the
  right samples and markers. The whole report is compared with a plain version's.
- The old register is fed every notice, and the matchup is given each wolf's samples.
- A file with `*` gives the same notices as that file written out, and the commands see nothing else
  of it. The proofs leave out reading each row, and sorting the rows by date and file order.
- A `!` changes nothing in `list`, `compare` or `trace`, and a lab that answers every request runs out
  of them.
- Files are read and winters are invented as described, and the reports print all of this faithfully.

The random tests use winters of up to 40 samples that are made to be ambiguous, and invented ones of
two packs. test/national_winter.py checks the built program's output on 2,700 samples.
test/several_winters.py times every command on four smaller winters, and slow/national_winters.sh does
so at full size.

## Working on it

Run `sh .ci/run` to prove the claims and run the tests. The code is in src/, and begins at main.stet.

| Job | Modules |
|-|-|
| Reading or inventing a winter | winter, marker_syntax, markers, invent |
| Asking Python | legacy, verdicts, transcript, evidence |
| Grouping the samples | register, ledger, grouping, draft |
| Labeling the wolves | roster, archive, index |
| Comparing the registers | season, matchup |
| Weighing the doubts | doubts, firmness, strays, reruns, profile, difference, selection |
| Printing | report |

A term that checks a function has that function's name, and is written separately from it. Those terms
are in rules.stet and profile.stet. The files that end in _lemmas.stet hold only proofs.
