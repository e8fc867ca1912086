# Notes

## Open questions
- **When are two wolves "distinct"?** Here, when a sample of one conflicts with a sample of the
  other. A sample that fits two groups with no conflict between them shows that they're one wolf,
  and joins them.
- **Where does a label lead when nothing replaced it,** as when its only sample is withdrawn? Here,
  to no wolf, and the command says so. If one of its last samples comes back, it leads to that
  sample's wolf from then on. A withdrawn result is no evidence, so the label also leads to no wolf
  if the same markers arrive that day under a new name. It could follow the markers instead.
- **Should a tangled sample count as a wolf?** Five samples in a ring, each matching its neighbors
  and conflicting with the other two, need three animals. Here they're two wolves and an unresolved
  sample, and a label that had only that sample leads to no wolf. With six or more linked samples,
  the same can rarely happen though a better grouping exists. The report could give the count as a
  range instead.
- **Is a sample that matches nothing a new wolf, if nothing conflicts with it either?** Here it is.
  With `--packs 70`, 27 of the 464 wolves can't be told apart from some other, and the truth is 451.
  Such samples could stay unresolved instead, and the count could then run low.
- **Should a retired label follow a sample that turns out to be another animal's?** Here it does,
  even if other wolves replaced it first, as with `trace W24 --seed 15`. It could stop at those.
- **Should labels survive a row that's added to a day that has been run?** Nothing is saved, so they
  only last if new rows have later dates. Otherwise W2 may be another wolf in the next run, with no
  warning. The labels could be saved between runs instead.
- **Should a merge name a notice that only kept a match from arising?** If y joins two wolves on the
  day that x is withdrawn, and x would have matched y and left it unresolved, just y is named. To
  name x, the register would have to compare results that never stood together.

## Rules that must always hold
1. No sample is counted for two wolves.
2. Two samples that conflict are never in the same wolf.
3. A sample that fits two distinct wolves stays unresolved.
4. A retired label always leads to the wolf or wolves that replaced it. It leads to another only
   through a sample that a retired wolf last had. It's never used again.
5. The wolves depend only on the results that stand today, and not on the order in which they came,
   or on any that were corrected or withdrawn.
6. The report accounts for the whole difference between the two head counts, whatever the animals
   are called.
7. Every merge and split names the notices behind it.
8. Samples are only one wolf if a chain of matches links them. Failing to conflict isn't enough.
9. Samples are grouped by their latest results, and each standing sample is either in a wolf or
   listed as unresolved.

## Other rules
- The new register takes a day's notices together, so a result that's replaced on the same day never
  moves a label. Rows may come in any order of dates, and within a day the later row wins.
- Two names are the same sample if they differ only in how an accented letter was typed, or in
  invisible characters. Capitals count, so S1 and s1 are two samples.
- Withdrawing a sample that has no standing result is a mistake in the file. A withdrawn sample may
  be reported again.
- In both registers, a sample with fewer than six markers starts no wolf. One with six or more that
  matches nothing is a wolf of its own, even if nothing conflicts with it, so counts can run high.
- Among equally complete samples, the one whose name sorts first is placed first.
- If placing a sample would leave others fitting two wolves, it's tangled. Those others give way to
  it, however complete they are, if that leaves fewer samples tangled. If not, it stays unresolved.
- A wolf keeps its label while it gains or loses samples. In a merge the oldest label stays. In a
  split the label is retired, and each part gets a new one or that of the wolf it joins.
- A wolf is replaced by those that hold its samples, or if none does, by those that its samples fit.
- A retired label also leads to any wolf that later holds one of its last samples, even if other
  wolves replaced it first. `trace` says that such a wolf "took over a sample", and gives no date.
- A retired label names each of that day's notices whose sample was linked to the wolf by a chain of
  matches, before that day or after it. Some of them may have made no difference.
- Any later result for a sample is called a revision, even after a withdrawal.
- The table of head counts leaves out a month that had no notice.
- The old register keeps a revised sample with its animal, and stops counting an animal once all of
  its samples are withdrawn.
- Two animals match one to one if they share samples only with each other, even if the new register
  leaves some of the old animal's samples unresolved.
