# Notes

## Rules that must always hold
1. No sample is counted for two wolves.
2. Two samples that conflict are never in the same wolf.
3. A sample that fits two distinct wolves stays unresolved.
4. A retired label always leads to the wolf or wolves that replaced it. It leads to another only
   through a sample that a retired wolf last had. It's never used again.
5. The wolves depend only on the results that stand today, and not on the order in which they came,
   or on any that were corrected or withdrawn.
6. The report accounts for the whole difference between the two head counts, whatever the animals
   are called.
7. Every merge and split names the notices behind it.
8. Samples are only one wolf if a chain of matches links them. Failing to conflict isn't enough.
9. Samples are grouped by their latest results, and each standing sample is either in a wolf or
   listed as unresolved.
10. Any two firm wolves are well apart. Every other wolf is listed as doubtful, with all of the firm
    wolves that it may be.
11. Every doubtful wolf gives the lab at least one sample to run, and a withdrawn sample is never
    asked for.
12. Apart from the labels, the report of doubts depends only on the results that stand, and not on
    the order in which they came.
13. A file with `*` that's accepted gives the same answers, from every command, as that file with
    its markers written out.
14. A marker that a row gives, as alleles or as `-`, is never changed by an earlier row, and no row
    takes a marker from another sample.
15. Wolves that differ at three markers at most, each where one may have lost an allele, are never
    both firm.
16. "The count isn't in doubt" is never said while a poor sample stands.
17. The lab is never asked for a confirmed reading, and `!` changes nothing in `list`, `compare` or
    `trace`.

## Other rules
- The new register takes a day's notices together, so a result that's replaced on the same day never
  moves a label. Rows may come in any order of dates, and within a day the later row wins.
- Two names are the same sample if they differ only in how an accented letter was typed, or in
  invisible characters. Capitals follow Unicode's usual rules, so ß and ss are refused as two
  spellings of one name, but the Turkish İ and i aren't.
- Withdrawing a sample that has no standing result is a mistake in the file. A withdrawn sample may
  be reported again, but with no `*` in that result: a `*` never reaches back past a withdrawal.
- A `*` stands for that marker, read or not, in the sample's result before it, by date and then by
  the file's order. That includes a result that's replaced on the same day. Once it's filled in, the
  row is a result like any other, and is the one that stands.
- In both registers, a sample with fewer than six markers starts no wolf. One with six or more that
  matches nothing is a wolf of its own, even if nothing conflicts with it, so counts can run high.
- Two wolves are distinct if a sample of one conflicts with a sample of the other. A sample that fits
  two groups with no conflict between them shows that they're one wolf, and joins them.
- Among equally complete samples, the one whose name sorts first is placed first.
- If placing a sample would leave others fitting two wolves, it's tangled. Those others give way to
  it, however complete they are, if that leaves fewer samples tangled. If not, it stays unresolved.
- A tangled sample isn't counted as a wolf. So five samples in a ring, each matching its neighbors
  and conflicting with the other two, are two wolves and an unresolved sample. With six or more
  linked samples, one can rarely stay tangled though a better grouping exists.
- A wolf keeps its label while it gains or loses samples. In a merge the oldest label stays. In a
  split the label is retired, and each part gets a new one or that of the wolf it joins.
- A wolf is replaced by those that hold its samples, or if none does, by those that its samples fit.
- A label that nothing replaced leads to no wolf, as when its only sample is withdrawn or tangled.
  That holds even if the same markers arrive that day under a new name.
- A retired label also leads to any wolf that later holds one of its last samples, even if other
  wolves replaced it first. `trace` says that such a wolf "took over a sample", and gives no date.
- A retired label names each of that day's notices whose sample was linked to the wolf by a chain of
  matches, before that day or after it. Some of them may have made no difference. A notice that
  only kept a match from arising isn't named.
- Any later result for a sample is called a revision, even after a withdrawal or if it only adds a `!`.
- The table of head counts leaves out a month that had no notice.
- The old register keeps a revised sample with its animal, and stops counting an animal once all of
  its samples are withdrawn.
- Two animals match one to one if they share samples only with each other, even if the new register
  leaves some of the old animal's samples unresolved.
- In `doubts`, a wolf's first sample is the one whose name sorts first, whenever it arrived.
- Profiles don't differ at a marker just because its two alleles were written the other way round.
- A sample with no markers read isn't poor, and isn't asked for. On a panel of five markers or fewer,
  a complete sample is poor, though there's nothing to ask of it.
- When there are no wolves, every sample that has a marker is a stray.
- A doubtful wolf that may be three or more firm ones has "or" between each of them.
