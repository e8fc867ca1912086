# Notes

There are no open questions. README.md explains the words that are used here.

## Rules that must always hold
1. Samples are grouped by their latest results. Each standing sample is either in just one wolf or
   listed as unresolved.
2. Two samples that conflict are never in the same wolf.
3. Samples are only one wolf if a chain of matches links them. Failing to conflict isn't enough.
4. A sample that fits two distinct wolves stays unresolved.
5. Apart from the labels, the wolves and the report of doubts depend only on the results that stand
   today, and not on the order in which they came, or on any that were corrected or withdrawn.
6. A retired label always leads to the wolf or wolves that replaced it. It leads to another only
   through a sample that a retired wolf last had. It's never used again.
7. Every merge and split names the notices behind it.
8. The report accounts for the whole difference between the two head counts, whatever the animals
   are called.
9. Any two firm wolves are well apart, so wolves that differ at three markers at most, each where one
   may have lost an allele, are never both firm. Every other wolf is listed as doubtful, with all of
   the firm wolves that it may be.
10. Every doubtful wolf gives the lab at least one sample to run.
11. The lab is never asked for a withdrawn sample or a confirmed reading.
12. "The count isn't in doubt" is never said while a poor sample stands.
13. A file with `*` that's accepted gives the same answers, from every command, as that file with
    its markers written out.
14. A marker that a row gives, as alleles or as `-`, is never changed by an earlier row, and no row
    takes a marker from another sample.
15. `list`, `compare` and `trace` give the same answers whether or not a reading has a `!`.

## Other rules

**The file**
- Two names are the same sample if they differ only in how an accented letter was typed, or in
  invisible characters. A name with a direction mark, such as U+200E, is refused as not one word.
- Capitals follow Unicode's usual rules, so ß and ss are refused as two spellings of one name, but
  the Turkish İ and i aren't.

**The registers**
- The new register takes a day's notices together, so a result that's replaced on the same day never
  moves a label.
- A sample that fits two groups with no conflict between them shows that they're one wolf, and joins
  them.
- If placing a sample would leave others fitting two wolves, those others give way to it, however
  complete they are, if that leaves fewer samples tangled. If not, it stays unresolved.
- The old register keeps a revised sample with its animal, and stops counting an animal once all of
  its samples are withdrawn.

**Labels and their causes**
- `trace` says that a wolf "took over a sample", and gives no date, if a retired label only leads to
  it because it later held one of the retired wolf's last samples.
- A retired label names each of that day's notices whose sample was linked to the wolf by a chain of
  matches, before that day or after it. Some of them may have made no difference. A notice that
  only kept a match from arising isn't named.
- Any later result for a sample is called a revision, even after a withdrawal or if it only adds a `!`.

**The comparison**
- The table of head counts leaves out a month that had no notice.
- Two animals match one to one if they share samples only with each other, even if the new register
  leaves some of the old animal's samples unresolved.

**The doubts**
- A wolf's first sample is the one whose name sorts first, whenever it arrived.
- A sample with no markers read isn't asked for. On a panel of five markers or fewer, a complete
  sample is poor, though there's nothing to ask of it.
- When there are no wolves, every sample that has a marker is a stray.
- A doubtful wolf that may be several firm ones has "or" between each of them.
