# Reviews

## 2027-01-07, of d9bd3aa: no bug found

**Tried, on the built program**
- 4,000 random winters with revisions, withdrawals and `*`. A checker written for this review
  found no fault in `list`, `doubts`, `trace` or the sums in `compare`. Shuffling the days, or
  giving just the standing results on one day, left the wolves the same.
- 114,000 sets of five to eight ambiguous samples. Each that left a sample tangled was compared with
  a search of every grouping (item 7).
- Odd files and names: empty, doubled, cut short, linked, piped from `notices`, with a BOM or CRLF,
  quotes, invisible characters, huge alleles and extreme dates. A name with an invisible direction
  mark (U+200E) is refused as not "one word", where other invisible characters are dropped.
- Size: `list` takes 11 to 14 s on 70 packs, and 50 s on 140. Inbred populations of about 2,800
  samples took up to 69 s, with four runs at once.

**For the owner to decide.** These follow the rules as written, but could hurt a user. `A` stands
for eight markers of `1/1`, and `B` for eight of `2/2`.

1. **A rerun that confirms a reading never settles a doubt.** Add `2027-01-25,lake,* * * * * * 135/135 *`
   and `2027-01-25,ridge,* * * * * * 131/135 *` to examples/small.csv. `doubts` still says 3 to 4,
   and asks for the same two markers again. Should a second reading count?
2. **"The count isn't in doubt" can be said when the samples show another wolf.** These rows give
   1 wolf, no doubt and nothing to run. But x and y differ at two markers, so there are at least two
   animals. Neither is a stray, since neither conflicts with a.

       2026-11-02,a,1/1 1/1 1/1 1/1 1/1 1/1 - -
       2026-11-03,x,1/1 1/1 1/1 - - - 2/2 2/2
       2026-11-04,y,1/1 1/1 1/1 - - - 3/3 3/3

3. **A mistyped year silently outranks every correction.** `2062-11-02,a,A`, `2026-11-09,a,B` and
   `2026-11-09,b,B` give 2 wolves and no doubt, where 2026 would give 1. Should a date in the
   future be refused?
4. **A label can come to mean another animal, with no warning.** After `2026-11-02,a,A`, W1 is a.
   Adding the backdated row `2026-11-01,b,B` makes W1 b, as README.md warns. Adding `2026-11-09,a,B`
   and `2026-11-09,b,A` instead, as for a swapped tube, leaves W1 with a. The animal that W1 stood
   for is now W2, and no label is retired to say so.
5. **Renaming a sample loses its label.** After `2026-11-02,a,A`, `2026-11-09,a,withdrawn` and
   `2026-11-09,b,A`, "W1 leads to no wolf", though the same animal is still counted.
6. **A file that's cut inside its last allele is accepted.** The first 11 lines of
   examples/small.csv give 3 wolves. Without their last two bytes, ford's `174/178` is read as
   `174/17`, and they give 4. Should a last line with no newline get a warning?
7. **A tangle can leave a wolf uncounted.** Give each row below six more markers that all share. The
   register counts 2 wolves and leaves s1 out, though s0 s5, s2 s4 and s3 s6 would be 3, with s1
   fitting two. `doubts` does allow 2 to 3. The count fell short in 9 of 24,000 sets that were built
   to tangle, and in none of 90,000 drawn from wolves' genotypes.

       s0  1/1 1/1 -   -   -   -   -   -
       s1  -   -   1/1 1/1 -   -   -   -
       s2  -   -   -   -   1/1 1/1 -   -
       s3  -   -   2/2 -   -   -   1/1 1/1
       s4  2/2 -   -   -   -   -   2/2 -
       s5  -   -   -   -   2/2 -   -   2/2
       s6  -   2/2 -   2/2 -   2/2 -   -

NOTES.md's open question, a `*` after a withdrawal, does no silent harm: the file is refused, with
the line and the sample's name.

## 2027-01-07, second review, of abbce26: no bug found

**Tried, on the built program, where the first review didn't look**
- `compare` on 2,000 random files. Its monthly counts, sample rows, pairs and 3,570 retirements
  agreed with a separately written old register, and with `list` on each day's rows so far. Every
  retirement named notices of its own day, and those alone were enough to retire the label.
- The range against the truth, in 300 invented winters. In 300 more with no misreadings, each request
  from `doubts` was answered with a `*` row, until it asked for nothing new (item 9).
- 5,000 small ambiguous sets, each named in two orders. The count never changed (item 10).
- About 30 large files, with panels of 8 to 96 markers, many blank or poor samples, lost alleles,
  hundreds of samples to a wolf, or everything on one day. No single winter took over 58 s (item 12).
- Rows of the wrong width, blank lines, cells with a newline, Latin-1, other forms of date, odd
  labels, a full or closed output, and running through a link or beside a stray wolf_register.py.

**For the owner to decide.** These follow the rules as written, but could hurt a user. `A` and `B`
are as above, and `S` stands for six markers of `1/1`.

8. **A misreading that happens twice makes a firm wolf.** Say one wolf is `1/2` at marker 8, and the
   lab loses the second allele in two of its four droppings. Two samples of `S 1/1 1/2` and two of
   `A` give "2 wolves. The count isn't in doubt", and nothing to run. More sampling gives more
   chances of it: 1,183 samples of 60 wolves, with an allele lost in 2% of readings, gave 203 wolves
   and a range of 78 to 204. With none lost they gave 60. Should `1/1` against `1/2` count for less
   than other differences?
9. **A poor sample that agrees with some wolf is never asked for, though it may be another.** Invented
   winter `--seed 19` has 28 wolves, and `doubts` says 27, with no doubt and nothing to run. The range
   was too low in 10 of seeds 0 to 299. With every request answered correctly, 22 of 300 winters
   still ended short. In 21 a missing wolf had a sample with too few markers, and in 3 one wolf held
   two animals. Unlike item 2, nothing need conflict. Should `doubts` list such samples?
10. **The low end of the range depends on the samples' names.** These rows give "2 to 3", though all
    could be c's wolf, with one misreading each in a and b. Swap the names a and c, and they give
    "1 to 3". Renaming moved the range in 96 of the 5,000 sets.

        2026-11-02,a,S 1/1 1/2
        2026-11-02,b,S 1/2 1/1
        2026-11-02,c,S 1/2 1/2

11. **A name that's reused or mistyped changes the count, with no warning.** `2026-11-02,S1,A` and
    `2026-12-02,S1,B` give 1 wolf, and no report but `notices` shows that A was ever there. That would
    happen if two trackers, or two winters, each numbered from S1. The other way round, a correction
    for S1 that's typed `s1` leaves the wrong result standing as a wolf. Should there be a warning
    when a revision differs at most markers, or two names differ only in capitals?
12. **A file that's kept for several winters takes minutes, even to trace one label.** Labels only
    last if the old rows stay, and the time grows with the days as well as the samples. For 413
    wolves, `doubts` took 7 s on one winter (2,300 samples), 29 s on two, 82 s on three and 214 s on
    four, with up to four runs at once. README.md only gives times for one winter. Is the register
    meant to go on from one to the next?

A blemish: two rows for one sample on one day, as when two markers come back separately, are both
named, as in "W2 merged into W1 when b was revised and b was revised".
