# Reviews

## 2027-01-07, of d9bd3aa: no bug found

**Tried, on the built program**
- 4,000 random winters with revisions, withdrawals and `*`. A checker written for this review
  found no fault in `list`, `doubts`, `trace` or the sums in `compare`. Shuffling the days, or
  giving just the standing results on one day, left the wolves the same.
- 114,000 sets of five to eight ambiguous samples. Each that left a sample tangled was compared with
  a search of every grouping (item 7).
- Odd files and names: empty, doubled, cut short, linked, piped from `notices`, with a BOM or CRLF,
  quotes, invisible characters, huge alleles and extreme dates. A name with an invisible direction
  mark (U+200E) is refused as not "one word", where other invisible characters are dropped.
- Size: `list` takes 11 to 14 s on 70 packs, and 50 s on 140. Inbred populations of about 2,800
  samples took up to 69 s, with four runs at once.

**For the owner to decide.** These follow the rules as written, but could hurt a user. `A` stands
for eight markers of `1/1`, and `B` for eight of `2/2`.

1. **A rerun that confirms a reading never settles a doubt.** Add `2027-01-25,lake,* * * * * * 135/135 *`
   and `2027-01-25,ridge,* * * * * * 131/135 *` to examples/small.csv. `doubts` still says 3 to 4,
   and asks for the same two markers again. Should a second reading count?
2. **"The count isn't in doubt" can be said when the samples show another wolf.** These rows give
   1 wolf, no doubt and nothing to run. But x and y differ at two markers, so there are at least two
   animals. Neither is a stray, since neither conflicts with a.

       2026-11-02,a,1/1 1/1 1/1 1/1 1/1 1/1 - -
       2026-11-03,x,1/1 1/1 1/1 - - - 2/2 2/2
       2026-11-04,y,1/1 1/1 1/1 - - - 3/3 3/3

3. **A mistyped year silently outranks every correction.** `2062-11-02,a,A`, `2026-11-09,a,B` and
   `2026-11-09,b,B` give 2 wolves and no doubt, where 2026 would give 1. Should a date in the
   future be refused?
4. **A label can come to mean another animal, with no warning.** After `2026-11-02,a,A`, W1 is a.
   Adding the backdated row `2026-11-01,b,B` makes W1 b, as README.md warns. Adding `2026-11-09,a,B`
   and `2026-11-09,b,A` instead, as for a swapped tube, leaves W1 with a. The animal that W1 stood
   for is now W2, and no label is retired to say so.
5. **Renaming a sample loses its label.** After `2026-11-02,a,A`, `2026-11-09,a,withdrawn` and
   `2026-11-09,b,A`, "W1 leads to no wolf", though the same animal is still counted.
6. **A file that's cut inside its last allele is accepted.** The first 11 lines of
   examples/small.csv give 3 wolves. Without their last two bytes, ford's `174/178` is read as
   `174/17`, and they give 4. Should a last line with no newline get a warning?
7. **A tangle can leave a wolf uncounted.** Give each row below six more markers that all share. The
   register counts 2 wolves and leaves s1 out, though s0 s5, s2 s4 and s3 s6 would be 3, with s1
   fitting two. `doubts` does allow 2 to 3. The count fell short in 9 of 24,000 sets that were built
   to tangle, and in none of 90,000 drawn from wolves' genotypes.

       s0  1/1 1/1 -   -   -   -   -   -
       s1  -   -   1/1 1/1 -   -   -   -
       s2  -   -   -   -   1/1 1/1 -   -
       s3  -   -   2/2 -   -   -   1/1 1/1
       s4  2/2 -   -   -   -   -   2/2 -
       s5  -   -   -   -   2/2 -   -   2/2
       s6  -   2/2 -   2/2 -   2/2 -   -

NOTES.md's open question, a `*` after a withdrawal, does no silent harm: the file is refused, with
the line and the sample's name.
