# Notes

## Open questions
- **When are two wolves "distinct"?** Here, when a sample of one conflicts with a sample of the
  other. A sample that fits two groups with no conflict between them shows that they're one wolf,
  and joins them.
- **Where does a label lead when nothing replaced it,** as when its only sample is withdrawn? Here,
  to no wolf, and the command says so. If one of its samples comes back, it leads to that sample's
  wolf from then on.

## Rules that must always hold
1. No sample is counted for two wolves.
2. Two samples that conflict are never in the same wolf.
3. A sample that fits two distinct wolves stays unresolved.
4. A retired label always leads to the wolf or wolves that replaced it, and is never used again.
5. The wolves depend only on the results that stand today, and not on the order in which they came,
   or on any that were corrected or withdrawn.
6. The report accounts for the whole difference between the two head counts, whatever the animals
   are called.
