# Notes

## Open questions
None.

## Rules that must always hold
1. I get exactly the violations that comparing every pair would find, each once, even if values tie.
2. The count is the number of violations that I'd get by listing them.
3. A record is never paired with itself.
4. If I remove the suspects, no violation is left.
5. No record is blamed for nothing. Each suspect conflicts with a record that stays, and that is
   trusted or weighs no more than it. Conflicts with far worse records add nothing to a record's
   weight, and nor do conflicts with a record that a trusted one rules out. Doubt outranks weight:
   a doubted record that conflicts with an undoubted one that stays is blamed whatever that one weighs.
6. Counts, suspects, reasons and refusals don't take a step for each pair, even if nearly every pair
   is a violation, or half of the records are suspects.
7. Every call ends, and none panics on a valid list of less than billions of records. I can release a
   program that says `must terminate`, whichever calls it makes. So a plain `stet check` has to see that
   each loop and recursion ends, without the longer claims or any `proved require`.
8. Importing the package doesn't make me prove it. So no `pub` function has a `proved require`, and
   the `must` lines stay in proved.stet.
9. My own claims can rely on the package's. So the engine doesn't use `parallel.map`, whose claim isn't
   proved in my program, and slow/importer_claims.sh is run after a proof changes.
10. A trusted record is never a suspect. I'm refused exactly when two trusted records conflict.
11. With nothing trusted or doubted, I get the suspects that `suspects` gives, in its order.
12. Every reason is a real violation of the rule that it names, between its suspect and a record that
    stays.
13. Doubted records never change which of my other records are suspects, or whether I'm refused.
14. With nothing doubted, I get the answer that trust alone gives.
15. A doubted record is never blamed on account of an undoubted suspect. It conflicts with an undoubted
    record that stays, or else it loses among the doubted ones that don't.

## Other rules
- A "small" set of suspects is one where none could be put back, and that's within a logarithmic
  factor of the smallest. Trust and doubt come first, even if that makes more suspects.
- A record that's both trusted and doubted is just trusted.
- Of two conflicting records that weigh the same, the earlier in the list is kept if it can be.
- Two records with equal fields are still two records, and can be paired.
- A rule with no conditions forbids every pair.
- A pair that violates several rules counts once for each of them.
- Violations come in the same order on every run.
- A condition's field needn't be pure. It's called once for each record, in order, on the caller's
  thread. If a condition has two fields, both are called for one record before the next.
