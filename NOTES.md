# Notes

## Open questions
None.

## Rules that must always hold
1. I get exactly the violations that comparing every pair would find, each once, even if values tie,
   and the count is their number. A record is never paired with itself.
2. If I remove the suspects, no violation is left.
3. No record is blamed for nothing. Each suspect conflicts with a record that stays, and that is
   trusted or weighs no more than it, unless doubt decides between them (rule 7). Conflicts with far
   worse records add nothing to a record's weight, and nor do conflicts with a record that a trusted
   one rules out.
4. Every reason is a real violation of the rule that it names, between its suspect and a record that
   stays. With nothing trusted or doubted, those are the suspects that `suspects` gives, in its order.
5. A trusted record is never a suspect. I'm refused exactly when two trusted records conflict.
6. Doubted records never change which undoubted ones are suspects, or whether I'm refused.
7. A doubted record that conflicts with an undoubted one that stays is blamed, whatever they weigh. Any
   other is only blamed if it loses among the doubted ones that are left, and so never on account of an
   undoubted suspect.
8. Counts, suspects, reasons and refusals don't take a step for each pair, even if nearly every pair
   is a violation, or half of the records are suspects.
9. Every call ends, and none panics on a valid list of less than billions of records. I can release a
   program that says `must terminate`, whichever calls it makes. So a plain `stet check` has to see that
   each loop and recursion ends, without the longer claims or any `proved require`.
10. Importing the package doesn't make me prove it. So no `pub` function has a `proved require`, and
    the `must` lines stay in proved.stet.
11. My own claims can rely on the package's. So the engine doesn't use `parallel.map`, whose claim isn't
    proved in my program, and slow/importer_claims.sh is run after a proof changes.

## Other rules
- Two records with equal fields are still two records, and can be paired.
- A rule with no conditions forbids every pair.
- A pair that violates several rules counts once for each of them.
- A condition's field needn't be pure. If a condition has two fields, both are called for one record
  before the next.
