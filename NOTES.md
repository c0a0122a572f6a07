# Notes

## Open questions
- **Is a pair that breaks a rule both ways round one violation or two?** The spec doesn't say. Here
  it's two, since a violation is an ordered pair. So "same postcode, different city" reports both
  (a, b) and (b, a).
- **How small is a small set of suspects?** Finding the very smallest is NP-hard. Here it means that
  no suspect could be put back, and that the set is within a logarithmic factor of the smallest.
- **Is it right to favor a small set over the raw conflict counts?** The spec asks for both, and they
  can disagree. Here a typo is blamed even if its sound neighbors are in more violations, because of
  far worse records. That takes about a quarter of the audit's time. Going by the raw counts can blame
  most of a table in which 1% is wrong.
- **Should rules over different lists of one size be refused?** Here they're joined by position, which
  suits two columns of one table, but a reordered copy gets sound records blamed, with no warning. Stet
  can't ask whether two slices are the same one. Comparing them would need `T: Equal`, which stops some
  callers compiling, and would read every field again. A `proved require` would have every importer
  prove the whole package.

## Rules that must always hold
1. I get exactly the violations that comparing every pair would find, each once, even if values tie.
2. The count is the number of violations that I'd get by listing them.
3. A record is never paired with itself.
4. If I remove the suspects, no violation is left.
5. No record is blamed for nothing. Each suspect conflicts with a record that stays, and weighs at
   least as much as that record. Conflicts with far worse records add nothing to a record's weight.
6. Counting violations and picking suspects don't take a step for each pair, even if nearly every
   pair is a violation.
7. Every call ends, and none panics on a valid list of less than billions of records.
8. Importing the package doesn't make me prove it. So no `pub` function has a `proved require`, and
   the `must` lines stay in proved.stet.
9. My own claims can rely on the package's. So the engine doesn't use `parallel.map`, whose claim isn't
   proved in my program, and slow/importer_claims.sh is run after a proof changes.

## Other rules
- Of two conflicting records that weigh the same, the earlier in the list is kept if it can be.
- Two records with equal fields are still two records, and can be paired.
- A rule with no conditions forbids every pair.
- A pair that violates several rules counts once for each of them.
- Violations come in the same order on every run.
- A condition's field is called once for each record, in order, on the caller's thread. If it has two
  fields, both are called for one record before the next.
