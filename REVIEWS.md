# Reviews

## 2027-01-08, at 4e18628
**No bug was found.** All of this was run from a program that imports the package.

- Counts, conflict counts and listed pairs matched a check of every pair, on 0 to 3,500 records, with
  every comparison and 17 types of field. Those included the ends of Int and u64, i128, text with NULs
  and accents, lists, ordered records and times. So did floats, with NaNs, -0.0 and infinities.
- Whole verdicts matched a new model written from README.md, on 60 random lists of 40 to 140,000 records,
  with three rules, many ties, trust, doubt and second chances.
- About 30 shapes and sizes of rule were timed, on up to two million records: overlapping ranges and
  boxes, all ties, `same` given last, keys with their low bits zero, and 200 rules at once.
- slow/importer_claims.sh passes. In a scratch copy, `stet prove` caught a bad index, an endless loop
  and a wrong order of floats.

### For the owner to decide
These all do as README.md or NOTES.md says, but could hurt a user.

1. **One typo of your own can get a whole sound feed blamed, and the feed's typo kept.** Take orders
   (quantity, cents), where a larger one mustn't cost less. Your own are (1, 100), (2, 200), (3, 300)
   and (4, 400). The doubted ones are (q, 100q) for q from 10 to 1009, and the typo (5, 9500000). That
   typo is the one suspect. Now change your own (2, 200) to (2, 9000000). There are 1,001 suspects: that
   record, and all 1,000 sound feed rows. The feed's typo stays, and is their witness. The ticket's step 2
   asks for this, and a second chance doesn't help. It's the open question in NOTES.md: if your own
   suspects ruled out nothing, just the two typos would be blamed.
2. **A second chance departs from the ticket's step 2.** With addresses (1, Leeds), (1, Leds) and
   (1, Leeds), doubting [2], the ticket blames record 2, and the package keeps it. That's part of the same
   open question.
3. **Rules over two lists of one size are joined without warning.** Orders (3, 130), (1, 500) and (2, 900)
   have the one suspect 0. Add the same rule over a sorted copy, and the suspects are [2, 0], though
   record 2 is sound.
4. **Three or more inequalities with no `same` are slow,** though within README.md's bound. These times
   are on four cores.
   - With five `different`s on 400,000 random records, `count` took 9 s and `suspects` 18 s. Reasons took
     79 s, with 90% doubted. Each doubling of the list about triples them.
   - "It's far quicker if few records are wrong" didn't hold for three inequalities. On a million records
     with 1% of each field wrong, `count` took 0.5 s and `suspects` 12 s. On random records they took
     0.9 s and 7 s. With four inequalities and 1% wrong, `suspects` took 30 s.

## 2027-01-08, at e1f104a
**No bug was found.** This looked where the review above didn't, from programs that import the package.

- **Where it runs.** Counts, the order of pairs, suspects and reasons were the same on one core and on
  four, and as JavaScript and Wasm on up to 70,000 records. They were also the same from several tasks or
  a parallel loop that shared the rules, and after calls that a memory or CPU limit had stopped.
- **Reuse.** Two rules built on one base over a slice, an iterator copied midway, and 200,000 small calls
  all gave consistent answers.
- **Who gets blamed.** Eleven tables of 200,000 records had mistakes planted, such as shifted, scaled and
  reversed blocks, 30% wrong, and postcodes with only two rows. None had more suspects than mistakes.
- **Time and memory.** On a million records, no call took over 8 s and no run over 230 MB. That covered
  every order of three conditions, constants, time windows, and records that each conflict with the next.
  Twelve inequalities or 300 `same`s on 20,000 records were quick, as were 300,000 texts of 1 KB.
  bench/audit.stet matched README.md's times.
- **Shipping.** An importer's `stet release` and `stet prove deps` pass. So do `must only panic explicitly`,
  and `claim never panics` on adding a `same`.

### For the owner to decide
1. **README.md's tip for leaving out `none`s can blame the only record that has a value.** It suits `same`,
   but only tests the first record, so it's half of what `different` needs. Take users (id, email) of
   (1, none), (1, none) and (1, "a@b"), and forbid the same id with a different email. With the tip, the
   violations are (2, 0) and (2, 1), and the suspect is 2. Leaving `none`s out should give no violation,
   which takes `.equal(_ => true, user => user.email is not none)` as well.
2. **The tip to add `.less(id)`, "to get each once", loses violations if ids repeat.** Take addresses
   (id, postcode, city) of (7, 1, Leeds) and (7, 1, York), and forbid the same postcode with a different
   city. There are two violations and one suspect, and with the tip there are none. That's right for the
   rule as it's stated, but README.md doesn't say that the ids have to be unique.
3. **A program that says `must terminate` can't be released if it counts violations.** With just
   `Rule.over(numbers).same(n => n).count()` on [1, 1, 2], `stet release` rejects two of the package's loops,
   saying "Its author needs to fix it". For README.md's first example, `stet prove` names ten places, and
   the user's own loop over the violations. The calls do end. But README.md says that this is proved, and
   that your own claims can rely on the package's, so a user could expect it to pass.
