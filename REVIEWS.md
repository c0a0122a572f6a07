# Reviews

## 2027-01-08, at 4e18628
**No bug was found.** All of this was run from a program that imports the package.

- Counts, conflict counts and listed pairs matched a check of every pair, on 0 to 3,500 records, with
  every comparison and 17 types of field. Those included the ends of Int and u64, i128, text with NULs
  and accents, lists, ordered records and times. So did floats, with NaNs, -0.0 and infinities.
- Whole verdicts matched a new model written from README.md, on 60 random lists of 40 to 140,000 records,
  with three rules, many ties, trust, doubt and second chances.
- About 30 shapes and sizes of rule were timed, on up to two million records: overlapping ranges and
  boxes, all ties, `same` given last, keys with their low bits zero, and 200 rules at once.
- slow/importer_claims.sh passes. In a scratch copy, `stet prove` caught a bad index, an endless loop
  and a wrong order of floats.

### For the owner to decide
These all do as README.md or NOTES.md says, but could hurt a user.

1. **One typo of your own can get a whole sound feed blamed, and the feed's typo kept.** Take orders
   (quantity, cents), where a larger one mustn't cost less. Your own are (1, 100), (2, 200), (3, 300)
   and (4, 400). The doubted ones are (q, 100q) for q from 10 to 1009, and the typo (5, 9500000). That
   typo is the one suspect. Now change your own (2, 200) to (2, 9000000). There are 1,001 suspects: that
   record, and all 1,000 sound feed rows. The feed's typo stays, and is their witness. The ticket's step 2
   asks for this, and a second chance doesn't help. It's the open question in NOTES.md: if your own
   suspects ruled out nothing, just the two typos would be blamed.
2. **A second chance departs from the ticket's step 2.** With addresses (1, Leeds), (1, Leds) and
   (1, Leeds), doubting [2], the ticket blames record 2, and the package keeps it. That's part of the same
   open question.
3. **Rules over two lists of one size are joined without warning.** Orders (3, 130), (1, 500) and (2, 900)
   have the one suspect 0. Add the same rule over a sorted copy, and the suspects are [2, 0], though
   record 2 is sound.
4. **Three or more inequalities with no `same` are slow,** though within README.md's bound. These times
   are on four cores.
   - With five `different`s on 400,000 random records, `count` took 9 s and `suspects` 18 s. Reasons took
     79 s, with 90% doubted. Each doubling of the list about triples them.
   - "It's far quicker if few records are wrong" didn't hold for three inequalities. On a million records
     with 1% of each field wrong, `count` took 0.5 s and `suspects` 12 s. On random records they took
     0.9 s and 7 s. With four inequalities and 1% wrong, `suspects` took 30 s.
