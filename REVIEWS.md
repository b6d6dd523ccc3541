# Reviews

## 2027-01-09, at 0dc06ee
One bug, on a rare input. No wrong place, qualifier or reserve was seen on a sheet with a proper
first row.

### Bug: a quoted first height gets past the check for a missing names' heading
The first row has no heading for the names, its cells are quoted, and an invisible character comes
before the first quote. Here that's a byte order mark that was added twice:

    printf '\357\273\277\357\273\277"2.20","2.25","2.29"\nAda,o,o\nBea,o,xxx\n' |
      tmp/main recount - --standard 2.29

- **The right answer:** the sheet is rejected with exit code 1, as it is with one byte order mark or
  none. README.md says that the names' heading can't be a height, "with or without invisible
  characters". Ada's second clearance is at 2.25, so she doesn't qualify.
- **What it did:** it moved every mark up one height, gave Ada a best of 2.29 and a Q, and exited with
  0 and no warning. A zero-width space or a plain space before the quote does the same.

### For the owner to decide
Each of these is as README.md or NOTES.md says, and exits with 0, but could hurt a user.
- **Reserves who share a place** (the open question in NOTES.md). With `Ada,o,o`, `Bea,o,xxx` and
  `Cy,o,xxx`, `--top 1 --reserves 1` marks both Bea and Cy R1, under "the next 1 in line". The officials
  can't see whom to call first. Unlike the heading's line for q, that one doesn't say "ties included".
- **A card entered twice with another apostrophe.** `Ada O'Neil` and `Ada O’Neil` count as two
  athletes, like any misspelling. With `--top 2` both qualified, and the true second was out. A word
  processor makes this change unasked, and it's hard to see.
- **Already settled as limits, and still so.** `IŞIK` and `Işık` take two qualifying places in the same
  way. Cutting the last two bytes off a sheet that ends `Bea,o,xxo` turned her win into a jump-off.

### What was tried
- 3,000 random sheets against a separate ranking in Python, with many ties, all kinds of tie rules
  and cutoffs, 611 jump-offs and 1,036 uses of `--reserves`. Places, old places, Best, the marks beside
  them, and each explanation's move and rivals all agreed.
- By hand: illegal cards and jump-offs, bars at both limits, fields with no clearance, odd and repeated
  options, the extreme seeds, and every command in README.md. `compare --count 500` reads the same
  with `--reserves`, apart from the marks and the heading.
- 3,590 pairs of names that differ in case, accents, spaces or invisible characters. Only `I` and `ı`
  got through.
- A sheet twice over, one inside another, names that look like marks or headings, UTF-16, a link, a
  pipe, a folder, a full output device, and the results piped back in.
- 10,000 athletes, 5,000 equals, 200,000 with no clearance, 999 heights and 20,000 jump-off rounds each
  took under 5 seconds. `compare --count 100000` took 31.
