# Reviews

## 2027-01-09, at 0dc06ee
One bug, on a rare input. No wrong place, qualifier or reserve was seen on a sheet with a proper
first row.

### Bug: a quoted first height gets past the check for a missing names' heading
The first row has no heading for the names, its cells are quoted, and an invisible character comes
before the first quote. Here that's a byte order mark that was added twice:

    printf '\357\273\277\357\273\277"2.20","2.25","2.29"\nAda,o,o\nBea,o,xxx\n' |
      tmp/main recount - --standard 2.29

- **The right answer:** the sheet is rejected with exit code 1, as it is with one byte order mark or
  none. README.md says that the names' heading can't be a height, "with or without invisible
  characters". Ada's second clearance is at 2.25, so she doesn't qualify.
- **What it did:** it moved every mark up one height, gave Ada a best of 2.29 and a Q, and exited with
  0 and no warning. A zero-width space or a plain space before the quote does the same.

### For the owner to decide
Each of these is as README.md or NOTES.md says, and exits with 0, but could hurt a user.
- **Reserves who share a place** (the open question in NOTES.md). With `Ada,o,o`, `Bea,o,xxx` and
  `Cy,o,xxx`, `--top 1 --reserves 1` marks both Bea and Cy R1, under "the next 1 in line". The officials
  can't see whom to call first. Unlike the heading's line for q, that one doesn't say "ties included".
- **A card entered twice with another apostrophe.** `Ada O'Neil` and `Ada O’Neil` count as two
  athletes, like any misspelling. With `--top 2` both qualified, and the true second was out. A word
  processor makes this change unasked, and it's hard to see.
- **Already settled as limits, and still so.** `IŞIK` and `Işık` take two qualifying places in the same
  way. Cutting the last two bytes off a sheet that ends `Bea,o,xxo` turned her win into a jump-off.

### What was tried
- 3,000 random sheets against a separate ranking in Python, with many ties, all kinds of tie rules
  and cutoffs, 611 jump-offs and 1,036 uses of `--reserves`. Places, old places, Best, the marks beside
  them, and each explanation's move and rivals all agreed.
- By hand: illegal cards and jump-offs, bars at both limits, fields with no clearance, odd and repeated
  options, the extreme seeds, and every command in README.md. `compare --count 500` reads the same
  with `--reserves`, apart from the marks and the heading.
- 3,590 pairs of names that differ in case, accents, spaces or invisible characters. Only `I` and `ı`
  got through.
- A sheet twice over, one inside another, names that look like marks or headings, UTF-16, a link, a
  pipe, a folder, a full output device, and the results piped back in.
- 10,000 athletes, 5,000 equals, 200,000 with no clearance, 999 heights and 20,000 jump-off rounds each
  took under 5 seconds. `compare --count 100000` took 31.

## 2027-01-09, second review, at ea7c395
One bug, on a rare input and much like the one above, which is still there. The explanations, the
totals and the generator had nothing wrong.

### Bug: a quoted name gets past the check for a repeated card
An athlete has two cards, and on one an invisible character comes before the name's opening quote. That
happens when a late card is saved with a byte order mark and quoted names, and is joined on with `cat`:

    printf 'Athlete,2.20,2.25\n"Ada",o,o\nBea,o,xo\n\357\273\277"Ada",o,o\n' |
      tmp/main recount - --top 2

- **The right answer:** the sheet is rejected with exit code 1, as it is without the byte order mark, or
  without the quotes. The two rows differ only in an invisible character, which README.md and rule 8 in
  NOTES.md say can't make two athletes.
- **What it did:** it ranked `Ada` and `"Ada"` as =1, gave each a q, left Bea out in third, and exited
  with 0 and no warning. A zero-width space or a plain space before the quote does the same. An empty
  name, `""`, gets through in that way too.

### For the owner to decide
Each of these exits with 0 and no warning, but could hurt a user.
- **A comma that's missing or extra beside a name.** README.md says that two mistakes can't be caught,
  and this is a third. The table does show what was read. Under `Athlete,2.20,2.25,2.29`:
  - `Smith, O,o,o` takes the initial for a clearance, so Smith gets 2.29 for 2.25, and a Q at
    `--standard 2.29`.
  - `Bea o,o,xxx` is an athlete called "Bea o", with 2.20 for 2.25.
  - `Ada;o;o;o` is an athlete with no clearance, so the winner loses her place and her q. Any line of
    text with no comma, such as `Group B`, is listed as NM too.
- **The same in the first row.** `Athlete 2.20,2.25,2.29` is allowed, since the names' heading may be
  anything but a height. Every mark moves up one height, unless some card reaches the last one.
- **A mistyped first bar in a jump-off.** Any height above the tied best is allowed, as documented. So
  with one round, `JO 2.52` for `JO 2.25` gave a winner who was tied at 2.20 a Best of 2.52.

### What was tried
- Every line of the explanations, against a separate model in Python, on 4,000 random sheets with
  retirements, early stops, passes, all kinds of tie rules, cutoffs and jump-offs. That's 12,508 reasons,
  of which 3,265 quote a jump-off and 1,997 quote late failures.
- 1,008 generated competitions of 1 to 450 athletes, some with negative seeds. All were legal and
  finished. `compare` printed what `generate` and `recount` do, and each total matched a separate count.
- 10,000 copies of the examples with a few bytes changed. None crashed, and each rejection was one line
  with a line number in range, and no results.
- Every Unicode character inside a name. Each was printed as typed, or the sheet was rejected.
- The program moved, linked, renamed, run from the PATH, with no environment, with Python's variables
  set, beside a false highjump.py, with closed streams, and 40 at once. It gave the same results, or
  said what was missing. Interrupting or killing it left no Python running.
- Odd file names, a slow pipe, and other spellings of options and of `--standard`'s number.
- 10,000 athletes with `--ties none` (6 seconds, 885 MB) or 9,000 reserves (5 seconds), a million blank
  rows (4 seconds), and 50 MB of random bytes. The memory of `compare` doesn't grow with `--count`.
