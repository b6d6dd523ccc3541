# High Jump Places Recounted

This program works out a high jump's places from the athletes' attempt cards. The organizers used to
do that with an older Python module, which counted failures that shouldn't have mattered, and never
let two athletes share a place. The program shows each new place beside the old one, and explains
every difference from the cards.

## A first recount
This sheet is [examples/small.csv](examples/small.csv). It has a row for each athlete's card, and a
column for each height. An `o` is a clearance, an `x` is a failure, and an `r` is a retirement.

    Athlete,2.20,2.25,2.29
    Ada,o,o,xxx
    Bea,xo,o,r
    Cy,o,xxx

Build the program, which needs Python 3.11 or later and a C compiler, and then recount the sheet:

    stet build
    tmp/main recount examples/small.csv

The second command prints the results, and then an explanation of each place that changed:

    Ties: fewest jumps at the best height, then fewest failures up to the best height.

    Place  Athlete  Best  2.20  2.25  2.29  Old place  Old number
        1  Ada      2.25  o     o     xxx   2          22589996
        2  Bea      2.25  xo    o     r     1          22589998
        3  Cy       2.20  o     xxx         3          22089996

    Ada, 2.25: from 2 to 1
      Was behind, now ahead of: Bea
        Old: 3 against 1 in failures on the whole card.
             Of those, 3 (xxx at 2.29) against 0 were above 2.25, and shouldn't have mattered.
        New: 0 against 1 in failures up to the best height.

    Bea, 2.25: from 1 to 2
      Was ahead of, now behind: Ada
        Old: 1 against 3 in failures on the whole card.
             Of those, 0 against 3 (xxx at 2.29) were above 2.25, and shouldn't have mattered.
        New: 1 against 0 in failures up to the best height.

Ada and Bea both cleared 2.25 at the first try, but Bea had failed once on the way, so Ada wins. The
old module also counted Ada's three failures at 2.29, and so it put Bea first. In each pair of numbers
in an explanation, the athlete's comes before the rival's.

- **Old place** is the place that the old module, legacy/highjump.py, gives the athlete.
- **Old number** is the one number that the old module packs a result into. The larger number gets the
  better old place, and equal numbers stay in the order of the sheet. Ada's 22589996 is made of 225
  for her best height in centimetres, 8 for 9 less her one jump at that height, and 9996 for 9999 less
  all three failures on her card.

Everyone who jumps until they're out has exactly three failures above their best. So the old number
only goes wrong beside an athlete who retired or stopped early.

The build also writes the folder tmp/main.foreign, which has to stay beside tmp/main.

## The sheet
A sheet is CSV in UTF-8, with rising heights in metres across the top, and a row for each athlete.
The first column holds the names. Its heading can't be a height, or end in a digit, a point and one or
two digits, leaving aside invisible characters and spaces at its end. So `Athlete 2.20` is rejected,
and `Group 2` is allowed.

The marks are `o` cleared, `x` failed, `-` passed and `r` retired. A blank cell is a skipped height.
Here Emil fails once at 2.32, passes, and has his last two failures at 2.35:

    Athlete,2.20,2.25,2.29,2.32,2.35
    Dario Conti,xo,xo,o,o,r
    Emil Novak,o,xo,o,x-,xx

A card is rejected if it continues after three consecutive failures or a retirement, or goes back to a
height that was already cleared or passed.

A card's row is rejected if it has no comma outside quotes, so an athlete with no marks is written
`Dee,`. Spaces, tabs and invisible characters before a row's opening quote are ignored, such as the
byte order mark that's left when two files are joined.

A sheet is rejected if a name is on it twice. Names are printed as they were typed, but compared
without regard to case, to how an accent was typed, or to invisible characters (those that Unicode
calls default ignorable). Any run of spaces of any kind then counts as one space, and those at either
end don't count. A name with nothing left is rejected. Li Na and Lina are two athletes.

The apostrophes U+0027, U+2018, U+2019 and U+02BC count as the same character. So `Ada O'Neil` and
`Ada O’Neil` are one athlete, but `Ada ONeil` is another.

Case follows Unicode's default rules, which don't pair the Turkish İ with i, or ı with I. So `IŞIK`
and `Işık` count as two athletes, as do `İPEK` and `ipek`.

These mistakes can't be caught:
- A file that's cut short can't be told from an athlete who stopped, so a last `xxo` that's cut to
  `xx` loses its clearance.
- A misspelled name counts as another athlete.
- Any other missing or extra comma, as in `Bea o,o,xxx` or `Smith, O,o,o`, can put marks at the
  wrong heights.
- A jump-off's first bar that's mistyped as another legal height is taken as typed, and can become
  an athlete's Best.

## Ties and cutoffs
The higher clearance always gets the better place. At the same height, the first tie rule that tells
two athletes apart decides. If none does, they share a place, such as `=5`, unless they're marked for a
jump-off. You can try the options on [examples/final.csv](examples/final.csv), which gives
[examples/final.txt](examples/final.txt) without them.

    tmp/main recount examples/final.csv --ties at-best,failures,jumps
    tmp/main recount examples/final.csv --standard 2.35 --top 3
    tmp/main recount examples/final.csv --top 2 --reserves 3

| Option | What it does |
|-|-|
| `--ties RULE,...` | It names the tie rules in order, or is `none`. The default is `at-best,failures`. Fewer is better in each: `at-best` counts jumps at the best height, and `failures` and `jumps` count up to and including it. |
| `--share-first` | Athletes who tie for first share it. Otherwise they're marked for a jump-off. |
| `--standard METRES` | Everyone who clears this height or more qualifies (Q). |
| `--top N` | Everyone else placed N or better qualifies too (q), so a tie for the last place all goes through. |
| `--reserves N` | The next N who have a place but didn't qualify are the reserves: R1, R2 and so on. It needs `--standard` or `--top`. |

Either of `--standard` and `--top` makes it a qualification round, which has no jump-off. An athlete
with no clearance (NM) has no place, and is never a qualifier or a reserve.

Reserves who share a place share a number, so two who are R1 leave no R2, and the officials have to
choose between them. A tie for the last number is all marked, so there can be more than N, and the
heading says "ties included". The last command above marks four: R1, R2, R3 and R3. A reserve hasn't
qualified, so the explanations and the totals read as they do without the option.

## A jump-off
Any rounds come after the last height, in the order jumped, each in a column headed like `JO 1.91`.
A cell is blank or one mark: `o`, `x`, or `r` for declining to jump. Final rounds with no marks are
ignored. This is [examples/jump-off.csv](examples/jump-off.csv), and part of what it gives:

    Athlete,1.84,1.88,1.91,JO 1.91,JO 1.89,JO 1.91
    Ada,o,xo,xxx,x,o,x
    Bea,o,xo,xxx,x,o,o
    Cy,o,xo,xxx,x,x
    Dee,xo,xo,xxx

    Place  Athlete  Best  1.84  1.88  1.91  JO 1.91  JO 1.89  JO 1.91  Old place  Old number
        1  Bea      1.91  o     xo    xxx   x        o        o        2          18879995    after jump-off
        2  Ada      1.89  o     xo    xxx   x        o        x        1          18879995    after jump-off
        3  Cy       1.88  o     xo    xxx   x        x                 3          18879995    after jump-off
        4  Dee      1.88  xo    xo    xxx                              4          18879994

    Bea, 1.91: from 2 to 1
      Was behind, now ahead of: Ada
        Old: 4 against 4 in failures on the whole card, so the order of the sheet decided.
        New: o against x in round 3 of the jump-off, at 1.91.

- **Who takes part:** just those who'd be marked for a jump-off, even after three failures or a
  retirement. So with `--share-first` or a cutoff, nobody does.
- **A round:** everyone still in has a mark. Those with `r` go out first. If that leaves one athlete,
  they win, and their cell may be `o`, `x` or blank. Otherwise, if anyone clears, those who failed go
  out. The last one in wins.
- **The bar** starts at any height above the tied best. It rises 2 cm after a round with a clearance,
  and falls 2 cm after a round with none.
- **Places:** whoever goes out later places better, and those who go out together share a place. If
  the marks end with several still in, they stay `=1` and marked `jump-off`. Everyone else who took
  part is marked `after jump-off`.

A jump-off that breaks these rules rejects the sheet. Best includes every height cleared in it, even
by an athlete who was left alone, but the tie rules and the old module never see its jumps.

## Comparing on made-up competitions
`generate` makes up a valid competition, such as [examples/seed1.csv](examples/seed1.csv), and
`recount -` reads a sheet from standard input. `compare` makes up many competitions and recounts them.
It shows each one in which a place changed, and adds up the changes by cause.

    tmp/main generate --seed 2 | tmp/main recount -
    tmp/main compare --count 5
    tmp/main compare --count 1000 --top 8 --totals-only

## Exit codes and limits
The exit code is 1 for a rejected sheet, 2 for a wrong option or a file that can't be read, and 101
if the output can't be written. An option that's given more than once is wrong, even with the same
value, so all the tie rules go in one `--ties`.

Time, memory and output grow with the square of the field. 10,000 generated athletes take about four
seconds and 330 MB. The worst case is one large tie: 5,000 equals take five seconds and 1.2 GB, and
2,000 who go out of a jump-off one at a time take about as much.

## What is proved
A proof covers every input, where a test only tries some. The proofs here start after Python has read
the sheet, and stop before anything is put into words. They don't rule out a crash. They take these
things as given: which names count as the same or as empty, which characters the library calls
controls, which marks are jumps, which count each tie rule names, and which total each cause goes under.

Below, a "card" leaves out any jump-off, and "late failures" are those above the card's best height.

### The sheet
- A card is rejected exactly when it continues after three consecutive failures or a retirement, or
  goes back to a height that's over.
- A sheet that Python can read is rejected exactly when it has such a card, a repeated or empty
  name, a control character in a name, or a jump-off with a wrong bar or a wrong or missing mark.
  Then `recount` prints no results, and exits with 1.
- Otherwise every athlete is in the recount once, with their own card. Those who cleared a height
  keep their own old number and old place.
- Every card that the generator makes is legal, before it's written as CSV.

### The places
- Nothing above the best height on a card affects anyone's place or qualification.
- The card with the higher clearance gets the better place. At the same height, the first tie rule
  that tells two athletes apart decides.
- A place is one more than the number of athletes ahead.
- Two athletes have the same place exactly when they're equal under every rule, and no jump-off has
  parted them.

### A jump-off
- Equals take part exactly when they tie for first in a final, and first place isn't shared. They stay
  marked for the jump-off while they're in and someone else is too.
- It changes nobody else's place, and everyone who takes part stays ahead of everyone else.
- Of two who take part, whoever goes out later places better, and never has the lower Best.
- In the round where the first of those two went out, the better placed has the better mark. If they
  share a place, they have the same mark.

### The cutoffs
- Q goes to just those who cleared the standard, and q to just the others placed in the top N.
  Nobody is left out while an athlete who did no better goes through.
- A reserve has a place, is never a qualifier, and is behind every qualifier.
- The reserves are the next N in line, ties included, and are numbered as places are. So equals get
  the same number, and nobody is passed over for an athlete who placed worse. There are fewer than N
  only if nobody with a place is left.
- Asking for reserves changes nobody's place, and nobody's Q or q.

### The changed places
- Every changed place is found once, and no other is.
- The rivals found for a changed place are just those whose order with the athlete changed, each once.
  The athlete is rightly found to be ahead of, level with or behind each, before and after.
- There's always a rival, the rivals' cards all have the athlete's best height, and the rivals account
  for the whole move.
- An athlete's late failures, and all their failures, are counted rightly from their own card. The
  heights picked for quoting are just those with a late failure.

### The causes and the totals
- Each change of order between two athletes is given at least one cause.
- The old module is blamed exactly when its order differs from that of the default tie rules. The cause
  is then late failures if they changed how the two old numbers compare, and otherwise the sheet's order.
- The supplied tie rules are blamed exactly when their order differs from that of the default ones.
- The jump-off is the cause exactly when it parted two whom the tie rules left level.
- Adding a competition raises each total by just what that competition holds. The totals count every
  cause but the jump-off, and a move across the cutoff counts in either direction.

## What is checked on every run
These two aren't proved, so the program checks them, and stops if either is false.
- The old module's places are the ones that the cards give by the old rules. The proofs about changed
  places rely on this.
- `compare` can read back each sheet that it generates.

## What is only tested
- **Reading the sheet.** Python reads the first row, the marks, and a jump-off's headings and cells, and
  it works out the old numbers. It also ignores what comes before a quote, and rejects a row with no
  comma or a names' heading that ends like a height. None of that is proved.
- **Comparing names.** Which names count as the same, or as empty, is only tested.
- **Reading the options.** That includes refusing one that's repeated.
- **Best after a jump-off.** It's only tested that Best includes the heights cleared there.
- **Made-up competitions.** It's only tested that `compare` adds up the right ones, and that their cards
  are finished.
- **All that's printed.** That includes the line that a rejection gives, the reserves' marks, and that
  reserves leave the explanations and the totals alone. In an explanation, it includes which number goes
  where, which reasons follow "Old:" and "New:", and so whether the jump-off is quoted.

The tests compare the whole output of `recount` and `compare` with a plain model, src/plain.tests,
which works from the sheet's letters alone. They do so for random jump-offs too, legal or not, and for
every way to mark two rounds for three athletes. Causes are also compared with the old module's own
numbers for the same cards with the late failures erased. Names are tested on random sheets of known
athletes, retyped with other case, accents, apostrophes, spaces and invisible characters. Other random
sheets have stray characters before their quotes, or commas left out.

## Finding your way in the code
A recount goes through these files in src/, in this order.
1. main.stet reads the options and the file.
2. sheet.stet checks the cards. It has sheet_reader.py read them first, in a sandbox. That calls the old
   module, through old_module.py, for the cards' marks and the old numbers and places.
3. recount.stet and its parts in recount/ give the new places. They use the rules in countback.stet,
   ranking.stet, jump_off.stet and cutoff.stet.
4. changes.stet finds the changed places and their causes, once old_order.stet has checked the old ones.
5. report.stet and explain.stet put it all into words.

A module's tests are beside it, and sheet/ has more for the sheet. Those in commands/ run the whole
program, and so do the shell scripts in test/. `stet prove` checks the proofs, and
`stet test --scripts` runs all the tests.
