# High Jump Places Recounted

Recounts a high jump's places from its attempt cards, and explains each place that differs from the
one given by the organizers' older Python module, legacy/highjump.py. That module packs a result
into one number that includes every failure, even those above the athlete's best height, and it never
shares a place. It still reads the cards and supplies the old places, in a sandbox. The new ranking
is in Stet.

## Running it
Build it with `stet build`, which needs Python 3.11 or later and a C compiler. That writes tmp/main,
and the folder tmp/main.foreign that has to stay beside it.

    tmp/main recount examples/final.csv
    tmp/main recount examples/final.csv --ties at-best,failures,jumps
    tmp/main recount examples/final.csv --standard 2.35 --top 3
    tmp/main recount examples/final.csv --top 2 --reserves 3
    tmp/main recount examples/jump-off.csv
    tmp/main generate --seed 2 | tmp/main recount -
    tmp/main compare --count 5
    tmp/main compare --count 1000 --top 8 --totals-only

`generate` makes up a valid competition, such as [examples/seed1.csv](examples/seed1.csv).
`compare` recounts many, shows each one in which a place changed, and adds up the changes by cause.
The first command above prints [examples/final.txt](examples/final.txt): the results, and then
explanations like this one, in which the athlete's number comes before the rival's.

    Chen Wei, 2.32: from 4 to 3
      Was behind, now ahead of: Dario Conti
        Old: 4 against 2 in failures on the whole card.
             Of those, 3 (xxx at 2.35) against 0 were above 2.32, and shouldn't have mattered.
        New: 1 against 2 in failures up to the best height.

Everyone who jumps until they're out has exactly three failures above their best. So the old number
only goes wrong beside an athlete who retired or stopped early.

The exit code is 1 for a rejected sheet, 2 for a wrong option or a file that can't be read, and 101
if the output can't be written. An option that's given more than once is wrong, even with the same
value, so all the tie rules go in one `--ties`.

## The sheet
A sheet is CSV in UTF-8, with rising heights in metres across the top, and a row for each athlete.
The first column holds the names. Its heading can't be a height, or end in a digit, a point and one or
two digits, leaving aside invisible characters and spaces at its end. So `Athlete 2.20` is rejected,
and `Group 2` is allowed.
The marks are `o` cleared, `x` failed, `-` passed and `r` retired. A blank cell is a skipped height.

    Athlete,2.20,2.25,2.29,2.32,2.35
    Dario Conti,xo,xo,o,o,r
    Emil Novak,o,xo,o,x-,xx

A card's row is rejected if it has no comma outside quotes, so an athlete with no marks is written
`Dee,`. Spaces, tabs and invisible characters before a row's opening quote are ignored, such as the
byte order mark that's left when two files are joined.

A sheet is rejected if a name is on it twice. Names are printed as they were typed, but compared
without regard to case, to how an accent was typed, or to invisible characters (those that Unicode
calls default ignorable). Any run of spaces of any kind then counts as one space, and those at either
end don't count. A name with nothing left is rejected. Li Na and Lina are two athletes.

The apostrophes U+0027, U+2018, U+2019 and U+02BC count as the same character. So `Ada O'Neil` and
`Ada O’Neil` are one athlete, but `Ada ONeil` is another.

Case follows Unicode's default rules, which don't pair the Turkish İ with i, or ı with I. So `IŞIK`
and `Işık` count as two athletes, as do `İPEK` and `ipek`.

These mistakes can't be caught:
- A file that's cut short can't be told from an athlete who stopped, so a last `xxo` that's cut to
  `xx` loses its clearance.
- A misspelled name counts as another athlete.
- Any other missing or extra comma, as in `Bea o,o,xxx` or `Smith, O,o,o`, can put marks at the
  wrong heights.
- A jump-off's first bar that's mistyped as another legal height is taken as typed, and can become
  an athlete's Best.

## Ties and cutoffs
| Option | What it does |
|-|-|
| `--ties RULE,...` | The tie rules, in order, or `none`. The default is `at-best,failures`. Fewer is better in each: `at-best` counts jumps at the best height, and `failures` and `jumps` count up to and including it. |
| `--share-first` | Athletes who tie for first share it. Otherwise they're marked for a jump-off. |
| `--standard METRES` | Everyone who clears this height or more qualifies (Q). |
| `--top N` | Everyone else placed N or better qualifies too (q), so a tie for the last place all goes through. |
| `--reserves N` | The next N who have a place but didn't qualify are the reserves: R1, R2 and so on. It needs `--standard` or `--top`. |

Either of `--standard` and `--top` makes it a qualification round, which has no jump-off. An athlete
with no clearance (NM) has no place, and is never a qualifier or a reserve.

Reserves who share a place share a number, so two who are R1 leave no R2, and the officials have to
choose between them. A tie for the last number is all marked, so there can be more than N, and the
heading says "ties included". The command above with `--reserves 3` marks four: R1, R2, R3 and R3. A
reserve hasn't qualified, so the explanations and the totals read as they do without the option.

## A jump-off
Any rounds come after the last height, in the order jumped, each in a column headed like `JO 1.91`.
A cell is blank or one mark: `o`, `x`, or `r` for declining to jump. Final rounds with no marks are
ignored. This is [examples/jump-off.csv](examples/jump-off.csv), and part of what it gives:

    Athlete,1.84,1.88,1.91,JO 1.91,JO 1.89,JO 1.91
    Ada,o,xo,xxx,x,o,x
    Bea,o,xo,xxx,x,o,o
    Cy,o,xo,xxx,x,x
    Dee,xo,xo,xxx

    Place  Athlete  Best  1.84  1.88  1.91  JO 1.91  JO 1.89  JO 1.91  Old place  Old number
        1  Bea      1.91  o     xo    xxx   x        o        o        2          18879995    after jump-off
        2  Ada      1.89  o     xo    xxx   x        o        x        1          18879995    after jump-off
        3  Cy       1.88  o     xo    xxx   x        x                 3          18879995    after jump-off
        4  Dee      1.88  xo    xo    xxx                              4          18879994

    Bea, 1.91: from 2 to 1
      Was behind, now ahead of: Ada
        Old: 4 against 4 in failures on the whole card, so the order of the sheet decided.
        New: o against x in round 3 of the jump-off, at 1.91.

- **Who takes part:** just those who'd be marked for a jump-off, even after three failures or a
  retirement. So with `--share-first` or a cutoff, nobody does.
- **A round:** everyone still in has a mark. Those with `r` go out first. If that leaves one athlete,
  they win, and their cell may be `o`, `x` or blank. Otherwise, if anyone clears, those who failed go
  out. The last one in wins.
- **The bar** starts at any height above the tied best. It rises 2 cm after a round with a clearance,
  and falls 2 cm after a round with none.
- **Places:** whoever goes out later places better, and those who go out together share a place. If
  the marks end with several still in, they stay `=1` and marked `jump-off`. Everyone else who took
  part is marked `after jump-off`.

A jump-off that breaks these rules rejects the sheet. Best includes the heights cleared in it, but
the tie rules and the old module never see its jumps.

## How sure it is
The proofs start after Python has read the sheet, and stop before anything is put into words. They
don't rule out a crash. Below, a "card" leaves out any jump-off, and "late failures" are those above
the card's best height.

**Proved, of the sheet:**
- A card is rejected exactly when it continues after three consecutive failures or a retirement, or
  goes back to a height that's over.
- A sheet that Python can read is rejected exactly when it has such a card, a repeated or empty
  name, a control character in a name, or a jump-off with a wrong bar or a wrong or missing mark.
  Then `recount` prints no results, and exits with 1. Which names count as the same, or as empty, is
  only tested.
- Otherwise every athlete is in the recount once, with their own card. Those who cleared a height
  keep their own old number and old place.
- Every card that the generator makes is legal, before it's written as CSV.

**Proved, of the places:**
- Nothing above the best height on a card affects anyone's place or qualification.
- The card with the higher clearance gets the better place. At the same height, the first tie rule
  that tells two athletes apart decides. A place is one more than the number of athletes ahead.
- Two athletes have the same place exactly when they're equal under every rule, and no jump-off has
  parted them.
- Equals take part in a jump-off exactly when they tie for first in a final, and first place isn't
  shared. They stay marked for it while they're in and someone else is too.
- A jump-off changes nobody else's place, and everyone who takes part stays ahead of everyone else.
- Of two who take part, whoever goes out later places better. In the round where the first of them
  went out, the better placed has the better mark, and two who share a place have the same mark.
- The better placed of those two never has a lower Best. That Best includes the heights cleared in
  the jump-off is only tested.

**Proved, of the cutoffs:**
- Q goes to just those who cleared the standard, and q to just the others placed in the top N.
  Nobody is left out while an athlete who did no better goes through.
- A reserve has a place, is never a qualifier, and is behind every qualifier.
- The reserves are the next N in line, ties included, and are numbered as places are. So equals get
  the same number, and nobody is passed over for an athlete who placed worse. There are fewer than N
  only if nobody with a place is left.
- Asking for reserves changes nobody's place, and nobody's Q or q.

**Proved, of the changes:**
- Every changed place is found once, and no other is.
- An athlete's rivals are just those whose order with them changed, each once, and rightly given as
  ahead, level or behind, before and after. There's always a rival, their cards all have the athlete's
  best height, and they account for the whole move.
- Each change of order is given a cause, or several:
  - the old module, exactly when its order differs from that of the default tie rules. The cause is
    then late failures if they changed how the two old numbers compare, and otherwise the sheet's order;
  - the supplied tie rules, exactly when their order differs from that of the default ones;
  - the jump-off, exactly when it parted two whom the tie rules left level.

  The totals count these causes, apart from the jump-off. Which reasons an explanation gives after
  "Old:" and "New:", and so whether it quotes the jump-off, is only tested.
- An athlete's late failures, and all their failures, are counted rightly from their own card. The
  heights picked for quoting are just those with a late failure.
- Adding a competition raises each total by just what that competition holds. A move across the
  cutoff counts in either direction.

The proofs take as given which marks are jumps, which count each tie rule names, which total each
cause goes under, and the library's view of which characters are controls.

**Checked on every run:** the old module's places are the ones that the cards give by the old rules,
which the proofs about changed places rely on, and `compare` can read back each sheet that it
generates. The program stops if either is false.

**Only tested:**
- The Python code. It reads the sheet, with its first row and a jump-off's headings and cells, and
  works out the old numbers. So ignoring what comes before a quote is only tested, and so is rejecting
  a row with no comma or a names' heading that ends like a height.
- Reading the options, and refusing one that's repeated.
- Which competitions `compare` adds up, and that generated cards are finished.
- All that's printed. That includes the line that a rejection gives, the reserves' marks, which number
  goes where in an explanation, and that reserves leave the explanations and the totals alone.

The tests compare the whole output of `recount` and `compare` with a plain model, src/plain.tests,
which works from the sheet's letters alone. They do so for random jump-offs too, legal or not, and for
every way to mark two rounds for three athletes. Causes are also compared with the old module's own
numbers for the same cards with the late failures erased. Names are tested on random sheets of known
athletes, retyped with other case, accents, apostrophes, spaces and invisible characters. Other random
sheets have stray characters before their quotes, or commas left out.

Time, memory and output grow with the square of the field. 10,000 generated athletes take about four
seconds and 330 MB. The worst case is one large tie: 5,000 equals take five seconds and 1.2 GB, and
2,000 who go out of a jump-off one at a time take about as much.
