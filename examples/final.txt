Ties: fewest jumps at the best height, then fewest failures up to the best height.

Place  Athlete       Best  2.20  2.25  2.29  2.32  2.35  2.37  Old place  Old number
   =1  Amara Diallo  2.35  o     o     o     xo    o     xxx   1          23589995    jump-off
   =1  Bruno Keller  2.35  o     -     o     xo    o     xxx   2          23589995    jump-off
    3  Chen Wei      2.32  o     o     xo    o     xxx         4          23289995
    4  Dario Conti   2.32  xo    xo    o     o     r           3          23289997
   =5  Emil Novak    2.29  o     xo    o     x-    xx          5          22989995
   =5  Femi Okoro    2.29  xo    o     o     xxx               6          22989995
    7  Goran Ilic    2.25  -     xxo   xr                      7          22569996
       Hugo Lind     NM    xxx

Amara Diallo, 2.35: from 1 to =1, for a jump-off
  Was ahead of, now level with: Bruno Keller
    Old: 4 against 4 in failures on the whole card, so the order of the sheet decided.
    New: equal in jumps at the best height (1) and failures up to the best height (1).

Bruno Keller, 2.35: from 2 to =1, for a jump-off
  Was behind, now level with: Amara Diallo
    Old: 4 against 4 in failures on the whole card, so the order of the sheet decided.
    New: equal in jumps at the best height (1) and failures up to the best height (1).

Chen Wei, 2.32: from 4 to 3
  Was behind, now ahead of: Dario Conti
    Old: 4 against 2 in failures on the whole card.
         Of those, 3 (xxx at 2.35) against 0 were above 2.32, and shouldn't have mattered.
    New: 1 against 2 in failures up to the best height.

Dario Conti, 2.32: from 3 to 4
  Was ahead of, now behind: Chen Wei
    Old: 2 against 4 in failures on the whole card.
         Of those, 0 against 3 (xxx at 2.35) were above 2.32, and shouldn't have mattered.
    New: 2 against 1 in failures up to the best height.

Emil Novak, 2.29: from 5 to =5
  Was ahead of, now level with: Femi Okoro
    Old: 4 against 4 in failures on the whole card, so the order of the sheet decided.
    New: equal in jumps at the best height (1) and failures up to the best height (1).

Femi Okoro, 2.29: from 6 to =5
  Was behind, now level with: Emil Novak
    Old: 4 against 4 in failures on the whole card, so the order of the sheet decided.
    New: equal in jumps at the best height (1) and failures up to the best height (1).
