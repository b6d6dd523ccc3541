Ties: fewest jumps at the best height, then fewest failures up to the best height.

Place  Athlete  Best  1.84  1.88  1.91  JO 1.91  JO 1.89  JO 1.91  Old place  Old number
    1  Bea      1.91  o     xo    xxx   x        o        o        2          18879995    after jump-off
    2  Ada      1.89  o     xo    xxx   x        o        x        1          18879995    after jump-off
    3  Cy       1.88  o     xo    xxx   x        x                 3          18879995    after jump-off
    4  Dee      1.88  xo    xo    xxx                              4          18879994

Bea, 1.91: from 2 to 1
  Was behind, now ahead of: Ada
    Old: 4 against 4 in failures on the whole card, so the order of the sheet decided.
    New: o against x in round 3 of the jump-off, at 1.91.

Ada, 1.89: from 1 to 2
  Was ahead of, now behind: Bea
    Old: 4 against 4 in failures on the whole card, so the order of the sheet decided.
    New: x against o in round 3 of the jump-off, at 1.91.
