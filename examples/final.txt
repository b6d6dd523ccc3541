Ties: fewest jumps at the best height, then fewest failures up to the best height.

Place  Athlete       Best  2.20  2.25  2.29  2.32  2.35  2.37  Old place  Old number
   =1  Amara Diallo  2.35  o     o     o     xo    o     xxx   1          23589995    jump-off
   =1  Bruno Keller  2.35  o     -     o     xo    o     xxx   2          23589995    jump-off
    3  Chen Wei      2.32  o     o     xo    o     xxx         4          23289995
    4  Dario Conti   2.32  xo    xo    o     o     r           3          23289997
   =5  Emil Novak    2.29  o     xo    o     x-    xx          5          22989995
   =5  Femi Okoro    2.29  xo    o     o     xxx               6          22989995
    7  Goran Ilic    2.25  -     xxo   xr                      7          22569996
       Hugo Lind     NM    xxx
