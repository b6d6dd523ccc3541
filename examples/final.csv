Athlete,2.20,2.25,2.29,2.32,2.35,2.37
Amara Diallo,o,o,o,xo,o,xxx
Bruno Keller,o,-,o,xo,o,xxx
Chen Wei,o,o,xo,o,xxx
Dario Conti,xo,xo,o,o,r
Emil Novak,o,xo,o,x-,xx
Femi Okoro,xo,o,o,xxx
Goran Ilic,-,xxo,xr
Hugo Lind,xxx
