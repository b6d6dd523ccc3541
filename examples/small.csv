Athlete,2.20,2.25,2.29
Ada,o,o,xxx
Bea,xo,o,r
Cy,o,xxx
