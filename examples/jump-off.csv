Athlete,1.84,1.88,1.91,JO 1.91,JO 1.89,JO 1.91
Ada,o,xo,xxx,x,o,x
Bea,o,xo,xxx,x,o,o
Cy,o,xo,xxx,x,x
Dee,xo,xo,xxx
