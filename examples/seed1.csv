Athlete,2.14,2.19,2.24,2.28,2.31,2.34,2.36,2.38
Ines Wilson,o,o,o,xxo,xxx,,,
Dario Garcia,o,o,o,o,-,xxo,xxx,
Emil Keller,o,xo,o,o,xx-,x,,
Noor Novak,o,o,xxo,xo,xxx,,,
Mika Park,o,o,o,o,o,xo,x-,xx
Yuki Park,o,o,o,x-,-,xx,,
Hugo Conti,-,o,xo,o,o,o,o,xxr
Kofi Baptiste,o,o,xo,xxx,,,,
Amara Baptiste,o,o,xo,xxo,xxx,,,
Chen Lind,-,-,o,o,o,o,xxx,
Bruno Farah,-,o,o,o,xxo,xx-,x,
Dario Lind,o,o,o,o,xxx,,,
