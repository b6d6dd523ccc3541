// What `recount` makes of a sheet with a jump-off.
import server/scenarios { run_command, write_file }
import ../main { expect_printed, expect_rejected, lines_of, usual_ties, with_tool }

test "a jump-off's rounds follow the heights, and settle just the tie for first" with scenarios {
  with_tool(() => {
    cards = "Ada,o,xxx,x,x\nBea,xo,xxx\nCy,o,r,X,O\nDee,xo,r\nEve,o,xxx,r\nFay,xxx"
    write_file("jumped.csv", "Athlete,2.25,2.29,jo 2.3,JO 2.28,JO 2.30\n{cards}")
    expect lines_of("recount jumped.csv")[2..9] == [
      "Place Athlete Best 2.25 2.29 JO 2.30 JO 2.28 Old place Old number",
      "1 Cy 2.28 o r x o 1 22589999 after jump-off",
      "2 Ada 2.25 o xxx x x 2 22589996 after jump-off",
      "3 Eve 2.25 o xxx r 3 22589996 after jump-off",
      "=4 Bea 2.25 xo xxx 5 22579995",
      "=4 Dee 2.25 xo r 4 22579998",
      "Fay NM xxx",
    ]
  })
}

test "a jump-off finds a winner, whose best includes its heights" with scenarios {
  input = """
    Athlete,1.84,1.88,1.91,JO 1.91,JO 1.89,JO 1.91
    Ada,o,xo,xxx,x,o,x
    Bea,o,xo,xxx,x,o,o
    Cy,o,xo,xxx,x,x
    Dee,xo,xo,xxx
    Eve,xxx
    """
  printed = """
    {usual_ties}

    Place  Athlete  Best  1.84  1.88  1.91  JO 1.91  JO 1.89  JO 1.91  Old place  Old number
        1  Bea      1.91  o     xo    xxx   x        o        o        2          18879995    after jump-off
        2  Ada      1.89  o     xo    xxx   x        o        x        1          18879995    after jump-off
        3  Cy       1.88  o     xo    xxx   x        x                 3          18879995    after jump-off
        4  Dee      1.88  xo    xo    xxx                              4          18879994
           Eve      NM    xxx

    Bea, 1.91: from 2 to 1
      Was behind, now ahead of: Ada
        Old: 4 against 4 in failures on the whole card, so the order of the sheet decided.
        New: o against x in round 3 of the jump-off, at 1.91.

    Ada, 1.89: from 1 to 2
      Was ahead of, now behind: Bea
        Old: 4 against 4 in failures on the whole card, so the order of the sheet decided.
        New: x against o in round 3 of the jump-off, at 1.91.
    """
  expect_printed("recount -", input, printed)
}

test "an athlete whose only rival declines wins without a jump" with scenarios {
  input = """
    Athlete,2.20,2.25,2.29,JO 2.29
    Ada,o,o,xxx
    Bea,o,o,xr,r
    Cy,o,xxx
    """
  printed = """
    {usual_ties}

    Place  Athlete  Best  2.20  2.25  2.29  JO 2.29  Old place  Old number
        1  Ada      2.25  o     o     xxx            2          22589996    after jump-off
        2  Bea      2.25  o     o     xr    r        1          22589998    after jump-off
        3  Cy       2.20  o     xxx                  3          22089996

    Ada, 2.25: from 2 to 1
      Was behind, now ahead of: Bea
        Old: 3 against 1 in failures on the whole card.
             Of those, 3 (xxx at 2.29) against 1 (xr at 2.29) were above 2.25, and shouldn't have mattered.
        New: no jump against r in round 1 of the jump-off, at 2.29.

    Bea, 2.25: from 1 to 2
      Was ahead of, now behind: Ada
        Old: 1 against 3 in failures on the whole card.
             Of those, 1 (xr at 2.29) against 3 (xxx at 2.29) were above 2.25, and shouldn't have mattered.
        New: r against no jump in round 1 of the jump-off, at 2.29.
    """
  expect_printed("recount -", input, printed)
}

test "an athlete who declines places behind one who fails in the same round" with scenarios {
  input = """
    Athlete,2.20,2.25,2.29,JO 2.29
    Ada,o,o,xxx,o
    Bea,o,o,xxx,r
    Cy,o,o,xxx,x
    """
  printed = """
    {usual_ties}

    Place  Athlete  Best  2.20  2.25  2.29  JO 2.29  Old place  Old number
        1  Ada      2.29  o     o     xxx   o        1          22589996    after jump-off
        2  Cy       2.25  o     o     xxx   x        3          22589996    after jump-off
        3  Bea      2.25  o     o     xxx   r        2          22589996    after jump-off

    Cy, 2.25: from 3 to 2
      Was behind, now ahead of: Bea
        Old: 3 against 3 in failures on the whole card, so the order of the sheet decided.
        New: x against r in round 1 of the jump-off, at 2.29.

    Bea, 2.25: from 2 to 3
      Was ahead of, now behind: Cy
        Old: 3 against 3 in failures on the whole card, so the order of the sheet decided.
        New: r against x in round 1 of the jump-off, at 2.29.
    """
  expect_printed("recount -", input, printed)
}

test "those who are still in when the marks end wait for more of the jump-off" with scenarios {
  input = """
    Athlete,2.20,2.25,2.29,JO 2.29,JO 2.31
    Ada,o,o,xxx,x
    Bea,o,o,xxx,o
    Cy,o,o,xxx,x
    Dee,o,o,xxx,o
    """
  printed = """
    {usual_ties}

    Place  Athlete  Best  2.20  2.25  2.29  JO 2.29  Old place  Old number
       =1  Bea      2.29  o     o     xxx   o        2          22589996    jump-off
       =1  Dee      2.29  o     o     xxx   o        4          22589996    jump-off
       =3  Ada      2.25  o     o     xxx   x        1          22589996    after jump-off
       =3  Cy       2.25  o     o     xxx   x        3          22589996    after jump-off

    Bea, 2.29: from 2 to =1, for a jump-off
      Was behind, now ahead of: Ada
        Old: 3 against 3 in failures on the whole card, so the order of the sheet decided.
        New: o against x in round 1 of the jump-off, at 2.29.
      Was ahead of, now level with: Dee
        Old: 3 against 3 in failures on the whole card, so the order of the sheet decided.
        New: equal in jumps at the best height (1) and failures up to the best height (0).

    Dee, 2.29: from 4 to =1, for a jump-off
      Was behind, now ahead of: Ada; Cy
        Old: 3 against 3 in failures on the whole card, so the order of the sheet decided.
        New: o against x in round 1 of the jump-off, at 2.29.
      Was behind, now level with: Bea
        Old: 3 against 3 in failures on the whole card, so the order of the sheet decided.
        New: equal in jumps at the best height (1) and failures up to the best height (0).

    Ada, 2.25: from 1 to =3
      Was ahead of, now behind: Bea; Dee
        Old: 3 against 3 in failures on the whole card, so the order of the sheet decided.
        New: x against o in round 1 of the jump-off, at 2.29.
      Was ahead of, now level with: Cy
        Old: 3 against 3 in failures on the whole card, so the order of the sheet decided.
        New: x against x in round 1 of the jump-off, at 2.29.

    Cy, 2.25: from 3 to =3
      Was behind, now level with: Ada
        Old: 3 against 3 in failures on the whole card, so the order of the sheet decided.
        New: x against x in round 1 of the jump-off, at 2.29.
      Was ahead of, now behind: Dee
        Old: 3 against 3 in failures on the whole card, so the order of the sheet decided.
        New: x against o in round 1 of the jump-off, at 2.29.
    """
  expect_printed("recount -", input, printed)
}

test "the last two share first when they both decline" with scenarios {
  input = """
    Athlete,2.20,2.25,2.29,JO 2.29,JO 2.27,JO 2.25
    Ada,o,o,xxx,r
    Bea,o,o,xxx,x,x,r
    Cy,o,o,xxx,x,x,r
    """
  printed = """
    {usual_ties}

    Place  Athlete  Best  2.20  2.25  2.29  JO 2.29  JO 2.27  JO 2.25  Old place  Old number
       =1  Bea      2.25  o     o     xxx   x        x        r        2          22589996    after jump-off
       =1  Cy       2.25  o     o     xxx   x        x        r        3          22589996    after jump-off
        3  Ada      2.25  o     o     xxx   r                          1          22589996    after jump-off

    Bea, 2.25: from 2 to =1
      Was behind, now ahead of: Ada
        Old: 3 against 3 in failures on the whole card, so the order of the sheet decided.
        New: x against r in round 1 of the jump-off, at 2.29.
      Was ahead of, now level with: Cy
        Old: 3 against 3 in failures on the whole card, so the order of the sheet decided.
        New: r against r in round 3 of the jump-off, at 2.25.

    Cy, 2.25: from 3 to =1
      Was behind, now ahead of: Ada
        Old: 3 against 3 in failures on the whole card, so the order of the sheet decided.
        New: x against r in round 1 of the jump-off, at 2.29.
      Was behind, now level with: Bea
        Old: 3 against 3 in failures on the whole card, so the order of the sheet decided.
        New: r against r in round 3 of the jump-off, at 2.25.

    Ada, 2.25: from 1 to 3
      Was ahead of, now behind: Bea; Cy
        Old: 3 against 3 in failures on the whole card, so the order of the sheet decided.
        New: r against x in round 1 of the jump-off, at 2.29.
    """
  expect_printed("recount -", input, printed)
}

test "rounds with no marks change nothing, even if nobody takes part" with scenarios {
  with_tool(() => {
    command = "recount - {each("", "--share-first", "--top 1")}"
    cards = "Ada,o,xxx\nBea,o,xxx"
    expect run_command(command, input: "A,2.25,2.29,JO 2.20,JO 2.40\n{cards}")
      == run_command(command, input: "A,2.25,2.29\n{cards}")
  })
}

test "an illegal jump-off exits with 1, gives the line, and prints no places" with scenarios {
  decided = "JO 2.29\nAda,o,o,xxx,o\nBea,o,o,xxx,x"
  not_tied = "has a mark but doesn't take part"
  (options, rest, line, round, complaint) = each(
    ("", "JO 2.29\nAda,o,o,xxx,x\nBea,o,o,xxx,x\nCy,xo,o,xxx,o", 4, 1, "Cy {not_tied}"),
    ("", "{decided}\n\nCy,xxx,,,r", 5, 1, "Cy {not_tied}"),
    ("", "JO 2.29\nAda,o,o,xxx,o\nBea,o,xxx", 2, 1, "Ada {not_tied}"),
    ("", "JO 2.29\nAda,xxx,,,o\nBea,xxx,,,x", 2, 1, "Ada {not_tied}"),
    ("--share-first", decided, 2, 1, "Ada {not_tied}"),
    ("--top 1", decided, 2, 1, "Ada {not_tied}"),
    ("--standard 2.35", decided, 2, 1, "Ada {not_tied}"),
    ("", "{decided}\nCy,-,o,r", 4, 1, "Cy is still in but has no mark"),
    ("", "JO 2.31,{decided},o", 3, 2, "Bea has a mark but is already out"),
    (
      "",
      "JO 2.29,JO 2.31\nAda,o,o,xxx,x,o\nBea,o,o,xxx,x,x",
      1,
      2,
      "the bar has to be 2 cm below 2.29",
    ),
    ("", decided.replace("2.29", "2.25"), 1, 1, "the bar has to be above the tied best, 2.25"),
  )
  expect_rejected(
    options,
    "Athlete,2.20,2.25,2.29,{rest}\n",
    "line {line}: in round {round} of the jump-off, {complaint}",
  )
}
