// How `recount` marks the qualifiers and the reserves.
import server/scenarios { write_file }
import ../main { expect_printed, lines_of, usual_ties, with_tool }

test "qualifiers are marked Q for the height and q for their place" with scenarios {
  with_tool(() => {
    lines = lines_of("recount final.csv --standard 2.35 --top 3")
    expect lines[1..3] == ["Q: cleared 2.35 or higher.", "q: placed in the top 3, ties included."]
    expect lines.has("=1 Amara Diallo 2.35 o o o xo o xxx 1 23589995 Q")
    expect lines.has("3 Chen Wei 2.32 o o xo o xxx 4 23289995 q")
    expect lines.has("4 Dario Conti 2.32 xo xo o o r 3 23289997")
  })
}

test "the reserves follow the new places, and a reserve no longer qualifies" with scenarios {
  input = """
    Athlete,2.20,2.25,2.29
    Ada,o,o,o
    Bea,o,xo,xxx
    Cy,xo,xo,r
    Dee,o,xxx
    Eve,xo,xxx
    Fay,xxx
    """
  printed = """
    {usual_ties}
    q: placed in the top 2, ties included.
    R: reserves, the next 2 in line, ties included.

    Place  Athlete  Best  2.20  2.25  2.29  Old place  Old number
        1  Ada      2.29  o     o     o     1          22989999    q
        2  Bea      2.25  o     xo    xxx   3          22579995    q
        3  Cy       2.25  xo    xo    r     2          22579997    R1
        4  Dee      2.20  o     xxx         4          22089996    R2
        5  Eve      2.20  xo    xxx         5          22079995
           Fay      NM    xxx

    Bea, 2.25: from 3 to 2, and now qualifies
      Was behind, now ahead of: Cy
        Old: 4 against 2 in failures on the whole card.
             Of those, 3 (xxx at 2.29) against 0 were above 2.25, and shouldn't have mattered.
        New: 1 against 2 in failures up to the best height.

    Cy, 2.25: from 2 to 3, and no longer qualifies
      Was ahead of, now behind: Bea
        Old: 2 against 4 in failures on the whole card.
             Of those, 0 against 3 (xxx at 2.29) were above 2.25, and shouldn't have mattered.
        New: 2 against 1 in failures up to the best height.
    """
  expect_printed("recount - --top 2 --reserves 2", input, printed)
}

const heat = """
  Athlete,1.84,1.88,1.91
  Ada,xo,xxx
  Bea,o,o,o
  Cy,o,o,xo
  Dee,o,xo,xxx
  Eve,xxx
  """

test "the reserves start below the last Q, even past the number of places" with scenarios {
  printed = """
    {usual_ties}
    Q: cleared 1.91 or higher.
    q: placed in the top 1, ties included.
    R: reserves, the next 1 in line, ties included.

    Place  Athlete  Best  1.84  1.88  1.91  Old place  Old number
        1  Bea      1.91  o     o     o     1          19189999    Q
        2  Cy       1.91  o     o     xo    2          19179998    Q
        3  Dee      1.88  o     xo    xxx   3          18879995    R1
        4  Ada      1.84  xo    xxx         4          18479995
           Eve      NM    xxx

    No place changed.
    """
  expect_printed("recount - --standard 1.91 --top 1 --reserves 1", heat, printed)
}

test "an athlete with no clearance is never a reserve, even with room to spare" with scenarios {
  printed = """
    {usual_ties}
    Q: cleared 1.91 or higher.
    q: placed in the top 3, ties included.
    R: reserves, the next 5 in line, ties included.

    Place  Athlete  Best  1.84  1.88  1.91  Old place  Old number
        1  Bea      1.91  o     o     o     1          19189999    Q
        2  Cy       1.91  o     o     xo    2          19179998    Q
        3  Dee      1.88  o     xo    xxx   3          18879995    q
        4  Ada      1.84  xo    xxx         4          18479995    R1
           Eve      NM    xxx

    No place changed.
    """
  expect_printed("recount - --standard 1.91 --top 3 --reserves 5", heat, printed)
}

test "if nobody qualified, the winner is the first reserve" with scenarios {
  printed = """
    {usual_ties}
    Q: cleared 1.94 or higher.
    R: reserves, the next 2 in line, ties included.

    Place  Athlete  Best  1.84  1.88  1.91  Old place  Old number
        1  Bea      1.91  o     o     o     1          19189999    R1
        2  Cy       1.91  o     o     xo    2          19179998    R2
        3  Dee      1.88  o     xo    xxx   3          18879995
        4  Ada      1.84  xo    xxx         4          18479995
           Eve      NM    xxx

    No place changed.
    """
  expect_printed("recount - --standard 1.94 --reserves 2", heat, printed)
}

test "the heading gives the number of reserves even if there are none" with scenarios {
  printed = """
    {usual_ties}
    q: placed in the top 4, ties included.
    R: reserves, the next 2 in line, ties included.

    Place  Athlete  Best  1.84  1.88  1.91  Old place  Old number
        1  Bea      1.91  o     o     o     1          19189999    q
        2  Cy       1.91  o     o     xo    2          19179998    q
        3  Dee      1.88  o     xo    xxx   3          18879995    q
        4  Ada      1.84  xo    xxx         4          18479995    q
           Eve      NM    xxx

    No place changed.
    """
  expect_printed("recount - --top 4 --reserves 2", heat, printed)
}

test "the order of the sheet never chooses between equal reserves" with scenarios {
  with_tool(() => {
    equals = each("Bea,o,xxx\nCy,o,r", "Cy,o,r\nBea,o,xxx")
    write_file("tied.csv", "Athlete,2.20,2.25\nAda,o,o\n{equals}\nDee,xo,xxx\n")
    (wanted, last) = each((1, ""), (2, ""), (3, " R3"))
    lines = lines_of("recount tied.csv --top 1 --reserves {wanted}")
    expect lines.has("=2 Bea 2.20 o xxx 3 22089996 R1")
      and lines.has("=2 Cy 2.20 o r 2 22089999 R1")
    expect lines.has("4 Dee 2.20 xo xxx 4 22079995{last}")
  })
}

test "the heading owns up to a tie for the last reserve" with scenarios {
  printed = """
    {usual_ties}
    q: placed in the top 1, ties included.
    R: reserves, the next 1 in line, ties included.

    Place  Athlete  Best  2.20  2.25  Old place  Old number
        1  Ada      2.25  o     o     1          22589999    q
       =2  Bea      2.20  o     xxx   2          22089996    R1
       =2  Cy       2.20  o     xxx   3          22089996    R1

    Bea, 2.20: from 2 to =2
      Was ahead of, now level with: Cy
        Old: 3 against 3 in failures on the whole card, so the order of the sheet decided.
        New: equal in jumps at the best height (1) and failures up to the best height (0).

    Cy, 2.20: from 3 to =2
      Was behind, now level with: Bea
        Old: 3 against 3 in failures on the whole card, so the order of the sheet decided.
        New: equal in jumps at the best height (1) and failures up to the best height (0).
    """
  expect_printed(
    "recount - --top 1 --reserves 1",
    "Athlete,2.20,2.25\nAda,o,o\nBea,o,xxx\nCy,o,xxx\n",
    printed,
  )
}
