// How `recount` places the athletes under each set of tie rules.
import server/scenarios { write_file }
import ../main { expect_printed, lines_of, usual_ties, with_tool }

test "the supplied rules decide the places" with scenarios {
  with_tool(() => {
    bruno = "Bruno Keller 2.35 o - o xo o xxx 2 23589995"
    expect lines_of("recount final.csv").has("=1 {bruno} jump-off")
    expect lines_of("recount final.csv --share-first").has("=1 {bruno}")
    expect lines_of("recount final.csv --ties at-best,failures,jumps").has("1 {bruno}")
    expect lines_of("recount final.csv --ties none")
      .has("=3 Dario Conti 2.32 xo xo o o r 3 23289997")
  })
}

test "equals whom late failures had parted share first, with --share-first" with scenarios {
  input = """
    Athlete,2.20,2.25,2.29
    Ada,o,o,xxx
    Bea,o,o,r
    Cy,xo,xxx
    """
  printed = """
    {usual_ties}

    Place  Athlete  Best  2.20  2.25  2.29  Old place  Old number
       =1  Ada      2.25  o     o     xxx   2          22589996
       =1  Bea      2.25  o     o     r     1          22589999
        3  Cy       2.20  xo    xxx         3          22079995

    Ada, 2.25: from 2 to =1
      Was behind, now level with: Bea
        Old: 3 against 0 in failures on the whole card.
             Of those, 3 (xxx at 2.29) against 0 were above 2.25, and shouldn't have mattered.
        New: equal in jumps at the best height (1) and failures up to the best height (0).

    Bea, 2.25: from 1 to =1
      Was ahead of, now level with: Ada
        Old: 0 against 3 in failures on the whole card.
             Of those, 0 against 3 (xxx at 2.29) were above 2.25, and shouldn't have mattered.
        New: equal in jumps at the best height (1) and failures up to the best height (0).
    """
  expect_printed("recount - --share-first", input, printed)
}

test "an added rule breaks a tie that the old module left in the order of the sheet"
    with scenarios {
  input = """
    Athlete,2.20,2.25,2.29
    Ada,o,o,xxx
    Bea,-,o,xxx
    Cy,o,xxx
    """
  printed = """
    Ties: fewest jumps at the best height, then fewest failures up to the best height, then fewest jumps up to the best height.

    Place  Athlete  Best  2.20  2.25  2.29  Old place  Old number
        1  Bea      2.25  -     o     xxx   2          22589996
        2  Ada      2.25  o     o     xxx   1          22589996
        3  Cy       2.20  o     xxx         3          22089996

    Bea, 2.25: from 2 to 1
      Was behind, now ahead of: Ada
        Old: 3 against 3 in failures on the whole card, so the order of the sheet decided.
        New: 1 against 2 in jumps up to the best height.

    Ada, 2.25: from 1 to 2
      Was ahead of, now behind: Bea
        Old: 3 against 3 in failures on the whole card, so the order of the sheet decided.
        New: 2 against 1 in jumps up to the best height.
    """
  expect_printed("recount - --ties at-best,failures,jumps", input, printed)
}

test "with no tie rules, athletes at one height share a place" with scenarios {
  input = """
    Athlete,2.20,2.25,2.29
    Ada,o,o,o
    Bea,o,o,xxx
    Cy,o,xxo,xxx
    """
  printed = """
    Ties: not broken.

    Place  Athlete  Best  2.20  2.25  2.29  Old place  Old number
        1  Ada      2.29  o     o     o     1          22989999
       =2  Bea      2.25  o     o     xxx   2          22589996
       =2  Cy       2.25  o     xxo   xxx   3          22569994

    Bea, 2.25: from 2 to =2
      Was ahead of, now level with: Cy
        Old: 1 against 3 in jumps at the best height.
        New: the same height, and ties aren't broken.

    Cy, 2.25: from 3 to =2
      Was behind, now level with: Bea
        Old: 3 against 1 in jumps at the best height.
        New: the same height, and ties aren't broken.
    """
  expect_printed("recount - --ties none", input, printed)
}

test "a sheet on which nobody clears a height has no places" with scenarios {
  with_tool(() => {
    write_file("wet.csv", "A,2.00\nAda,xxx\nBea,\n")
    expect lines_of("recount wet.csv")[3..] == ["Ada NM xxx", "Bea NM", "", "No place changed."]
  })
}
