// Which sheets `recount` accepts, and how it rejects the others.
import server/scenarios { CommandResult, run_command, write_file }
import ../main { expect_printed, expect_rejected, usual_ties, with_tool }

test "a spreadsheet's export is read from a file in a folder" with scenarios {
  export = "\u{feff}Name,1.95,2,2.05,2.1,,\r\n,,,,,,\r\n"
    + "\"Lee, Ada\",\u{2013}, XO ,x\u{2014},XX,,\r\nBea,xo,xo,R,,,\r\nCy,,,xxx,,,\r\n"
  stdout = """
    {usual_ties}

    Place  Athlete   Best  1.95  2.00  2.05  2.10  Old place  Old number
        1  Lee, Ada  2.00  -     xo    x-    xx    2          20079995
        2  Bea       2.00  xo    xo    r           1          20079997
           Cy        NM                xxx

    Lee, Ada, 2.00: from 2 to 1
      Was behind, now ahead of: Bea
        Old: 4 against 2 in failures on the whole card.
             Of those, 3 (x- at 2.05, xx at 2.10) against 0 were above 2.00, and shouldn't have mattered.
        New: 1 against 2 in failures up to the best height.

    Bea, 2.00: from 1 to 2
      Was ahead of, now behind: Lee, Ada
        Old: 2 against 4 in failures on the whole card.
             Of those, 0 against 3 (x- at 2.05, xx at 2.10) were above 2.00, and shouldn't have mattered.
        New: 2 against 1 in failures up to the best height.

    """
  with_tool(() => {
    write_file("meet/final.csv", export)
    expect run_command("recount meet/final.csv") == CommandResult { exit_code: 0, stdout }
  })
}

test "a rejected sheet exits with 1, and prints no places" with scenarios {
  expect_rejected(
    "",
    "A,2.00,2.05\nAda,o\nBea,xxx,o\n",
    "line 3: Bea's card continues after three consecutive failures, at 2.05",
  )
}

test "a rejection's line counts blank rows, and each line of a quoted heading" with scenarios {
  expect_rejected(
    "",
    "\"Athlete\n(final)\",2.20,2.25,2.29\n\n \"Ada\",o,o,xxx\nBea,xx-,x,o\n",
    "line 5: Bea's card continues after three consecutive failures, at 2.29",
  )
}

test "a file that isn't UTF-8 is rejected" with scenarios {
  with_tool(() => {
    write_file("latin1.csv", concat(["A,2.00\nB", [0xe9], "a,o\n"]))
    expect run_command("recount latin1.csv")
      == CommandResult { exit_code: 1, stderr: "highjump: line 2: the text isn't UTF-8\n" }
  })
}

test "a first row that starts with an invisible character and a height is rejected" with scenarios {
  expect_rejected(
    "",
    "\u{200b}2.20,2.25,2.29\nAda,o,xxx\nBea,xo,xxx\n",
    "line 1: the first column is for names, so 2.20 needs a heading before it, as in Athlete,2.20",
  )
}

test "a quoted first height is rejected, even after stray characters" with scenarios {
  stray = each("\u{feff}\u{feff}", "\u{200b}", " ", "")
  expect_rejected(
    "--standard 2.29",
    "{stray}\"2.20\",\"2.25\",\"2.29\"\nAda,o,o\nBea,o,xxx\n",
    "line 1: the first column is for names, so 2.20 needs a heading before it, as in Athlete,2.20",
  )
}

test "a names' heading that has swallowed the first height is rejected" with scenarios {
  expect_rejected(
    "--standard 2.29",
    "Athlete 2.20,2.25,2.29\nAda,o,o\nBea,o,xxx\n",
    "line 1: the names' heading can't end like a height, so 2.20 may need a comma before it",
  )
}

test "a card entered again with other spaces or invisible characters is rejected" with scenarios {
  (options, cards, complaint) = each(
    (
      "--top 2",
      "Ada Berg,o,o,xxx\nBea Cole,xo,o,xxx\nAda\u{a0}Berg,o,o,xxx\n",
      "line 4: Ada\u{a0}Berg already has a card on line 2",
    ),
    (
      "",
      "ADA  BERG,o,o,xxx\nBea Cole,xo,o,xxx\nAda Berg,xxx\n",
      "line 4: Ada Berg already has a card on line 2",
    ),
    (
      "",
      "Ada Berg,o,o,xxx\n\u{200b} Ada \u{200b} Be\u{ad}rg,o,xxx\n",
      "line 3: \u{200b} Ada \u{200b} Be\u{ad}rg already has a card on line 2",
    ),
    ("", "Ada Berg,o,o,xxx\n\u{200b},o,xxx\n", "line 3: the card has no name"),
  )
  expect_rejected(options, "Athlete,2.20,2.25,2.29\n{cards}", complaint)
}

test "a card entered again with another apostrophe is rejected" with scenarios {
  input = "Athlete,2.20,2.25\nAda O'Neil,o,o\nBea,o,xo\nAda O’Neil,o,o\n"
  expect_rejected("--top 2", input, "line 4: Ada O’Neil already has a card on line 2")
}

test "a space differs from no space, and names are printed as they were typed" with scenarios {
  input = "Athlete,2.20,2.25,2.29\nLi Na,o,o,xxx\nLina,o,xxx\nAda\u{a0}Berg,xo,xxx\n"
  printed = """
    {usual_ties}

    Place  Athlete   Best  2.20  2.25  2.29  Old place  Old number
        1  Li Na     2.25  o     o     xxx   1          22589996
        2  Lina      2.20  o     xxx         2          22089996
        3  Ada\u{a0}Berg  2.20  xo    xxx         3          22079995

    No place changed.
    """
  expect_printed("recount -", input, printed)
}

test "a quoted name is still a repeat after a byte order mark" with scenarios {
  input = "Athlete,2.20,2.25\n\"Ada\",o,o\nBea,o,xo\n\u{feff}\"Ada\",o,o\n"
  expect_rejected("--top 2", input, "line 4: Ada already has a card on line 2")
}

test "a quoted name is still empty after a space" with scenarios {
  expect_rejected("", "Athlete,2.20,2.25\nAda,o,o\n \"\",o,xo\n", "line 3: the card has no name")
}

test "athletes who are joined on are ranked, and printed without their quotes" with scenarios {
  input = """
    Group 2,2.20,2.25,2.29
    Ada O’Neil,o,o,o
    \u{feff}"Smith, O",o,xo,xxx
     \u{200b}"Cy",o,xxx

    Ada ONeil,xo,xxx
    Dee,

    """
  printed = """
    {usual_ties}
    q: placed in the top 2, ties included.

    Place  Athlete     Best  2.20  2.25  2.29  Old place  Old number
        1  Ada O’Neil  2.29  o     o     o     1          22989999    q
        2  Smith, O    2.25  o     xo    xxx   2          22579995    q
        3  Cy          2.20  o     xxx         3          22089996
        4  Ada ONeil   2.20  xo    xxx         4          22079995
           Dee         NM

    No place changed.
    """
  expect_printed("recount - --top 2", input, printed)
}

test "a card's row with no comma is rejected" with scenarios {
  row = each("Ada;o;o;o", "Group B", "Dee", `"Smith, O"`)
  expect_rejected(
    "--top 2",
    "Athlete,2.20,2.25,2.29\n{row}\nBea,o,o,xxx\nCy,o,xxx\n",
    "line 2: the card needs a comma after the name, even if it has no marks",
  )
}
