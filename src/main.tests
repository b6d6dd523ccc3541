// These tests run the real main, and the real Python module, on a simulated machine.
import server/scenarios { CommandResult, run_command, write_file }
import ./plain { Model, Supplied }

pub const final: [u8] = embed "../examples/final.csv"

pub const usual_ties =
  "Ties: fewest jumps at the best height, then fewest failures up to the best height."

pub fn with_tool(scene: fn()) {
  scenarios.run(main, autostart: false, () => {
    write_file("final.csv", final)
    scene()
  })
}

// The command has to print just these lines, and exit with 0.
pub fn expect_printed(arguments: Str, input: Str, lines: Str) {
  with_tool(() => {
    expect run_command(arguments, input: input)
      == CommandResult { exit_code: 0, stdout: "{lines}\n" }
  })
}

pub fn expect_rejected(options: Str, input: Str, complaint: Str) {
  with_tool(() => {
    expect run_command("recount - {options}", input: input)
      == CommandResult { exit_code: 1, stderr: "highjump: {complaint}\n" }
  })
}

// Returns the report's lines with single spaces, so that a test needn't line up its columns.
pub fn lines_of(arguments: Str) -> List<Text> {
  run_command(arguments).stdout.lines().map(line => line.words().list().join(" "))
}

test "the supplied rules decide the places" with scenarios {
  with_tool(() => {
    bruno = "Bruno Keller 2.35 o - o xo o xxx 2 23589995"
    expect lines_of("recount final.csv").has("=1 {bruno} jump-off")
    expect lines_of("recount final.csv --share-first").has("=1 {bruno}")
    expect lines_of("recount final.csv --ties at-best,failures,jumps").has("1 {bruno}")
    expect lines_of("recount final.csv --ties none")
      .has("=3 Dario Conti 2.32 xo xo o o r 3 23289997")
  })
}

test "a sheet on which nobody clears a height has no places" with scenarios {
  with_tool(() => {
    write_file("wet.csv", "A,2.00\nAda,xxx\nBea,\n")
    expect lines_of("recount wet.csv")[3..] == ["Ada NM xxx", "Bea NM", "", "No place changed."]
  })
}

test "compare shows a competition just as generate and recount do" with scenarios {
  with_tool(() => {
    generated = run_command("generate --seed 2 --athletes 20").stdout
    recounted = run_command("recount - --top 3", input: generated).stdout
    (_, some(body)) = recounted.cut_text("\n\n") else panic("a blank line ends the heading")
    expect body.contains("shouldn't have mattered")
    expect run_command("compare --count 3 --athletes 20 --top 3").stdout
      .contains("== Seed 2 ==\n\n{body}")
  })
}

test "the totals agree with the explanations" with scenarios {
  with_tool(() => {
    lines = lines_of("compare --count 20 --top 6")
    totals = lines_of("compare --count 20 --top 6 --totals-only")[3..]
    crossings = lines.count(line => line.ends_with(" qualifies"))
    expect lines.last_items(totals.size) == totals and totals[0] == "Competitions 20"
    expect totals.has("with a changed place {lines.count(line => line.starts_with("== Seed"))}")
    expect totals.has("changed {lines.count(line => line.contains(": from "))}")
    expect crossings > 0 and totals.has("moved across the cutoff {crossings}")
  })
}

const formats: List<(Text, Supplied)> = [
  ("--ties at-best,failures", Supplied {}),
  ("--ties at-best,failures,jumps", Supplied { rules: ["at-best", "failures", "jumps"] }),
  ("--ties none --share-first", Supplied { rules: [], shares_first: true }),
  ("--ties jumps,at-best --top 4", Supplied { rules: ["jumps", "at-best"], top: 4 }),
  ("--ties failures --standard 2.29", Supplied { rules: ["failures"], standard: "2.29" }),
  ("--standard 2.33 --top 6", Supplied { standard: "2.33", top: 6 }),
  ("--top 3 --reserves 3", Supplied { top: 3, reserves: 3 }),
  (
    "--ties none --standard 2.29 --reserves 2",
    Supplied { rules: [], standard: "2.29", reserves: 2 },
  ),
]

test "recount and compare print just what the plain model does" with scenarios {
  (options, supplied) = formats[each(0..formats.size)]
  with_tool(() => {
    heading = plain.heading(supplied)
    var models = List<Model>(), shown = ""
    for seed in 5..25 {
      generated = run_command("generate --seed {seed} --athletes 9").stdout
      model = Model(generated, supplied)
      body = "{model.results()}\n{model.explanations()}"
      expect run_command("recount - {options}", input: generated)
        == CommandResult { exit_code: 0, stdout: "{heading}\n{body}" }
      if model.has_changes() { shown.add("== Seed {seed} ==\n\n{body}\n") }
      models.push(model)
    }

    totals = plain.totals(models, supplied)
    command = "compare --seed 5 --count 20 --athletes 9 {options}"
    expect run_command(command).stdout == "{heading}\n{shown}{totals}"
    expect run_command("{command} --totals-only").stdout == "{heading}\n{totals}"
  })
}

test "the totals are the same with reserves as without" with scenarios {
  with_tool(() => {
    command = "compare --count 20 --top 6 --totals-only"
    expect run_command("{command} --reserves 2").stdout == run_command(command).stdout
      .replace("\n\n", "\nR: reserves, the next 2 in line, ties included.\n\n")
  })
}

test "equals whom late failures had parted share first, with --share-first" with scenarios {
  input = """
    Athlete,2.20,2.25,2.29
    Ada,o,o,xxx
    Bea,o,o,r
    Cy,xo,xxx
    """
  printed = """
    {usual_ties}

    Place  Athlete  Best  2.20  2.25  2.29  Old place  Old number
       =1  Ada      2.25  o     o     xxx   2          22589996
       =1  Bea      2.25  o     o     r     1          22589999
        3  Cy       2.20  xo    xxx         3          22079995

    Ada, 2.25: from 2 to =1
      Was behind, now level with: Bea
        Old: 3 against 0 in failures on the whole card.
             Of those, 3 (xxx at 2.29) against 0 were above 2.25, and shouldn't have mattered.
        New: equal in jumps at the best height (1) and failures up to the best height (0).

    Bea, 2.25: from 1 to =1
      Was ahead of, now level with: Ada
        Old: 0 against 3 in failures on the whole card.
             Of those, 0 against 3 (xxx at 2.29) were above 2.25, and shouldn't have mattered.
        New: equal in jumps at the best height (1) and failures up to the best height (0).
    """
  expect_printed("recount - --share-first", input, printed)
}

test "an added rule breaks a tie that the old module left in the order of the sheet"
    with scenarios {
  input = """
    Athlete,2.20,2.25,2.29
    Ada,o,o,xxx
    Bea,-,o,xxx
    Cy,o,xxx
    """
  printed = """
    Ties: fewest jumps at the best height, then fewest failures up to the best height, then fewest jumps up to the best height.

    Place  Athlete  Best  2.20  2.25  2.29  Old place  Old number
        1  Bea      2.25  -     o     xxx   2          22589996
        2  Ada      2.25  o     o     xxx   1          22589996
        3  Cy       2.20  o     xxx         3          22089996

    Bea, 2.25: from 2 to 1
      Was behind, now ahead of: Ada
        Old: 3 against 3 in failures on the whole card, so the order of the sheet decided.
        New: 1 against 2 in jumps up to the best height.

    Ada, 2.25: from 1 to 2
      Was ahead of, now behind: Bea
        Old: 3 against 3 in failures on the whole card, so the order of the sheet decided.
        New: 2 against 1 in jumps up to the best height.
    """
  expect_printed("recount - --ties at-best,failures,jumps", input, printed)
}

test "with no tie rules, athletes at one height share a place" with scenarios {
  input = """
    Athlete,2.20,2.25,2.29
    Ada,o,o,o
    Bea,o,o,xxx
    Cy,o,xxo,xxx
    """
  printed = """
    Ties: not broken.

    Place  Athlete  Best  2.20  2.25  2.29  Old place  Old number
        1  Ada      2.29  o     o     o     1          22989999
       =2  Bea      2.25  o     o     xxx   2          22589996
       =2  Cy       2.25  o     xxo   xxx   3          22569994

    Bea, 2.25: from 2 to =2
      Was ahead of, now level with: Cy
        Old: 1 against 3 in jumps at the best height.
        New: the same height, and ties aren't broken.

    Cy, 2.25: from 3 to =2
      Was behind, now level with: Bea
        Old: 3 against 1 in jumps at the best height.
        New: the same height, and ties aren't broken.
    """
  expect_printed("recount - --ties none", input, printed)
}

test "generate prints a seed's competition" with scenarios {
  printed = """
    Athlete,2.14,2.19,2.24,2.28,2.31,2.34,2.36
    Goran Okoro,xo,o,xxo,xx-,x,,
    Rafa Farah,o,o,xo,xxx,,,
    Femi Tanaka,-,o,o,o,o,o,or
    Bruno Okoro,o,o,xo,x-,xx,,
    Amara Keller,o,o,o,xx-,x,,
    """
  expect_printed("generate --seed 7 --athletes 5", "", printed)
}

test "compare prints the totals alone, with the moves across a cutoff" with scenarios {
  printed = """
    {usual_ties}
    q: placed in the top 3, ties included.

    Competitions                                     4
      with a changed place                           3
      with a jump-off                                0
    Places                                          20
      changed                                        7
        by failures above the best height            0
        by ties left in the order of the sheet       7
        by tie rules that differ from the old ones   0
      moved across the cutoff                        3
    """
  expect_printed("compare --seed 5 --count 4 --athletes 5 --top 3 --totals-only", "", printed)
}
