// What `generate` and `compare` print.
import server/scenarios { CommandResult, run_command }
import ../main { expect_printed, lines_of, usual_ties, with_tool }
import ../plain { Model, Supplied }

test "generate prints a seed's competition" with scenarios {
  printed = """
    Athlete,2.14,2.19,2.24,2.28,2.31,2.34,2.36
    Goran Okoro,xo,o,xxo,xx-,x,,
    Rafa Farah,o,o,xo,xxx,,,
    Femi Tanaka,-,o,o,o,o,o,or
    Bruno Okoro,o,o,xo,x-,xx,,
    Amara Keller,o,o,o,xx-,x,,
    """
  expect_printed("generate --seed 7 --athletes 5", "", printed)
}

test "compare prints the totals alone, with the moves across a cutoff" with scenarios {
  printed = """
    {usual_ties}
    q: placed in the top 3, ties included.

    Competitions                                     4
      with a changed place                           3
      with a jump-off                                0
    Places                                          20
      changed                                        7
        by failures above the best height            0
        by ties left in the order of the sheet       7
        by tie rules that differ from the old ones   0
      moved across the cutoff                        3
    """
  expect_printed("compare --seed 5 --count 4 --athletes 5 --top 3 --totals-only", "", printed)
}

test "compare shows a competition just as generate and recount do" with scenarios {
  with_tool(() => {
    generated = run_command("generate --seed 2 --athletes 20").stdout
    recounted = run_command("recount - --top 3", input: generated).stdout
    (_, some(body)) = recounted.cut_text("\n\n") else panic("a blank line ends the heading")
    expect body.contains("shouldn't have mattered")
    expect run_command("compare --count 3 --athletes 20 --top 3").stdout
      .contains("== Seed 2 ==\n\n{body}")
  })
}

test "the totals agree with the explanations" with scenarios {
  with_tool(() => {
    lines = lines_of("compare --count 20 --top 6")
    totals = lines_of("compare --count 20 --top 6 --totals-only")[3..]
    crossings = lines.count(line => line.ends_with(" qualifies"))
    expect lines.last_items(totals.size) == totals and totals[0] == "Competitions 20"
    expect totals.has("with a changed place {lines.count(line => line.starts_with("== Seed"))}")
    expect totals.has("changed {lines.count(line => line.contains(": from "))}")
    expect crossings > 0 and totals.has("moved across the cutoff {crossings}")
  })
}

test "the totals are the same with reserves as without" with scenarios {
  with_tool(() => {
    command = "compare --count 20 --top 6 --totals-only"
    expect run_command("{command} --reserves 2").stdout == run_command(command).stdout
      .replace("\n\n", "\nR: reserves, the next 2 in line, ties included.\n\n")
  })
}

const formats: List<(Text, Supplied)> = [
  ("--ties at-best,failures", Supplied {}),
  ("--ties at-best,failures,jumps", Supplied { rules: ["at-best", "failures", "jumps"] }),
  ("--ties none --share-first", Supplied { rules: [], shares_first: true }),
  ("--ties jumps,at-best --top 4", Supplied { rules: ["jumps", "at-best"], top: 4 }),
  ("--ties failures --standard 2.29", Supplied { rules: ["failures"], standard: "2.29" }),
  ("--standard 2.33 --top 6", Supplied { standard: "2.33", top: 6 }),
  ("--top 3 --reserves 3", Supplied { top: 3, reserves: 3 }),
  (
    "--ties none --standard 2.29 --reserves 2",
    Supplied { rules: [], standard: "2.29", reserves: 2 },
  ),
]

test "recount and compare print just what the plain model does" with scenarios {
  (options, supplied) = formats[each(0..formats.size)]
  with_tool(() => {
    heading = plain.heading(supplied)
    var models = List<Model>(), shown = ""
    for seed in 5..25 {
      generated = run_command("generate --seed {seed} --athletes 9").stdout
      model = Model(generated, supplied)
      body = "{model.results()}\n{model.explanations()}"
      expect run_command("recount - {options}", input: generated)
        == CommandResult { exit_code: 0, stdout: "{heading}\n{body}" }
      if model.has_changes() { shown.add("== Seed {seed} ==\n\n{body}\n") }
      models.push(model)
    }

    totals = plain.totals(models, supplied)
    command = "compare --seed 5 --count 20 --athletes 9 {options}"
    expect run_command(command).stdout == "{heading}\n{shown}{totals}"
    expect run_command("{command} --totals-only").stdout == "{heading}\n{totals}"
  })
}
