// How the command line is read, and when it exits with 2.
import server/scenarios { CommandResult, run_command, write_file }
import ../main { final, usual_ties, with_tool }

const seed1: [u8] = embed "../../examples/seed1.csv"

test "options that are left out have their defaults" with scenarios {
  with_tool(() => {
    expect run_command("generate").stdout.bytes == seed1
    expect run_command("compare")
      == run_command("compare --seed 1 --count 10 --athletes 12 --ties at-best,failures")
    expect run_command("recount --help").stdout.contains("(at-best,failures by default)")
  })
}

test "a missing file or an unknown rule exits with 2" with scenarios {
  with_tool(() => {
    name = each("x", "missing.csv")
    expect run_command("recount {name}")
      == CommandResult { exit_code: 2, stderr: "highjump: \"{name}\": no such file or folder\n" }
    unknown = run_command("recount final.csv --ties at-best,age")
    expect unknown.exit_code == 2 and unknown.stderr.contains("at-best, failures and jumps")
  })
}

test "a cutoff that's out of range exits with 2" with scenarios {
  with_tool(() => {
    for option in ["--standard 228", "--standard 2.285", "--standard 0", "--top 0"] {
      expect run_command("recount final.csv {option}").exit_code == 2
    }
  })
}

test "no competitions, or no athletes, exits with 2" with scenarios {
  with_tool(() => {
    for command in ["compare --count 0", "compare --athletes 0", "generate --athletes 0"] {
      expect run_command(command).exit_code == 2
    }
  })
}

test "the seeds can reach the largest number, but not pass it" with scenarios {
  with_tool(() => {
    expect run_command("compare --seed {Int.max_value()} --count 1").exit_code == 0
    expect run_command("compare --seed {Int.max_value()} --count 2").exit_code == 2
  })
}

// Returns the first word of each of a help page's entries.
fn listed_in(help: Str) -> List<Text> {
  run_command(help).stdout
    .lines()
    .filter(line => line.starts_with("  "))
    .map(line => { "{line.trim().cut(' ').0}" })
}

fn expect_wrong_reserves(ran: CommandResult) {
  (complaint, _) = ran.stderr.cut('\n')
  expect ran.exit_code == 2 and ran.stdout == "" and complaint.contains("--reserves")
}

test "--reserves needs a cutoff, and a whole number that's at least 1" with scenarios {
  with_tool(() => {
    for command in ["recount -", "compare"] {
      expect_wrong_reserves(run_command("{command} --reserves 2", input: final))
      expect_wrong_reserves(run_command("{command} --share-first --reserves 2", input: final))
      for wrong in ["0", "-1", "1.5", "two", ""] {
        expect_wrong_reserves(run_command("{command} --top 2 --reserves {wrong}", input: final))
      }

      expect listed_in("{command} --help").has("--reserves")
    }
  })
}

fn expect_repeated(option: Str, ran: CommandResult) {
  expect ran.exit_code == 2 and ran.stdout == ""
  expect ran.stderr.starts_with("highjump: {option} was given twice")
}

test "two tie rules decide in one --ties, and are refused in two" with scenarios {
  with_tool(() => {
    input = "Athlete,2.20,2.25,2.29\nAda,o,xo,xxx\nBea,xxo,o,xxx\n"
    stdout = """
      {usual_ties}

      Place  Athlete  Best  2.20  2.25  2.29  Old place  Old number
          1  Bea      2.25  xxo   o     xxx   1          22589994
          2  Ada      2.25  o     xo    xxx   2          22579995

      No place changed.

      """
    expect run_command("recount - --ties at-best,failures", input: input)
      == CommandResult { exit_code: 0, stdout }
    expect run_command("recount - --ties at-best,failures,at-best", input: input).stdout
      .contains("1  Bea")
    expect_repeated("--ties", run_command("recount - --ties at-best --ties failures", input: input))
  })
}

test "no command takes any option twice, even with the same value" with scenarios {
  field: List<Str> = ["--seed 3", "--athletes 4"]
  format: List<Str> = [
    "--ties jumps", "--share-first", "--standard 2.29", "--top 8", "--reserves 2",
  ]
  with_tool(() => {
    expect_repeated("--top", run_command("compare --count 2 --top 8 --top=8"))
    expect_repeated("--help", run_command("generate -h --help"))
    for (command, options) in [
      ("recount final.csv", format),
      ("generate", field),
      ("compare", field + format + ["--count 2", "--totals-only"]),
    ] {
      once = "{command} {options.join(" ")}"
      expect run_command(once).exit_code == 0
      for option in options {
        (name, _) = option.cut(' ')
        expect_repeated(name, run_command("{command} {option} {option}"))
        expect_repeated(name, run_command("{once} {option.replace(" ", "=")}"))
      }
    }
  })
}

test "a value or a file's name doesn't count as an option" with scenarios {
  with_tool(() => {
    expect run_command("compare --seed 3 --count 3 --top 3").exit_code == 0
    write_file("--top", final)
    expect run_command("recount --top 3 -- --top") == run_command("recount --top 3 final.csv")
  })
}

// An option that's added to the program has to be added here too. Several share a value.
const samples: List<Text> = [
  "--count 3", "--totals-only", "--seed 3", "--athletes 3", "--ties jumps,jumps", "--share-first",
  "--standard 3", "--top 3", "--reserves 3",
]

test "the help's options are refused just when one is repeated, or --reserves has no cutoff" (
  picks: List<(u8, Bool)>,
) with scenarios {
  with_tool(() => {
    for command in listed_in("--help").filter(word => word != "-h,") {
      names = listed_in("{command} --help").filter(word => word != "-h,")
      var line = copy command, given = List<Text>(), repeated: Text? = none
      for (pick, is_joined) in picks {
        name = names[Int(pick) % names.size]
        sample = samples.first_where(each => each.cut(' ').0 == name) else panic("no sample")
        line.add(" {sample.replace(" ", if is_joined { "=" } else { " " })}")
        if given.has(name) and repeated is none { repeated = name }
        given.push(name)
      }

      ran = run_command(if command == "recount" { "{line} final.csv" } else { line })
      if repeated is some(name) {
        expect_repeated(name, ran)
      } else if given.has("--reserves") and not given.has("--standard") and not given.has("--top") {
        expect_wrong_reserves(ran)
      } else {
        expect ran.exit_code == 0
      }
    }
  })
}
