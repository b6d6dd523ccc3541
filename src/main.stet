// The command line. This is the only module that reads files or prints.
import cli
import io
import system
import ./cards { Height }
import ./changes { Change }
import ./countback { Rule, usual_rules }
import ./cutoff { Cutoff, PlaceCount }
import ./explain
import ./generate { FieldSize }
import ./sheet_reader { BadSheet }
import ./recount { Format, Recount }
import ./report
import ./sheet
import ./totals { Totals }

// Recounts high jump places from attempt cards, and compares them with the old module's.
data Options { command: Command }

type Command =
  // rank a CSV sheet of cards, and explain what changed
  | recount(sheet: cli.FileOrDash, FormatOptions)
  // print a made-up competition as a CSV sheet
  | generate(FieldOptions)
  // recount many made-up competitions, and explain and add up what changed
  | compare(CompareOptions, FieldOptions, FormatOptions)

type CompetitionCount = Int where it >= 1, "must be at least 1"

data CompareOptions {
  count: CompetitionCount = 10,  // how many competitions, with seeds that count up from --seed
  totals_only: Bool,             // leave out the results and the explanations
}

data FieldOptions {
  seed: Int = 1,             // the same seed gives the same competition
  athletes: FieldSize = 12,  // how many take part
}

data FormatOptions {
  // in order, from at-best, failures and jumps, or none
  ties: TieRules = TieRules { rules: usual_rules },
  share_first: Bool,  // share first place, with no jump-off
  standard: Height?,  // qualify everyone who clears this height
  top: PlaceCount?,   // qualify the first N places, with everyone who shares the last
  // mark the next N as reserves, ties included; needs --standard or --top
  reserves: PlaceCount?,
}
  where reserves is none or standard is not none or top is not none,
    "--reserves needs --standard or --top"

Options is cli.Cli { command as "COMMAND" }

CompareOptions is cli.Cli { count as "--count N" }

FieldOptions is cli.Cli { seed as "--seed N", athletes as "--athletes N" }

FormatOptions is cli.Cli {
  ties as "--ties RULE,...",
  standard as "--standard METRES",
  top as "--top N",
  reserves as "--reserves N"
}

data TieRules { rules: List<Rule> }

TieRules is Shown {
  fn text(self) -> Text {
    if @rules.is_empty() { "none" } else { @rules.map(rule => rule.word).join(",") }
  }
}

TieRules is FromText {
  misfit = "must be none, or a list of at-best, failures and jumps, with commas between"

  fn read(text: Str) -> TieRules? {
    var rules = List<Rule>()
    if text == "none" { return TieRules { rules } }
    for word in text.split(',') {
      rules.push(try Rule.all.first_where(rule => rule.word == word))
    }

    TieRules { rules }
  }
}

fn FormatOptions.format(self) -> Format {
  Format {
    rules: @ties.rules,
    shares_first: @share_first,
    cutoff: Cutoff { standard: @standard, top: @top, reserves: @reserves },
  }
}

fn print_recount(recounted: Recount, changed: [Change]) {
  Console.print(report.results(recounted))
  Console.print(explain.changes_text(changed, recounted).trim_end())
}

fn recount_sheet(file: cli.FileOrDash, format: Format) {
  claim before Console.print(_) { sheet.read returned _ and Recount.new returned _ }
  claim before print_recount(shown, explained) {
    (any sheet.read(_) returned given { shown == Recount(given, format) })
      and explained == changes.find(shown)
  }

  bytes = io.reader_or_stdin(file.path()).read_all()
  recounted = Recount(sheet.read(sheet.decode(bytes)), format)
  changed = changes.find(recounted)
  Console.print(report.heading(format))
  print_recount(recounted, changed)
}

// The seeds are consecutive, so that `generate` can print any one of the competitions again.
fn compare(options: CompareOptions, field: FieldOptions, format: Format) {
  last_seed = field.seed.checked_add(options.count - 1)
    else fail cli.invalid("highjump", "--seed is too large for that many competitions")

  Console.print(report.heading(format))
  var totals = Totals()
  for seed in field.seed..=last_seed {
    recounted = Recount(sheet.read(generate.competition(seed, field.athletes)), format) catch e {
      panic("a generated sheet was rejected: {e.message}")
    }

    changed = changes.find(recounted)
    totals.add(recounted, changed)
    if options.totals_only or changed.is_empty() { continue }

    Console.print("== Seed {seed} ==\n")
    print_recount(recounted, changed)
    Console.print("")
  }

  Console.print(totals.text(format).trim_end())
}

// cli.read's own reject_repeats lets a repeated flag through. An argument that starts with two
// dashes is always an option, since a value like that has to be joined to its name.
fn refuse_repeated_options() {
  var given = Set<Text>()
  for argument in Env.args() {
    if argument == "--" { break }
    name: Str = if argument == "-h" { "--help" } else { argument.cut('=').0 }
    if name.starts_with("--") and not given.add(name) {
      fail cli.invalid("highjump", "{system.unquoted_line(name)} was given twice")
    }
  }
}

fn run() {
  refuse_repeated_options()
  match cli.read<Options>("highjump").command {
    :recount(file, supplied) => recount_sheet(file, supplied.format())
    :generate(field) => Console.print(generate.competition(field.seed, field.athletes).trim_end())
    :compare(options, field, supplied) => compare(options, field, supplied.format())
  }
}

fn main() -> u8 {
  claim if sheet.read failed _ or Recount.new failed _ { result == 1 }

  run() catch e {
    return match e {
      cli.Error(usage) => cli.report(usage)
      BadSheet(bad) =>
        io.report(1, "highjump: line {bad.line}: {system.unquoted_line(bad.message)}")
      io.Error(reason) => io.report(2, "highjump: {reason}")
    }
  }

  0
}
