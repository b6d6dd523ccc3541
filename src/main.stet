// The command line. This is the only module that reads files or prints.
import cli
import io
import system
import ./cards { Height }
import ./changes
import ./countback { Rule, usual_rules }
import ./cutoff { Cutoff, PlaceCount }
import ./explain
import ./generate { FieldSize }
import ./old_module { BadSheet }
import ./recount { Format, Recount }
import ./report
import ./sheet

// Recounts high jump places from attempt cards, and compares them with the old module's.
data Options { command: Command }

type Command =
  // rank a CSV sheet of cards, and explain what changed
  | recount(sheet: cli.FileOrDash, FormatOptions)
  | generate(FieldOptions)  // print a made-up competition as a CSV sheet

data FieldOptions {
  seed: Int = 1,             // the same seed gives the same competition
  athletes: FieldSize = 12,  // how many take part
}

data FormatOptions {
  // in order, from at-best, failures and jumps, or none
  ties: TieRules = TieRules { rules: usual_rules },
  share_first: Bool,  // share first place, with no jump-off
  standard: Height?,  // qualify everyone who clears this height
  top: PlaceCount?,   // qualify the first N places, with everyone who shares the last
}

Options is cli.Cli { command as "COMMAND" }

FieldOptions is cli.Cli { seed as "--seed N", athletes as "--athletes N" }

FormatOptions is cli.Cli {
  ties as "--ties RULE,...", standard as "--standard METRES", top as "--top N"
}

data TieRules { rules: List<Rule> }

TieRules is Shown {
  fn text(self) -> Text {
    if @rules.is_empty() { "none" } else { @rules.map(rule => rule.word).join(",") }
  }
}

TieRules is FromText {
  misfit = "must be none, or a list of at-best, failures and jumps, with commas between"

  fn read(text: Str) -> TieRules? {
    var rules = List<Rule>()
    if text == "none" { return TieRules { rules } }
    for word in text.split(',') {
      rules.push(try Rule.all.first_where(rule => rule.word == word))
    }

    TieRules { rules }
  }
}

fn FormatOptions.format(self) -> Format {
  Format {
    rules: @ties.rules,
    shares_first: @share_first,
    cutoff: Cutoff { standard: @standard, top: @top },
  }
}

fn recount_sheet(file: cli.FileOrDash, format: Format) {
  bytes = io.reader_or_stdin(file.path()).read_all()
  text = bytes.utf8() else {
    line = 1
      + (bytes.split('\n').list().find_where(row => row.utf8() is none)
        else panic("some line isn't UTF-8"))
    fail BadSheet { line, message: "the text isn't UTF-8" }
  }

  recounted = Recount(sheet.read(text), format)
  Console.print(report.heading(format))
  Console.print(report.results(recounted))
  Console.print(
    explain.changes_text(changes.find(recounted, format.rules), recounted, format).trim_end()
  )
}

fn main() -> u8 {
  options = cli.read<Options>("highjump") catch e { return cli.report(e) }
  match options.command {
    :recount(file, supplied) => recount_sheet(file, supplied.format())
    :generate(field) => Console.print(generate.competition(field.seed, field.athletes).trim_end())
  } catch e {
    return match e {
      BadSheet(bad) =>
        io.report(1, "highjump: line {bad.line}: {system.unquoted_line(bad.message)}")
      io.Error(reason) => io.report(2, "highjump: {reason}")
    }
  }

  0
}
