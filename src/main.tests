// Helpers for the tests in commands/, which run the real main, and the real Python module, on a
// simulated machine.
import server/scenarios { CommandResult, run_command, write_file }

pub const final: [u8] = embed "../examples/final.csv"

pub const usual_ties =
  "Ties: fewest jumps at the best height, then fewest failures up to the best height."

// The machine has the sheet final.csv.
pub fn with_tool(scene: fn()) {
  scenarios.run(main, autostart: false, () => {
    write_file("final.csv", final)
    scene()
  })
}

// The command has to print just these lines, and exit with 0.
pub fn expect_printed(arguments: Str, input: Str, lines: Str) {
  with_tool(() => {
    expect run_command(arguments, input: input)
      == CommandResult { exit_code: 0, stdout: "{lines}\n" }
  })
}

pub fn expect_rejected(options: Str, input: Str, complaint: Str) {
  with_tool(() => {
    expect run_command("recount - {options}", input: input)
      == CommandResult { exit_code: 1, stderr: "highjump: {complaint}\n" }
  })
}

// Returns the report's lines with single spaces, so that a test needn't line up its columns.
pub fn lines_of(arguments: Str) -> List<Text> {
  run_command(arguments).stdout.lines().map(line => line.words().list().join(" "))
}
