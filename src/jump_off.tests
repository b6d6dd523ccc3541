// Reads rounds such as "oox", which has a letter for each of A, B and C, and a dot for a blank.
fn rounds_of(columns: [Str], bars: [Height] = []) -> List<Round> {
  List.filled_by(columns.size, at => {
    var marks = Map<Text, Attempt>()
    for row, letter in columns[at].char_list() {
      if Attempt.all.first_where(known => known.symbol == "{letter}") is some(mark) {
        marks["{"ABCD".char_list()[row]}"] = mark
      }
    }

    Round { bar: bars.get(at) else 2.29, marks }
  })
}

const three: List<Text> = ["A", "B", "C"]

test "legal marks are accepted, whether or not they decide" {
  for columns in [
    "", "xxx", "ooo xxx oox xo", "rrr", "rxx .xx .rr", "orr", "xrr", ".rr", "oox .r",
  ] {
    expect check_marks(rounds_of(columns.words().list()), three) succeeds
  }
}

test "each illegal mark is traced to its athlete and round" {
  for (columns, breach, name, round) in [
    ("oooo", Breach.not_tied, "D", 0),
    ("oox xxx", Breach.already_out, "C", 1),
    ("rxx rxx", Breach.already_out, "A", 1),
    ("oxx o", Breach.already_won, "A", 1),
    ("xrr . r", Breach.already_won, "A", 2),
    ("rrr x", Breach.already_out, "A", 1),
    ("ox.", Breach.missing, "C", 0),
    ("r..", Breach.missing, "B", 0),
    ("r.x", Breach.missing, "B", 0),
    ("xxx . oxx", Breach.missing, "A", 1),
  ] {
    _ = check_marks(rounds_of(columns.words().list()), three) catch e {
      expect e == IllegalMark { breach, name, round }
      continue
    }

    panic("{columns} was accepted")
  }
}

test "the bar starts anywhere above the tied best" {
  check_bars(rounds_of(["xx"], [each(2.26, 2.29, 9.99)]), 2.25)
  expect check_bars(rounds_of(["xx"], [each(2.25, 2.24)]), 2.25) fails WrongBar { round: 0, .. }
}

test "the bar rises 2 cm after a clearance, and otherwise falls, even below the tied best" {
  check_bars(rounds_of(["xxr", "xx", "oo", "ox"], [2.26, 2.24, 2.22, 2.24]), 2.25)
  expect check_bars(
    rounds_of(["oox", "xx"], [2.29, each(2.27, 2.29, 2.30, 2.32)]),
    2.25,
  ) fails WrongBar { round: 1, wanted: "2 cm above 2.29" }
  expect check_bars(
    rounds_of(["xxr", "xx"], [2.29, each(2.26, 2.28, 2.29, 2.31)]),
    2.25,
  ) fails WrongBar { round: 1, wanted: "2 cm below 2.29" }
}

test "a bar that would leave the range of heights is wrong, and doesn't crash" {
  expect check_bars(rounds_of(["oo", "xx"], [9.99, 9.99]), 2.25) fails WrongBar { round: 1, .. }
  expect check_bars(rounds_of(["xx", "xx"], [0.02, 0.01]), 0.01) fails WrongBar { round: 1, .. }
}

// Returns the places of A, B, C and D, with a question mark for those who are still waiting.
fn places(columns: Str) -> Text {
  field = exits(["A", "B", "C", "D"], rounds_of(columns.words().list()))
  field
    .map(own => {
      reached = place(own, field)
      sign = if is_waiting(own, reached) { "?" } else if reached.is_tied { "=" } else { "" }
      "{sign}{reached.number}"
    })
    .join(" ")
}

test "whoever goes out later places better, and those who go out together share a place" {
  expect places("xxxx ooox oox xo") == "2 1 3 4"
  expect places("oxxx") == "1 =2 =2 =2"
}

test "those who decline go out before those who fail in the same round" {
  expect places("rxor") == "=3 2 1 =3"
}

test "the only one who doesn't decline wins, whatever their cell holds" {
  expect places("rr{each("o", "x", ".")}r") == "=2 =2 1 =2"
}

test "if all who are left decline, they share first" { expect places("xxrx rr.r") == "=1 =1 4 =1" }

test "those who are still in when the marks end are waiting" {
  expect places("") == "?1 ?1 ?1 ?1"
  expect places("xoxo .x.x") == "=3 ?1 =3 ?1"
}

test "the best height is the highest that was cleared, and not the last" {
  rounds = rounds_of(["oo", "xx", "xx", "ox"], [2.26, 2.28, 2.26, 2.24])
  expect best("A", 2.25, rounds) == 2.26 and best("A", 2.25, rounds[1..]) == 2.25
}
