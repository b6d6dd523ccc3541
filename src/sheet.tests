// Reading the cards, and the order of a sheet's checks. sheet/ has the tests of its other parts.
// They all call the real Python module.
import ./helpers { marks_of }

pub type Reading = accepted(Sheet) | rejected(BadSheet)

pub fn reading_of(text: Str) -> Reading {
  given = read(text) catch e { return :rejected(e) }
  :accepted(given)
}

test "cards come back with their old numbers and places" {
  entries = read("Athlete,2.00,2.05,2.10\nAda,xo,-,xxx\nBéa,,o,r\nCai,xxx\n").entries
  expect entries.map(entry => entry.card.name) == ["Ada", "Béa", "Cai"]
  expect entries[0].card.marks == marks_of("xo,-,xxx")
  expect entries.map(entry => entry.old_score) == [200_7_9995, 205_8_9999, 0]
  expect entries.map(entry => entry.old_place) == [2, 1, none]
}

test "the lowest and highest heights cross from Python exactly" {
  expect read("A,0.01,9.99\nAda,o,o").entries[0].card.marks.map(mark => "{mark.height}")
    == ["0.01", "9.99"]
}

test "the old module's complaints are passed on" {
  expect read("A,2.00\nAda,y") fails BadSheet {
    line: 2,
    message: "'y' isn't made of the marks o, x, - and r",
  }
}

test "a sheet with no jump-off needs a height, a card, and a height above every mark" {
  (text, line, message) = each(
    ("A\nAda", 1, "the first row needs the heights, as in Athlete,2.20,2.25"),
    ("A,2.00", 1, "there are no cards below the heights"),
    ("A,2.00\nAda,o,o", 2, "the card has marks past the last height"),
  )
  expect reading_of(text) == :rejected(BadSheet { line, message })
}

test "text that isn't UTF-8 is reported on the same line as any other fault would be" {
  ending = each("\n", "\r\n", "\r")
  start = "A,2.00{ending}Ada,o{ending}B"
  expect read("{start}ea,y{ending}") fails BadSheet { line: 3, .. }
  expect decode(concat([start, [0x8e], "a,o{ending}"])) fails BadSheet { line: 3, .. }
}

// Most of these sheets have another fault, which a later check would find.
test "of several faults, the one reported is the first in the order of the checks" {
  for (text, line, start) in [
    ("2.20,JO x\nAda\n\"Bea\"x,o", 3, "this isn't CSV"),
    ("2.20,JO x\nAda", 1, "the first column is for names"),
    ("A,JO x\nAda", 1, "each of the jump-off's columns needs a heading"),
    ("A,JO 2.30\nAda", 1, "the first row needs the heights before the jump-off"),
    ("A,220,JO x", 1, "each of the jump-off's columns needs a heading"),
    ("A,220,JO 2.30", 1, "'220' isn't a height"),
    ("A,2.20,JO 2.30", 1, "there are no cards"),
    ("A,2.20,JO 2.30\nAda,ox\nBea,y,y,y\nCy", 3, "'y' isn't made of the marks"),
    ("A,2.20,JO 2.30\nAda,ox\nBea,o,y,y\nCy", 3, "the card has marks past the jump-off's"),
    ("A,2.20,JO 2.30\nAda,ox\nBea,o,y\nCy", 3, "a jump-off's mark is one o, x or r"),
    ("A,2.20,JO 2.30\nAda,ox\nBea,o\nCy", 4, "the card needs a comma"),
    ("A,2.20,JO 2.30\nAda,ox\nBea,o\nCy,", 2, "Ada's card goes back"),
  ] {
    expect reading_of(text) is :rejected(fault)
      and fault.line == line
      and fault.message.starts_with(start)
  }
}

test "a card that the old module accepts is rejected if it continues after three failures" {
  expect read("A,2.00,2.05,2.10\nAda,o\nBea,xx-,x,o") fails BadSheet {
    line: 3,
    message: "Bea's card continues after three consecutive failures, at 2.10",
  }
}

test "the other breaches are each given their own reason" {
  expect read("A,2.00,2.05\nAda,r,o") fails BadSheet {
    line: 2,
    message: "Ada's card continues after a retirement, at 2.05",
  }

  expect read("A,2.00,2.05\nAda,o,ox") fails BadSheet {
    line: 2,
    message: "Ada's card goes back to a height that was already cleared or passed, at 2.05",
  }
}

// The rule as a judge would put it, on the letters alone.
fn continues_after_three_failures(cells: Str) -> Bool {
  var failures = 0
  for letter in cells.replace(",", "").chars {
    if failures == 3 { return true }
    if letter == 'x' { failures += 1 }
    if letter == 'o' { failures = 0 }
  }

  false
}

test "of all cards over three heights, just those that continue after three failures are rejected" {
  usual = ["", "-", "o", "xo", "xxo", "x", "xx", "xxx", "x-", "xx-"]
  for first in usual {
    for second in usual {
      for last in usual[..] + ["r", "xr", "xxr", "or", "xxxo", "xxxx"] {
        cells = "{first},{second},{last}"
        text = "A,2.00,2.05,2.10\nAda,{cells}"
        if continues_after_three_failures(cells) {
          expect read(text) fails BadSheet { line: 2, .. }
        } else {
          expect read(text).entries.map(entry => entry.card.marks) == [marks_of(cells)]
        }
      }
    }
  }
}

test "one illegal card rejects the sheet wherever it is, even if it has no clearance" {
  at = each(0..=2)
  var rows: List<Text> = ["Ada,o,xxx", "Bea,xxx"]
  rows.insert(at, "Cai,{each("xxx,o", "xx,xx", "r,o", "ox")}")
  _ = read("A,2.00,2.05\n{rows.join("\n")}") catch e {
    expect e.line == at + 2 and e.message.starts_with("Cai's card ")
    return
  }

  panic("the sheet was accepted")
}
