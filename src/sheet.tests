// These call the real Python module.
import ./cards { Height }
import ./helpers { marks_of }

test "cards come back with their old numbers and places" {
  entries = read("Athlete,2.00,2.05,2.10\nAda,xo,-,xxx\nBéa,,o,r\nCai,xxx\n")
  expect entries.map(entry => entry.card.name) == ["Ada", "Béa", "Cai"]
  expect entries[0].card.marks == marks_of("xo,-,xxx")
  expect entries.map(entry => entry.old_score) == [200_7_9995, 205_8_9999, 0]
  expect entries.map(entry => entry.old_place) == [2, 1, none]
}

test "the lowest and highest heights cross from Python exactly" {
  expect read("A,0.01,9.99\nAda,o,o")[0].card.marks.map(mark => "{mark.height}") == ["0.01", "9.99"]
}

test "a first row that starts with a height is rejected" {
  expect read("\n2.20,2.25,2.29,2.32\nAda,o,o,xxx\nBea,o,xxx") fails BadSheet {
    line: 2,
    message: "the first column is for names, so 2.20 needs a heading before it, as in Athlete,2.20",
  }
}

test "no mark is credited to another height than its own, however the first row starts" (
  drawn: List<Height>,
  unreached: u8,
  drops_zeros: Bool,
) {
  var heights = ([Height.units(200)] + drawn).sorted()
  heights.dedup()
  cleared = heights[..heights.size - Int(unreached) % heights.size]
  written = heights.map(height => {
    if drops_zeros { "{height.text().without_trailing_zeros()}" } else { "{height}" }
  })

  rest = "{written.join(",")}\nAda{",o".repeat(cleared.size)}"
  for heading in ["Athlete,", ",", "Group 1,", "2024,"] {
    expect read("{heading}{rest}")[0].card.marks.map(mark => mark.height) == cleared
  }

  for start in ["", " ", "\u{feff}", ",,\r\n"] {
    expect read("{start}{rest}") fails BadSheet { .. }
  }
}

test "the old module's complaints are passed on" {
  expect read("A,2.00\nAda,y") fails BadSheet {
    line: 2,
    message: "'y' isn't made of the marks o, x, - and r",
  }
}

test "a card that the old module accepts is rejected if it continues after three failures" {
  expect read("A,2.00,2.05,2.10\nAda,o\nBea,xx-,x,o") fails BadSheet {
    line: 3,
    message: "Bea's card continues after three consecutive failures, at 2.10",
  }
}

test "the other breaches are each given their own reason" {
  expect read("A,2.00,2.05\nAda,r,o") fails BadSheet {
    line: 2,
    message: "Ada's card continues after a retirement, at 2.05",
  }

  expect read("A,2.00,2.05\nAda,o,ox") fails BadSheet {
    line: 2,
    message: "Ada's card goes back to a height that was already cleared or passed, at 2.05",
  }
}

test "a name is the same however its accents were typed" {
  expect read("A,2.00\nBéa,o\n{each("BÉA", "Be\u{301}a")},o") fails BadSheet { line: 3, .. }
  expect read("A,2.00\nBéa,o\nBea,o").size == 2
}

test "an athlete has one card" {
  expect read("A,2.00\nAda,o\nBea,o\nADA,xo") fails BadSheet {
    line: 4,
    message: "ADA already has a card on line 2",
  }
}

test "a name can't forge a line of the report, or move the cursor" {
  expect read("A,2.00\n\"Ada{each("\n", "\r", "\t", "\u{1b}", "\u{202e}")}Lee\",o") fails BadSheet {
    line: 2,
    message: "the name has a control character",
  }
}

// The rule as a judge would put it, on the letters alone.
fn continues_after_three_failures(cells: Str) -> Bool {
  var failures = 0
  for letter in cells.replace(",", "").chars {
    if failures == 3 { return true }
    if letter == 'x' { failures += 1 }
    if letter == 'o' { failures = 0 }
  }

  false
}

test "of all cards over three heights, just those that continue after three failures are rejected" {
  usual = ["", "-", "o", "xo", "xxo", "x", "xx", "xxx", "x-", "xx-"]
  for first in usual {
    for second in usual {
      for last in usual[..] + ["r", "xr", "xxr", "or", "xxxo", "xxxx"] {
        cells = "{first},{second},{last}"
        text = "A,2.00,2.05,2.10\nAda,{cells}"
        if continues_after_three_failures(cells) {
          expect read(text) fails BadSheet { line: 2, .. }
        } else {
          expect read(text).map(entry => entry.card.marks) == [marks_of(cells)]
        }
      }
    }
  }
}

test "one illegal card rejects the sheet wherever it is, even if it has no clearance" {
  at = each(0..=2)
  var rows: List<Text> = ["Ada,o,xxx", "Bea,xxx"]
  rows.insert(at, "Cai,{each("xxx,o", "xx,xx", "r,o", "ox")}")
  _ = read("A,2.00,2.05\n{rows.join("\n")}") catch e {
    expect e.line == at + 2 and e.message.starts_with("Cai's card ")
    return
  }

  panic("the sheet was accepted")
}

test "text that isn't UTF-8 is reported on the same line as any other fault would be" {
  ending = each("\n", "\r\n", "\r")
  start = "A,2.00{ending}Ada,o{ending}B"
  expect read("{start}ea,y{ending}") fails BadSheet { line: 3, .. }
  expect decode(concat([start, [0x8e], "a,o{ending}"])) fails BadSheet { line: 3, .. }
}
