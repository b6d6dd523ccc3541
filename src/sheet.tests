// These call the real Python module.
import ./helpers { marks_of }

test "cards come back with their old numbers and places" {
  entries = read("Athlete,2.00,2.05,2.10\nAda,xo,-,xxx\nBéa,,o,r\nCai,xxx\n")
  expect entries.map(entry => entry.card.name) == ["Ada", "Béa", "Cai"]
  expect entries[0].card.marks == marks_of("xo,-,xxx")
  expect entries.map(entry => entry.old_score) == [200_7_9995, 205_8_9999, 0]
  expect entries.map(entry => entry.old_place) == [2, 1, none]
}

test "the lowest and highest heights cross from Python exactly" {
  expect read("A,0.01,9.99\nAda,o,o")[0].card.marks.map(mark => "{mark.height}") == ["0.01", "9.99"]
}

test "the old module's complaints are passed on" {
  expect read("A,2.00\nAda,y") fails BadSheet {
    line: 2,
    message: "'y' isn't made of the marks o, x, - and r",
  }
}

test "a card that the old module accepts is rejected if it continues after three failures" {
  expect read("A,2.00,2.05,2.10\nAda,o\nBea,xx-,x,o") fails BadSheet {
    line: 3,
    message: "Bea's card continues after three consecutive failures, at 2.10",
  }
}

test "an athlete has one card" {
  expect read("A,2.00\nAda,o\nBea,o\nADA,xo") fails BadSheet {
    line: 4,
    message: "ADA already has a card on line 2",
  }
}

test "a name can't forge a line of the report, or move the cursor" {
  expect read("A,2.00\n\"Ada{each("\n", "\r", "\t", "\u{1b}", "\u{202e}")}Lee\",o") fails BadSheet {
    line: 2,
    message: "the name has a control character",
  }
}
