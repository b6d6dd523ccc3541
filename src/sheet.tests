// These call the real Python module.
import random
import ./helpers { marks_of }
import ./jump_off { Attempt }
import ./sheet/characters { draw_strays, invisibles, spaces }

pub type Reading = accepted(Sheet) | rejected(BadSheet)

pub fn reading_of(text: Str) -> Reading {
  given = read(text) catch e { return :rejected(e) }
  :accepted(given)
}

test "cards come back with their old numbers and places" {
  entries = read("Athlete,2.00,2.05,2.10\nAda,xo,-,xxx\nBéa,,o,r\nCai,xxx\n").entries
  expect entries.map(entry => entry.card.name) == ["Ada", "Béa", "Cai"]
  expect entries[0].card.marks == marks_of("xo,-,xxx")
  expect entries.map(entry => entry.old_score) == [200_7_9995, 205_8_9999, 0]
  expect entries.map(entry => entry.old_place) == [2, 1, none]
}

test "the lowest and highest heights cross from Python exactly" {
  expect read("A,0.01,9.99\nAda,o,o").entries[0].card.marks.map(mark => "{mark.height}")
    == ["0.01", "9.99"]
}

test "the old module's complaints are passed on" {
  expect read("A,2.00\nAda,y") fails BadSheet {
    line: 2,
    message: "'y' isn't made of the marks o, x, - and r",
  }
}

test "a sheet with no jump-off needs a height, a card, and a height above every mark" {
  (text, line, message) = each(
    ("A\nAda", 1, "the first row needs the heights, as in Athlete,2.20,2.25"),
    ("A,2.00", 1, "there are no cards below the heights"),
    ("A,2.00\nAda,o,o", 2, "the card has marks past the last height"),
  )
  expect reading_of(text) == :rejected(BadSheet { line, message })
}

test "a card that the old module accepts is rejected if it continues after three failures" {
  expect read("A,2.00,2.05,2.10\nAda,o\nBea,xx-,x,o") fails BadSheet {
    line: 3,
    message: "Bea's card continues after three consecutive failures, at 2.10",
  }
}

test "the other breaches are each given their own reason" {
  expect read("A,2.00,2.05\nAda,r,o") fails BadSheet {
    line: 2,
    message: "Ada's card continues after a retirement, at 2.05",
  }

  expect read("A,2.00,2.05\nAda,o,ox") fails BadSheet {
    line: 2,
    message: "Ada's card goes back to a height that was already cleared or passed, at 2.05",
  }
}

test "spaces and invisible characters before a row's opening quote never change the answer" (
  seed: Int,
) {
  good_headings = [`A,2.00,2.05`, `"A","2.00","2.05"`, `"",2,2.05`, "\"A,\r\n B\",2,2.05,JO 2.05"]
  bad_headings = [`"2.00","2.05"`, `"A"`, `"A"2.00`]
  good_rows = [
    `"Ada",o`,
    `Ada,xo`,
    `"Lee, Bea",o,xxx`,
    `"Cai ""C"" Wu",`,
    `Dee 6'2",x`,
    `"Eve","o","r"`,
    `""`,
    `" ",,`,
    "",
  ]
  bad_rows = [`"",o`, `"Fay",xxx,o`, `"Gus"`, `"Hal" ,o`, `"Ida,o`, "\"Jo\nKim\",o"]
  var rng = random.new(seed)
  for _ in 0..10 {
    headings: [Str] = if rng.chance(0.8) { good_headings } else { bad_headings }
    var rows: List<Str> = [headings[rng.below(headings.size)]]
    if rng.chance(0.2) { rows.insert(0, `""`) }
    for _ in 0..rng.between(1, 4) {
      choices: [Str] = if rng.chance(0.9) { good_rows } else { bad_rows }
      rows.push(choices[rng.below(choices.size)])
    }

    // After a quote that's left open, no more rows begin.
    var clean = "", strayed = "", is_open = false
    for row in rows {
      ending = ["\n", "\r\n", "\r"][rng.below(3)]
      if row.starts_with("\"") and not is_open { strayed.add(draw_strays(edit rng)) }
      clean.add("{row}{ending}")
      strayed.add("{row}{ending}")
      if row == `"Ida,o` { is_open = true }
    }

    expect reading_of(strayed) == reading_of(clean)
  }
}

test "every space and invisible character is left out before an opening quote" {
  strays = Text.from_chars((spaces + invisibles).flat_map(group => group))
  expect read("{strays}\"A, B\",2.00\n\t{strays}\"Ada\",o") == read("A,2.00\nAda,o")
}

test "nothing is left out before a quote that doesn't open a row, or before an unquoted name" {
  name = each("\u{200b}Ada \"Ace\" Lee", "\u{feff}Ada")
  expect read("A,2.00\n{name},o").entries[0].card.name == name
  expect read("A,2.00\n\"Ada\n\u{200b}\",o") fails BadSheet {
    line: 2,
    message: "the name has a control character",
  }

  expect read("A,2.00\nAda, \"o\"") fails BadSheet {
    line: 2,
    message: "'\"o\"' isn't made of the marks o, x, - and r",
  }
}

test "every card keeps its marks, or the first row with no comma outside quotes is rejected" (
  seed: Int,
) {
  var rng = random.new(seed)
  for _ in 0..10 {
    ending = ["\n", "\r\n", "\r"][rng.below(3)]
    (heading, heading_lines) =
      [("A,2,2.05", 1), ("A,2,2.05,JO 2.10", 1), ("\"A,{ending}B\",2,2.05", 2)][rng.below(3)]
    var rows: List<Text> = [heading], cards = List<Text>(), fault: Int? = none
    while fault is none and (cards.is_empty() or rng.chance(0.7)) {
      while rng.chance(0.2) { rows.push(["", " \t", ",,", `""`, ` " "`][rng.below(5)]) }
      name = ["Ada #", "Bea \"B\" #", "\"Lee, #\"", " \"Wu \"\",\"\" #\""][rng.below(4)]
      cells = ["", "o", "xo,xxx", "-,o"][rng.below(4)]
      gap = if rng.chance(0.8) { "," } else { [";", "\t", " ", "", "\u{ff0c}"][rng.below(5)] }
      rows.push("{name.replace("#", "{rows.size}")}{gap}{cells.replace(",", gap)}")
      cards.push(cells)
      if gap != "," { fault = heading_lines + rows.size - 1 }
    }

    // A later mistake doesn't hide it.
    if fault is not none and rng.chance(0.5) { rows.push("Zoe,y") }
    given = read(rows.join(ending)) catch e {
      expect fault == e.line and e.message.contains("comma")
      continue
    }

    expect fault is none
    expect given.entries.map(entry => entry.card.marks) == cards.map(cells => marks_of(cells))
  }
}

test "a row with no comma is reported as that, even if it isn't CSV or shows nothing" {
  expect read("A,2.00\n\"Ada\";o") fails BadSheet {
    line: 2,
    message: "this isn't CSV: ',' expected after '\"', and the row has no comma outside quotes",
  }

  expect read("A,2.00\nAda,o\n\u{200b}") fails BadSheet {
    line: 3,
    message: "the card needs a comma after the name, even if it has no marks",
  }
}

test "a cell that's too long for Python's CSV reader is rejected on its own line" {
  expect read("A,2.00\n \"Ada\",o\n{"B".repeat(200_000)},o\nCai,o") fails BadSheet { line: 3, .. }
}

// The rule as a judge would put it, on the letters alone.
fn continues_after_three_failures(cells: Str) -> Bool {
  var failures = 0
  for letter in cells.replace(",", "").chars {
    if failures == 3 { return true }
    if letter == 'x' { failures += 1 }
    if letter == 'o' { failures = 0 }
  }

  false
}

test "of all cards over three heights, just those that continue after three failures are rejected" {
  usual = ["", "-", "o", "xo", "xxo", "x", "xx", "xxx", "x-", "xx-"]
  for first in usual {
    for second in usual {
      for last in usual[..] + ["r", "xr", "xxr", "or", "xxxo", "xxxx"] {
        cells = "{first},{second},{last}"
        text = "A,2.00,2.05,2.10\nAda,{cells}"
        if continues_after_three_failures(cells) {
          expect read(text) fails BadSheet { line: 2, .. }
        } else {
          expect read(text).entries.map(entry => entry.card.marks) == [marks_of(cells)]
        }
      }
    }
  }
}

test "one illegal card rejects the sheet wherever it is, even if it has no clearance" {
  at = each(0..=2)
  var rows: List<Text> = ["Ada,o,xxx", "Bea,xxx"]
  rows.insert(at, "Cai,{each("xxx,o", "xx,xx", "r,o", "ox")}")
  _ = read("A,2.00,2.05\n{rows.join("\n")}") catch e {
    expect e.line == at + 2 and e.message.starts_with("Cai's card ")
    return
  }

  panic("the sheet was accepted")
}

test "text that isn't UTF-8 is reported on the same line as any other fault would be" {
  ending = each("\n", "\r\n", "\r")
  start = "A,2.00{ending}Ada,o{ending}B"
  expect read("{start}ea,y{ending}") fails BadSheet { line: 3, .. }
  expect decode(concat([start, [0x8e], "a,o{ending}"])) fails BadSheet { line: 3, .. }
}

test "a jump-off's rounds are read in either case, and the old module doesn't see them" {
  given = read("A,2.25,2.29,JO 2.3,jo\u{a0}2.28\nAda,o,xxx,X, o\nBea,o,,x,R\nCai,xxx")
  expect given.rounds == [
    Round { bar: 2.30, marks: Map.of_pairs([("Ada", Attempt.failed), ("Bea", Attempt.failed)]) },
    Round { bar: 2.28, marks: Map.of_pairs([("Ada", Attempt.cleared), ("Bea", Attempt.declined)]) },
  ]
  expect given.entries == read("A,2.25,2.29\nAda,o,xxx\nBea,o\nCai,xxx").entries
}

test "just the final rounds with no marks are left out" {
  heading = "A,2.25,JO 2.29,JO 2.27,JO 2.25,JO 1.00,,"
  expect read("{heading}\nAda,o,,x,,,,").rounds.map(round => round.marks.size) == [0, 1]
  expect read("{heading}\nAda,o") == read("A,2.25\nAda,o")
}

test "from the first JO heading on, every heading is JO and a proper height" {
  bad = each("JO", "jo 229", "JO 2.295", "JO 0", "JO -2.29", "JO high", "JO2.29", "JO: 2.29")
  (start, heading) = each(("", bad), ("JO 2.29,", bad), ("JO 2.29,", "2.31"), ("JO 2.29,", ""))
  expect read("\nA,2.25,{start}{heading},JO 2.27\nAda,o") fails BadSheet {
    line: 2,
    message: "each of the jump-off's columns needs a heading like JO 2.37, and not '{heading}'",
  }
}

test "a sheet with a jump-off still needs a height and a card" {
  expect read("A,JO 2.29\nAda,o") fails BadSheet {
    line: 1,
    message: "the first row needs the heights before the jump-off",
  }

  expect read("A,2.25,JO 2.29") fails BadSheet {
    line: 1,
    message: "there are no cards below the heights",
  }

  expect read("") fails BadSheet { line: 1, message: "the sheet is empty" }
}

test "the names' heading, or a word that starts with jo, isn't a round" {
  expect read("{each("JO", "JO 2")},2.25\nAda,o") == read("A,2.25\nAda,o")
  expect read("JO 2.29,2.25\nAda,o") fails BadSheet {
    line: 1,
    message: "the names' heading can't end like a height, so 2.29 may need a comma before it",
  }

  expect read("A,2.25,Job\nAda,o") fails BadSheet {
    line: 1,
    message: "'Job' isn't a height in metres, such as 2.25",
  }
}

test "a jump-off's cell is blank or one mark, below a heading" {
  start = "A,2.25,JO 2.29\nAda,o,x\nBea,o"
  cell = each("xo", "xx", "or", "-", "\u{2013}", "0", "\u{200b}")
  expect read("{start},{cell}") fails BadSheet {
    line: 3,
    message: "a jump-off's mark is one o, x or r, and not '{cell}'",
  }

  expect read("{start},x,o") fails BadSheet {
    line: 3,
    message: "the card has marks past the jump-off's last round",
  }
}

// Most of these sheets have another fault, which a later check would find.
test "of several faults, the one reported is the first in the order of the checks" {
  for (text, line, start) in [
    ("2.20,JO x\nAda\n\"Bea\"x,o", 3, "this isn't CSV"),
    ("2.20,JO x\nAda", 1, "the first column is for names"),
    ("A,JO x\nAda", 1, "each of the jump-off's columns needs a heading"),
    ("A,JO 2.30\nAda", 1, "the first row needs the heights before the jump-off"),
    ("A,220,JO x", 1, "each of the jump-off's columns needs a heading"),
    ("A,220,JO 2.30", 1, "'220' isn't a height"),
    ("A,2.20,JO 2.30", 1, "there are no cards"),
    ("A,2.20,JO 2.30\nAda,ox\nBea,y,y,y\nCy", 3, "'y' isn't made of the marks"),
    ("A,2.20,JO 2.30\nAda,ox\nBea,o,y,y\nCy", 3, "the card has marks past the jump-off's"),
    ("A,2.20,JO 2.30\nAda,ox\nBea,o,y\nCy", 3, "a jump-off's mark is one o, x or r"),
    ("A,2.20,JO 2.30\nAda,ox\nBea,o\nCy", 4, "the card needs a comma"),
    ("A,2.20,JO 2.30\nAda,ox\nBea,o\nCy,", 2, "Ada's card goes back"),
  ] {
    expect reading_of(text) is :rejected(fault)
      and fault.line == line
      and fault.message.starts_with(start)
  }
}

test "a row that isn't CSV is only said to have no comma if all of it has none outside quotes" {
  for (row, lacks_comma) in [
    (`"Ada" o`, true),
    (` "Ada, B" o`, true),
    ("\"Ada,o\nBea,o", true),
    (`"Ada" ,o`, false),
    ("\"Ada\nB\" ,o", false),
    ("\"Ada\" {"B".repeat(200_000)}", false),
  ] {
    expect reading_of("A,2.00\n{row}\n") is :rejected(fault)
      and fault.line == 2
      and fault.message.starts_with("this isn't CSV")
      and fault.message.ends_with("no comma outside quotes") == lacks_comma
  }
}

test "a jump-off's bar is written just as the old module's heights are" {
  var texts: List<Text> = [""]
  for _ in 0..5 {
    texts = [""] + texts.flat_map(start => ["0", "2", ".", "٢"][..].map(last => start + last))
  }

  for text in texts {
    as_bar = reading_of("A,2.00,JO {text}\nAda,o,o")
    match reading_of("A,{text}\nAda,o") {
      :accepted(plain) => {
        height = plain.entries[0].card.marks[0].height
        expect as_bar is :accepted(jumped) and jumped.rounds[0].bar == height
      }
      :rejected(_) => expect as_bar is :rejected(_)
    }
  }
}
