// How a sheet is cut into rows and cells.
import random
import ../helpers { marks_of }
import ../sheet { read, reading_of }
import ../sheet_reader { BadSheet }
import ./characters { draw_strays, invisibles, spaces }

test "every space and invisible character is left out before an opening quote" {
  strays = Text.from_chars((spaces + invisibles).flat_map(group => group))
  expect read("{strays}\"A, B\",2.00\n\t{strays}\"Ada\",o") == read("A,2.00\nAda,o")
}

test "nothing is left out before a quote that doesn't open a row, or before an unquoted name" {
  name = each("\u{200b}Ada \"Ace\" Lee", "\u{feff}Ada")
  expect read("A,2.00\n{name},o").entries[0].card.name == name
  expect read("A,2.00\n\"Ada\n\u{200b}\",o") fails BadSheet {
    line: 2,
    message: "the name has a control character",
  }

  expect read("A,2.00\nAda, \"o\"") fails BadSheet {
    line: 2,
    message: "'\"o\"' isn't made of the marks o, x, - and r",
  }
}

test "spaces and invisible characters before a row's opening quote never change the answer" (
  seed: Int,
) {
  good_headings = [`A,2.00,2.05`, `"A","2.00","2.05"`, `"",2,2.05`, "\"A,\r\n B\",2,2.05,JO 2.05"]
  bad_headings = [`"2.00","2.05"`, `"A"`, `"A"2.00`]
  good_rows = [
    `"Ada",o`,
    `Ada,xo`,
    `"Lee, Bea",o,xxx`,
    `"Cai ""C"" Wu",`,
    `Dee 6'2",x`,
    `"Eve","o","r"`,
    `""`,
    `" ",,`,
    "",
  ]
  bad_rows = [`"",o`, `"Fay",xxx,o`, `"Gus"`, `"Hal" ,o`, `"Ida,o`, "\"Jo\nKim\",o"]
  var rng = random.new(seed)
  for _ in 0..10 {
    headings: [Str] = if rng.chance(0.8) { good_headings } else { bad_headings }
    var rows: List<Str> = [headings[rng.below(headings.size)]]
    if rng.chance(0.2) { rows.insert(0, `""`) }
    for _ in 0..rng.between(1, 4) {
      choices: [Str] = if rng.chance(0.9) { good_rows } else { bad_rows }
      rows.push(choices[rng.below(choices.size)])
    }

    // After a quote that's left open, no more rows begin.
    var clean = "", strayed = "", is_open = false
    for row in rows {
      ending = ["\n", "\r\n", "\r"][rng.below(3)]
      if row.starts_with("\"") and not is_open { strayed.add(draw_strays(edit rng)) }
      clean.add("{row}{ending}")
      strayed.add("{row}{ending}")
      if row == `"Ida,o` { is_open = true }
    }

    expect reading_of(strayed) == reading_of(clean)
  }
}

test "a row with no comma is reported as that, even if it isn't CSV or shows nothing" {
  expect read("A,2.00\n\"Ada\";o") fails BadSheet {
    line: 2,
    message: "this isn't CSV: ',' expected after '\"', and the row has no comma outside quotes",
  }

  expect read("A,2.00\nAda,o\n\u{200b}") fails BadSheet {
    line: 3,
    message: "the card needs a comma after the name, even if it has no marks",
  }
}

test "a row that isn't CSV is only said to have no comma if all of it has none outside quotes" {
  for (row, lacks_comma) in [
    (`"Ada" o`, true),
    (` "Ada, B" o`, true),
    ("\"Ada,o\nBea,o", true),
    (`"Ada" ,o`, false),
    ("\"Ada\nB\" ,o", false),
    ("\"Ada\" {"B".repeat(200_000)}", false),
  ] {
    expect reading_of("A,2.00\n{row}\n") is :rejected(fault)
      and fault.line == 2
      and fault.message.starts_with("this isn't CSV")
      and fault.message.ends_with("no comma outside quotes") == lacks_comma
  }
}

test "every card keeps its marks, or the first row with no comma outside quotes is rejected" (
  seed: Int,
) {
  var rng = random.new(seed)
  for _ in 0..10 {
    ending = ["\n", "\r\n", "\r"][rng.below(3)]
    (heading, heading_lines) =
      [("A,2,2.05", 1), ("A,2,2.05,JO 2.10", 1), ("\"A,{ending}B\",2,2.05", 2)][rng.below(3)]
    var rows: List<Text> = [heading], cards = List<Text>(), fault: Int? = none
    while fault is none and (cards.is_empty() or rng.chance(0.7)) {
      while rng.chance(0.2) { rows.push(["", " \t", ",,", `""`, ` " "`][rng.below(5)]) }
      name = ["Ada #", "Bea \"B\" #", "\"Lee, #\"", " \"Wu \"\",\"\" #\""][rng.below(4)]
      cells = ["", "o", "xo,xxx", "-,o"][rng.below(4)]
      gap = if rng.chance(0.8) { "," } else { [";", "\t", " ", "", "\u{ff0c}"][rng.below(5)] }
      rows.push("{name.replace("#", "{rows.size}")}{gap}{cells.replace(",", gap)}")
      cards.push(cells)
      if gap != "," { fault = heading_lines + rows.size - 1 }
    }

    // A later mistake doesn't hide it.
    if fault is not none and rng.chance(0.5) { rows.push("Zoe,y") }
    given = read(rows.join(ending)) catch e {
      expect fault == e.line and e.message.contains("comma")
      continue
    }

    expect fault is none
    expect given.entries.map(entry => entry.card.marks) == cards.map(cells => marks_of(cells))
  }
}

test "a cell that's too long for Python's CSV reader is rejected on its own line" {
  expect read("A,2.00\n \"Ada\",o\n{"B".repeat(200_000)},o\nCai,o") fails BadSheet { line: 3, .. }
}
