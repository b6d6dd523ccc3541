// How a jump-off's columns are read. The recount checks what happened in them.
import ../jump_off { Attempt, Round }
import ../sheet { read, reading_of }
import ../sheet_reader { BadSheet }

test "a jump-off's rounds are read in either case, and the old module doesn't see them" {
  given = read("A,2.25,2.29,JO 2.3,jo\u{a0}2.28\nAda,o,xxx,X, o\nBea,o,,x,R\nCai,xxx")
  expect given.rounds == [
    Round { bar: 2.30, marks: Map.of_pairs([("Ada", Attempt.failed), ("Bea", Attempt.failed)]) },
    Round { bar: 2.28, marks: Map.of_pairs([("Ada", Attempt.cleared), ("Bea", Attempt.declined)]) },
  ]
  expect given.entries == read("A,2.25,2.29\nAda,o,xxx\nBea,o\nCai,xxx").entries
}

test "just the final rounds with no marks are left out" {
  heading = "A,2.25,JO 2.29,JO 2.27,JO 2.25,JO 1.00,,"
  expect read("{heading}\nAda,o,,x,,,,").rounds.map(round => round.marks.size) == [0, 1]
  expect read("{heading}\nAda,o") == read("A,2.25\nAda,o")
}

test "from the first JO heading on, every heading is JO and a proper height" {
  bad = each("JO", "jo 229", "JO 2.295", "JO 0", "JO -2.29", "JO high", "JO2.29", "JO: 2.29")
  (start, heading) = each(("", bad), ("JO 2.29,", bad), ("JO 2.29,", "2.31"), ("JO 2.29,", ""))
  expect read("\nA,2.25,{start}{heading},JO 2.27\nAda,o") fails BadSheet {
    line: 2,
    message: "each of the jump-off's columns needs a heading like JO 2.37, and not '{heading}'",
  }
}

test "a jump-off's bar is written just as the old module's heights are" {
  var texts: List<Text> = [""]
  for _ in 0..5 {
    texts = [""] + texts.flat_map(start => ["0", "2", ".", "٢"][..].map(last => start + last))
  }

  for text in texts {
    as_bar = reading_of("A,2.00,JO {text}\nAda,o,o")
    match reading_of("A,{text}\nAda,o") {
      :accepted(plain) => {
        height = plain.entries[0].card.marks[0].height
        expect as_bar is :accepted(jumped) and jumped.rounds[0].bar == height
      }
      :rejected(_) => expect as_bar is :rejected(_)
    }
  }
}

test "the names' heading, or a word that starts with jo, isn't a round" {
  expect read("{each("JO", "JO 2")},2.25\nAda,o") == read("A,2.25\nAda,o")
  expect read("JO 2.29,2.25\nAda,o") fails BadSheet {
    line: 1,
    message: "the names' heading can't end like a height, so 2.29 may need a comma before it",
  }

  expect read("A,2.25,Job\nAda,o") fails BadSheet {
    line: 1,
    message: "'Job' isn't a height in metres, such as 2.25",
  }
}

test "a sheet with a jump-off still needs a height and a card" {
  expect read("A,JO 2.29\nAda,o") fails BadSheet {
    line: 1,
    message: "the first row needs the heights before the jump-off",
  }

  expect read("A,2.25,JO 2.29") fails BadSheet {
    line: 1,
    message: "there are no cards below the heights",
  }

  expect read("") fails BadSheet { line: 1, message: "the sheet is empty" }
}

test "a jump-off's cell is blank or one mark, below a heading" {
  start = "A,2.25,JO 2.29\nAda,o,x\nBea,o"
  cell = each("xo", "xx", "or", "-", "\u{2013}", "0", "\u{200b}")
  expect read("{start},{cell}") fails BadSheet {
    line: 3,
    message: "a jump-off's mark is one o, x or r, and not '{cell}'",
  }

  expect read("{start},x,o") fails BadSheet {
    line: 3,
    message: "the card has marks past the jump-off's last round",
  }
}
