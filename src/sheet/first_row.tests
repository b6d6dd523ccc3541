// The first row's heading for the names, which mustn't hide a height.
import random
import ../cards { Height }
import ../sheet { read, reading_of }
import ../sheet_reader { BadSheet }
import ./characters { draw_char, draw_strays, invisibles }

test "a first row that starts with a height is rejected" {
  expect read("\n2.20,2.25,2.29,2.32\nAda,o,o,xxx\nBea,o,xxx") fails BadSheet {
    line: 2,
    message: "the first column is for names, so 2.20 needs a heading before it, as in Athlete,2.20",
  }
}

test "invisible characters don't make a height into the names' heading" {
  unseen = Text.from_chars(invisibles.flat_map(group => group))
  first = each("\u{200b}2.20", "2.\u{200e}20", "{unseen} 2.20 {unseen}")
  expect read("{first},2.25\nAda,{each("o", "o,xxx")}") fails BadSheet {
    line: 1,
    message: "the first column is for names, so 2.20 needs a heading before it, as in Athlete,2.20",
  }

  expect read("{unseen},2.25\nAda,o").entries.size == 1
}

test "of all short headings, just a height or what ends in one with a point is rejected" {
  var headings: List<Text> = [""]
  for _ in 0..5 {
    headings = [""] + headings.flat_map(start => ["A", "2", ".", " "][..].map(last => start + last))
  }

  for heading in headings {
    shown = heading.trim()
    reading = reading_of("{heading},2.50\nAda,o")
    if shown == "2" or shown.ends_with("2.2") or shown.ends_with("2.22") {
      expect reading is :rejected(fault) and fault.message.contains("heading")
    } else {
      expect reading == reading_of("Athlete,2.50\nAda,o")
    }
  }
}

test "no mark is credited to another height than its own, however the first row starts" (
  drawn: List<Height>,
  unreached: u8,
  drops_zeros: Bool,
) {
  var heights = ([Height.units(200)] + drawn).sorted()
  heights.dedup()
  cleared = heights[..heights.size - Int(unreached) % heights.size]
  written = heights.map(height => {
    if drops_zeros { "{height.text().without_trailing_zeros()}" } else { "{height}" }
  })

  rest = "{written.join(",")}\nAda{",o".repeat(cleared.size)}"
  for heading in ["Athlete,", ",", "Group 1,", "2024,"] {
    expect read("{heading}{rest}").entries[0].card.marks.map(mark => mark.height) == cleared
  }

  for start in ["", " ", "\u{feff}", ",,\r\n", "\u{200b}", "\u{feff}\u{feff}\u{a0}\u{ad}"] {
    expect read("{start}{rest}") fails BadSheet { .. }
  }
}

test "no mark moves up a height when the comma after the names' heading is missing" (
  drawn: List<Height>,
  seed: Int,
) {
  var rng = random.new(seed), heights = ([Height.units(200)] + drawn).sorted()
  heights.dedup()
  heading = ["Athlete", "Group 2", "Final 9.1.", "A, B"][rng.below(4)]
  gap = ["", " ", ";", "\t", "\r\n"][rng.below(5)]
  var first = ""
  for char in "{heights[0]}".chars {
    while rng.chance(0.2) { first.push_char(draw_char(invisibles, edit rng)) }
    first.push_char(char)
  }

  cell = "{heading}{gap}{first}{draw_strays(edit rng)}"
  quote = if cell.has(',') or cell.has('\n') or rng.chance(0.3) { "\"" } else { "" }
  rest = heights[1..].map(height => ",{height}").join("")
  expect reading_of("\n{quote}{cell}{quote}{rest}\nAda,o") is :rejected(fault)
    and fault.line == 2
    and fault.message.contains("heading")
}
