// Which names are refused, and which count as the same athlete.
import random { Rng }
import unicode
import ../sheet { read }
import ../sheet_reader { BadSheet }
import ./characters { apostrophes, draw_char, invisibles, spaces }

test "an athlete has one card" {
  expect read("A,2.00\nAda,o\nBea,o\nADA,xo") fails BadSheet {
    line: 4,
    message: "ADA already has a card on line 2",
  }
}

test "a name is the same however its accents were typed" {
  expect read("A,2.00\nBéa,o\n{each("BÉA", "Be\u{301}a")},o") fails BadSheet { line: 3, .. }
  expect read("A,2.00\nBéa,o\nBea,o").entries.size == 2
}

test "every invisible character is ignored, and every kind of space is a space" {
  unseen = Text.from_chars(invisibles.flat_map(group => group))
  blank = Text.from_chars(spaces.flat_map(group => group))
  expect read("A,2.00\nLi Na,o\nL{unseen}i{blank}Na,o") fails BadSheet { line: 3, .. }
  expect read("A,2.00\n{unseen}{blank}{unseen},o") fails BadSheet {
    line: 2,
    message: "the card has no name",
  }
}

test "any two of the four apostrophes are the same, and their lookalikes are not" {
  all = apostrophes.flat_map(group => group)
  (first, second) = (all[each(0..all.size)], all[each(0..all.size)])
  expect read("A,2.00\nO{first}Neil,o\nO{second}Neil,o") fails BadSheet { line: 3, .. }

  // The letter ŉ has an apostrophe in it, which only shows once its case is ignored.
  expect read("A,2.00\nAda \u{149},o\nADA {first}N,o") fails BadSheet { line: 3, .. }

  others = "`\"\u{b4}\u{2bb}\u{2032}".chars.map(other => "O{other}Neil,o\n").join("")
  expect read("A,2.00\nO{first}Neil,o\n{others}").entries.size == 6
}

test "the Turkish dotted and dotless i aren't matched with i and I" {
  expect read("A,2.00\nIŞIK,o\nIşık,o\nİPEK,o\nipek,o").entries.size == 4
}

// Types the same name in another way. An invisible character may even part a letter from its
// accent.
fn retype(name: Str, edit rng: Rng) -> Text {
  cased = [name, unicode.upper(name), unicode.lower(name)][rng.below(3)]
  accented = if rng.chance(0.5) { unicode.nfd(cased) } else { unicode.nfc(cased) }
  var typed = ""
  for char in "{" ".repeat(rng.below(2))}{accented}{" ".repeat(rng.below(2))}".chars {
    for _ in 0..if char == ' ' { rng.between(1, 3) } else { 1 } {
      while rng.chance(0.2) { typed.push_char(draw_char(invisibles, edit rng)) }
      typed.push_char(match char {
        ' ' => draw_char(spaces, edit rng)
        '\'' => draw_char(apostrophes, edit rng)
        else => char
      })
    }
  }

  while rng.chance(0.2) { typed.push_char(draw_char(invisibles, edit rng)) }
  typed
}

// No two of these are the same athlete, and the first is nobody.
const athletes: List<Text> = [
  "", "Li Na", "Lina", "Lin A", "Li-Na", "Na Li", "Li Na 2", "Li Na ²", "Béa Cole", "Bea Cole",
  "Lê Thị Huệ", "Lê Thị Huê", "Jo Strauß", "Νίκος", "우 상혁", "우상혁", "Ada O'Neil", "Ada ONeil",
  "Ada O Neil", "N'Golo D'Ávila",
]

test "a sheet is rejected just when an athlete is on it twice or has no name, however it's typed" (
  seed: Int,
) {
  var rng = random.new(seed)
  for _ in 0..10 {
    var field = List<Text>(), typed = List<Text>(), fault: BadSheet? = none
    for at in 0..rng.between(1, 7) {
      athlete = athletes[rng.below(athletes.size)]
      name = unicode.trim(retype(athlete, edit rng))
      if athlete == "" {
        fault = BadSheet { line: at + 2, message: "the card has no name" }
      } else if field.find(athlete) is some(first) {
        fault = BadSheet { line: at + 2, message: "{name} already has a card on line {first + 2}" }
      }

      field.push(athlete)
      typed.push(name)
      if fault is not none { break }
    }

    given = read("A,2.00\n{typed.map(name => "{name},o\n").join("")}") catch e {
      expect fault == e
      continue
    }

    expect fault is none and given.entries.map(entry => entry.card.name) == typed
  }
}

test "a control character is reported as one, even if it's also a space or invisible" {
  control = each("\t", "\u{85}", "\u{2028}", "\u{61c}", "\u{200e}", "\u{202e}", "\u{2066}")
  name = each("Ada{control} Berg", "\u{200b}{control}\u{200b}")
  expect read("A,2.00\nAda Berg,o\n{name},o") fails BadSheet {
    line: 3,
    message: "the name has a control character",
  }
}

test "a name can't forge a line of the report, or move the cursor" {
  expect read("A,2.00\n\"Ada{each("\n", "\r", "\t", "\u{1b}", "\u{202e}")}Lee\",o") fails BadSheet {
    line: 2,
    message: "the name has a control character",
  }
}
