// Reads a sheet of cards. It's checked in this order, and the first fault rejects it:
// 1. `decode` checks that it's UTF-8.
// 2. sheet_reader.py checks how all of it is written, partly through the old module.
// 3. `read` checks each card in turn: its name, and then that its marks are legal.
// 4. `Recount.new` checks any jump-off's marks, and then its bars.
import unicode
import ./cards { Card, is_legal }
import ./jump_off { Round }
import ./sheet_reader { BadSheet, SheetReader, OldResult, RawSheet }

// A legal card, with what the old module made of it.
pub data Entry { line: Int, card: Card, old_score: Int, old_place: Int? }

// The jump-off's rounds aren't checked here, since who takes part depends on the options.
pub data Sheet { heading_line: Int, entries: List<Entry>, rounds: List<Round> }

pub fn decode(bytes: [u8]) -> Str {
  if bytes.utf8() is some(text) { return text }

  // As in the old module, a line may also end with a carriage return alone.
  unified = bytes.replace("\r\n", "\n").replace("\r", "\n")
  lines = unified.split('\n').list()
  at = lines.find_where(line => line.utf8() is none) else panic("the fault is on some line")
  fail BadSheet { line: at + 1, message: "the text isn't UTF-8" }
}

// Two names are the same athlete if they have the same key. It's empty if a name shows nothing.
fn athlete_key(name: Str) -> Text {
  // Invisible characters go first, since one can split a run of spaces or an accented letter.
  visible = Text.from_chars(name.chars.filter(char => not unicode.is_default_ignorable(char)))
  key = unicode.name_key(unicode.words(visible).join(" "))

  // Apostrophes go last, since ignoring case turns the letter ŉ into an apostrophe and an n.
  key.replace("\u{2018}", "'").replace("\u{2019}", "'").replace("\u{2bc}", "'")
}

spec fn is_acceptable(found: [OldResult]) -> Bool {
  every at, each in found {
    is_legal(each.marks)
      and not each.name.chars.any(char => char.is_unsafe_to_print())
      and not athlete_key(each.name).is_empty()
      and every earlier in 0..at { athlete_key(found[earlier].name) != athlete_key(each.name) }
  }
}

spec fn is_copy(entries: [Entry], found: [OldResult]) -> Bool {
  entries.size == found.size and every at, entry in entries {
    entry.line == found[at].line
      and entry.card.name == found[at].name
      and entry.card.marks == found[at].marks
      and entry.old_score == found[at].score
      and entry.old_place == found[at].place
  }
}

// Just the final rounds with no marks are left out.
spec fn are_jumped_rounds(kept: [Round], found: [Round]) -> Bool {
  kept.size <= found.size
    and kept == found[..kept.size]
    and not (kept.last() is some(last) and last.marks.is_empty())
    and every round in found[kept.size..] { round.marks.is_empty() }
}

// One bad card rejects the whole sheet, since leaving it out could change everyone else's place.
pub fn read(text: Str) -> Sheet {
  claim before SheetReader.read(sheet, _) { sheet == text }
  claim SheetReader.read.calls.size == 1
  claim if SheetReader.read failed _ { fails }
  claim every SheetReader.read(_, _) returned found {
    succeeds == is_acceptable(found.results)
      and if succeeds {
        is_copy(result.entries, found.results) and are_jumped_rounds(result.rounds, found.rounds)
      }
  }

  invisibles = Text.from_chars(text.chars.filter(char => unicode.is_default_ignorable(char)))
  RawSheet { heading_line, results, rounds } = SheetReader.read(text, invisibles)
  var entries = List<Entry>(), name_lines = Map<Text, Int>()
  for at, found in results {
    invariant is_acceptable(results[..at]) and is_copy(entries, results[..at])
    invariant every done in 0..at { name_lines.has(athlete_key(results[done].name)) }
    invariant every key, _ in name_lines {
      any done in 0..at { athlete_key(results[done].name) == key }
    }

    line = found.line
    if found.name.chars.any(char => char.is_unsafe_to_print()) {
      fail BadSheet { line, message: "the name has a control character" }
    }

    // Explanations refer to athletes by name.
    key = athlete_key(found.name)
    if key.is_empty() { fail BadSheet { line, message: "the card has no name" } }
    if name_lines.get(key) is some(first_line) {
      fail BadSheet { line, message: "{found.name} already has a card on line {first_line}" }
    }

    name_lines[key] = line
    card = Card.new(found.name, found.marks) catch e {
      fail BadSheet { line, message: "{found.name}'s card {e.breach.message}, at {e.height}" }
    }

    entries.push(Entry { line, card, old_score: found.score, old_place: found.place })
  }

  jumped = rounds.find_last_where(round => not round.marks.is_empty()).map(last => last + 1) else 0
  Sheet { heading_line, entries, rounds: rounds[..jumped] }
}
