// Reads a sheet of cards through the old module, and rejects what that lets through.
import unicode
import ./cards { Card }
import ./old_module { BadSheet, OldModule }

// A legal card, with what the old module made of it.
pub data Entry { card: Card, old_score: Int, old_place: Int? }

pub fn decode(bytes: [u8]) -> Str {
  if bytes.utf8() is some(text) { return text }
  lines = bytes.split('\n').list()
  at = lines.find_where(line => line.utf8() is none) else panic("the fault is on some line")
  fail BadSheet { line: at + 1, message: "the text isn't UTF-8" }
}

// One bad card rejects the whole sheet, since leaving it out could change everyone else's place.
pub fn read(text: Str) -> List<Entry> {
  var entries = List<Entry>(), name_lines = Map<Text, Int>()
  for found in OldModule.results(text) {
    line = found.line
    if found.name.chars.any(char => char.is_unsafe_to_print()) {
      fail BadSheet { line, message: "the name has a control character" }
    }

    // Explanations refer to athletes by name.
    first_line = name_lines.get_or_insert(unicode.name_key(found.name), line)
    if first_line != line {
      fail BadSheet { line, message: "{found.name} already has a card on line {first_line}" }
    }

    card = Card.new(found.name, found.marks) catch e {
      fail BadSheet { line, message: "{found.name}'s card {e.breach.message}, at {e.height}" }
    }

    entries.push(Entry { card, old_score: found.score, old_place: found.place })
  }

  entries
}
