// The characters that are hard to see or to tell apart, for the tests in this folder.
import random { Rng }

// These two lists are written out from Unicode's, so that they don't depend on the library. They
// leave out the control characters and the marks that change the direction of text.
pub const spaces = chars_in([
  (0x20, 0x20),
  (0xa0, 0xa0),
  (0x1680, 0x1680),
  (0x2000, 0x200a),
  (0x202f, 0x202f),
  (0x205f, 0x205f),
  (0x3000, 0x3000),
])

pub const invisibles = chars_in([
  (0xad, 0xad),
  (0x34f, 0x34f),
  (0x115f, 0x1160),
  (0x17b4, 0x17b5),
  (0x180b, 0x180f),
  (0x200b, 0x200d),
  (0x2060, 0x2065),
  (0x206a, 0x206f),
  (0x3164, 0x3164),
  (0xfe00, 0xfe0f),
  (0xfeff, 0xfeff),
  (0xffa0, 0xffa0),
  (0xfff0, 0xfff8),
  (0x1bca0, 0x1bca3),
  (0x1d173, 0x1d17a),
  (0xe0000, 0xe0fff),
])

pub const apostrophes = chars_in([(0x27, 0x27), (0x2018, 0x2019), (0x2bc, 0x2bc)])

// Returns a list for each range, so that a draw can favor the short ranges.
fn chars_in(ranges: [(u32, u32)]) -> List<List<Char>> {
  var groups = List<List<Char>>()
  for (first, last) in ranges {
    var group = List<Char>()
    for code in first..=last { group.push(Char.of(code) else panic("a typo")) }
    groups.push(group)
  }

  groups
}

pub fn draw_char(groups: [List<Char>], edit rng: Rng) -> Char {
  group = groups[rng.below(groups.size)]
  group[rng.below(group.size)]
}

pub fn draw_strays(edit rng: Rng) -> Text {
  // A name can't have these inside it, but they're just as hard to see.
  controls = chars_in([(0x9, 0x9), (0xc, 0xc), (0x61c, 0x61c), (0x200e, 0x200f), (0x202a, 0x202e)])
  var strays = ""
  while rng.chance(0.6) {
    strays.push_char(draw_char([spaces, invisibles, controls][rng.below(3)], edit rng))
  }

  strays
}
