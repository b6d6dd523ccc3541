// Reads a sheet's text in Python, where the organizers' older module runs. sheet_reader.py answers
// the port.
import ./cards { Mark }
import ./jump_off { Round }

// A card as the old module read and ranked it. Nothing here has been checked against the rules.
pub data OldResult {
  line: Int,
  name: Text,
  marks: List<Mark>,
  score: Int,   // the packed number
  place: Int?,  // none for a card with no clearance
}

// The results are in the order of the sheet. The old module knows nothing of jump-offs, so it's
// given the sheet without the rounds' columns.
pub data RawSheet { heading_line: Int, results: List<OldResult>, rounds: List<Round> }

pub data BadSheet { line: Int, message: Text }

pub port SheetReader {
  // Python can't tell which characters are invisible, so it's given those that the sheet has.
  read(sheet: Str, invisibles: Str) readonly -> RawSheet fails BadSheet
}
