// Calls the organizers' older module, legacy/highjump.py. old_module.py answers the port.
import ./cards { Mark }
import ./jump_off { Round }

// A card as the old module read and ranked it. Nothing here has been checked against the rules.
pub data OldResult {
  line: Int,
  name: Text,
  marks: List<Mark>,
  score: Int,   // the packed number
  place: Int?,  // none for a card with no clearance
}

// The results are in the order of the sheet. The old module knows nothing of jump-offs, so it's
// given the sheet without the rounds' columns.
pub data OldSheet { heading_line: Int, results: List<OldResult>, rounds: List<Round> }

pub data BadSheet { line: Int, message: Text }

pub port OldModule {
  // Python can't tell which characters are invisible, so it's given those that the sheet has.
  results(sheet: Str, invisibles: Str) readonly -> OldSheet fails BadSheet
}
