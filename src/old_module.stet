// Calls the organizers' older module, legacy/highjump.py. old_module.py answers the port.
import ./cards { Mark }

// A card as the old module read and ranked it. Nothing here has been checked against the rules.
pub data OldResult {
  line: Int,
  name: Text,
  marks: List<Mark>,
  score: Int,   // the packed number
  place: Int?,  // none for a card with no clearance
}

pub data BadSheet { line: Int, message: Text }

pub port OldModule {
  // The results are in the order of the sheet. Python can't tell which characters are invisible, so
  // it's given those that the sheet has.
  results(sheet: Str, invisibles: Str) readonly -> List<OldResult> fails BadSheet
}
