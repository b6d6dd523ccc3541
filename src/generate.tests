import ./sheet

type SmallField = Int where 1 <= it <= 16

// A card is finished by a retirement, or by three failures after its last clearance.
fn is_finished(card: Card) -> Bool {
  symbols = card.marks.map(mark => mark.outcome.symbol).join("")
  symbols.ends_with("r") or symbols.replace("-", "").ends_with("xxx")
}

test "a generated sheet is accepted, and every card on it is finished" (
  seed: Int,
  size: SmallField,
) {
  entries = sheet.read(competition(seed, size)).entries
  expect entries.size == size and entries.all(entry => is_finished(entry.card))
}

test "a field with more athletes than there are names is accepted" {
  expect sheet.read(competition(1, 900)).entries.size == 900
}

test "a seed repeats its competition" {
  expect competition(7, 12) == competition(7, 12) and competition(7, 12) != competition(8, 12)
}

test "competitions have skipped heights, carried failures, retirements and winners who stop" {
  sheets = List.filled_by(40, seed => competition(seed, 12)).join("")
  for cell in ["-", "x-", "xx-", "xxo", "xxx", "r", "xr", "or"] {
    expect sheets.contains(",{cell},") or sheets.contains(",{cell}\n")
  }
}

test "an athlete only stops on a clearance when nobody else goes on to a higher bar" {
  for seed in 0..200 {
    field = sheet.read(competition(seed, 4)).entries.map(entry => entry.card)
    marks = field.flat_map(card => card.marks)
    for card in field {
      last = card.marks[card.marks.size - 1].height
      if card.cell(last).ends_with("or") { expect marks.all(mark => mark.height <= last) }
    }
  }
}
