import ./sheet

test "totals count competitions, and each changed place once for each of its causes" {
  var totals = Totals()
  for cards in ["Ada,o,xxx\nBea,o,xxx\nCai,o,r\nDee,xo,xxx\nEve,xxx", "Ada,o,o\nBea,o,xxx"] {
    recounted = Recount(sheet.read("Athlete,2.00,2.05\n{cards}"), Format {})
    totals.add(recounted, changes.find(recounted))
  }

  expect totals == Totals {
    competitions: 2,
    changed_competitions: 1,
    places: 6,
    changed_places: 3,
    by_cause: Map.of_pairs([
      (Cause.late_failures, 3),
      (Cause.sheet_order, 2),
      (Cause.other_rules, 0),
    ]),
    jump_offs: 1,
  }
}
