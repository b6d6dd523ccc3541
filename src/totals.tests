import ./countback { Rule }
import ./cutoff { Cutoff }
import ./sheet

test "totals count competitions, and each changed place once for each of its causes" {
  var totals = Totals()
  for cards in ["Ada,o,xxx\nBea,o,xxx\nCai,o,r\nDee,xo,xxx\nEve,xxx", "Ada,o,o\nBea,o,xxx"] {
    recounted = Recount(sheet.read("Athlete,2.00,2.05\n{cards}"), Format {})
    totals.add(recounted, changes.find(recounted))
  }

  expect totals == Totals {
    competitions: 2,
    changed_competitions: 1,
    places: 6,
    changed_places: 3,
    by_late_failures: 3,
    by_sheet_order: 2,
    by_other_rules: 0,
    jump_offs: 1,
  }
}

// Returns the places changed by late failures, by the order of the sheet and by other rules.
fn by_cause(cards: Str, rules: [Rule]) -> List<Int> {
  recounted = Recount(sheet.read("Athlete,2.00,2.05,2.10,2.15,2.20\n{cards}"), Format { rules })
  var totals = Totals()
  totals.add(recounted, changes.find(recounted))
  [totals.by_late_failures, totals.by_sheet_order, totals.by_other_rules]
}

test "a swap that only the supplied rules made isn't counted under late failures" {
  cards = "Ada,o,o,o,o,xxx\nBea,-,-,xo,o,xxr"
  expect by_cause(cards, [:jumps_at_best, :failures]) == [0, 0, 0]
  expect by_cause(cards, [:jumps]) == [0, 0, 2]
}

test "an added rule is counted when it decides, as well as the old module's own fault" {
  rules: List<Rule> = [:jumps_at_best, :failures, :jumps]
  expect by_cause("Ada,o,o,xxx\nBea,-,o,xxx", rules) == [0, 2, 2]
  expect by_cause("Ada,o,o,r\nBea,-,o,xxx", rules) == [2, 0, 2]
}

fn crossings(cards: Str, cutoff: Cutoff) -> Int {
  recounted = Recount(sheet.read("Athlete,2.00,2.05,2.10\n{cards}"), Format { cutoff })
  var totals = Totals()
  totals.add(recounted, changes.find(recounted))
  totals.changed_qualifications
}

test "those who no longer qualify moved across the cutoff, as did those who now do" {
  swapped = "Ada,o,o,xxx\nBea,xo,o,r"
  expect crossings(swapped, Cutoff { top: 1 }) == 2
  expect crossings(swapped, Cutoff { top: 2 }) == 0
  expect crossings(swapped, Cutoff { standard: 2.05, top: 1 }) == 0

  // Ada and Bea now share first place, and Cai has lost it.
  expect crossings("Ada,o,o,xxx\nBea,o,o,xxx\nCai,xo,o,r", Cutoff { top: 1 }) == 3
}

test "each total is printed on its own row, and the cutoff's only if there is one" {
  totals = Totals {
    competitions: 1000,
    changed_competitions: 2,
    places: 3,
    changed_places: 4,
    by_late_failures: 5,
    by_sheet_order: 6,
    by_other_rules: 7,
    jump_offs: 8,
    changed_qualifications: 9,
  }

  rows = """
    Competitions                                    1,000
      with a changed place                              2
      with a jump-off                                   8
    Places                                              3
      changed                                           4
        by failures above the best height               5
        by ties left in the order of the sheet          6
        by tie rules that differ from the old ones      7
    """
  expect totals.text(Format {}) == "{rows}\n"
  expect totals.text(Format { cutoff: each(Cutoff { top: 1 }, Cutoff { standard: 2.00 }) })
    == "{rows}\n  moved across the cutoff                           9\n"
}
