import sim
import tasks
import ./countback { Rule }
import ./recount { Format }
import ./sheet

// The athletes are numbered from 0, in the order of their cards.
fn changes_of(cards: [Str], rules: [Rule] = usual_rules) -> List<Change> {
  var text = "Athlete,2.00,2.05,2.10\n"
  for at, cells in cards { text.add("{at},{cells}\n") }
  find(Recount(sheet.read(text), Format { rules }))
}

// The changes when the first two athletes are the only ones to move.
fn pair(was: (Side, Side), now: (Side, Side), causes: Causes) -> List<Change> {
  [
    Change { athlete: 0, shifts: [Shift { rival: 1, was: was.0, now: now.0, causes }] },
    Change { athlete: 1, shifts: [Shift { rival: 0, was: was.1, now: now.1, causes }] },
  ]
}

test "nothing changes when the late failures made no difference" {
  expect changes_of(["o,xxx", "xo,xxx", "xxo,r", "o,o,xxx", "xxx"]) == []
}

test "late failures that reversed two athletes" {
  expect changes_of(["o,o,xxx", "xo,o,r"])
    == pair((:behind, :ahead), (:ahead, :behind), Causes { late_failures: true })
}

test "late failures that split two equals" {
  expect changes_of(["o,r", "o,xxx"])
    == pair((:ahead, :behind), (:level, :level), Causes { late_failures: true })
}

test "late failures that made two numbers equal, which the sheet then put in the wrong order" {
  expect changes_of(["xo,o,xxr", "o,o,xxx"])
    == pair((:ahead, :behind), (:behind, :ahead), Causes { late_failures: true })
}

test "late failures aren't blamed when both athletes had as many" {
  expect changes_of(["o,xxx", "o,x-,xx"])
    == pair((:ahead, :behind), (:level, :level), Causes { sheet_order: true })
}

test "late failures aren't blamed for what the supplied rules changed" {
  expect changes_of(["xxo,o,r", "o,xo,xxx"], [:failures])
    == pair((:ahead, :behind), (:behind, :ahead), Causes { other_rules: true })
}

test "an athlete who passes one rival and is passed by another keeps the place" {
  changes = changes_of(["xxo,o,r", "xo,o,xxr", "o,o,xxx"])
  expect changes.map(change => change.athlete) == [0, 2]
}

test "old places that don't follow from the old numbers are never explained" {
  var given = sheet.read("Athlete,2.00,2.05\nAda,o,xxx\nBea,o,xxx\nCai,xo,xxx\n")
  places = each([2, 1, 3], [1, 1, 3], [1, 3, 2], [1, 2, 4])
  for at, edit entry in given.entries { entry.old_place = places[at] }
  recounted = Recount(given, Format {})
  sim.allow_panics(1)
  expect tasks.isolated(() => find(recounted)) fails tasks.StopReport { .. }
}

test "what a jump-off decided is put down to it, and not to the tie rules" {
  text = "Athlete,2.00,2.05,JO 2.05\nAda,o,xxx,x\nBea,o,xxx,o"
  found = find(Recount(sheet.read(text), Format { rules: each(usual_rules, [], [:jumps]) }))
  expect found
    == pair((:ahead, :behind), (:behind, :ahead), Causes { sheet_order: true, jump_off: true })
}

test "nothing changes when a jump-off ends in the old order" {
  text = "Athlete,2.00,2.05,JO 2.05\nAda,o,xxx,o\nBea,o,xxx,x"
  expect find(Recount(sheet.read(text), Format {})) == []
}
