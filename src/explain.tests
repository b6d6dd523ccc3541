import ./cutoff { Cutoff }
import ./sheet

fn explained(cards: Str, format: Format = Format {}) -> List<Text> {
  recounted = Recount(sheet.read("Athlete,2.00,2.05,2.10,2.15\n{cards}"), format)
  text = changes_text(changes.find(recounted), recounted)
  text.lines().map(line => "{line.trim()}")
}

test "late failures are quoted from the cards" {
  expect explained("Ada,o,o,x-,xx\nBea,xo,o,xr")[..5] == [
    "Ada, 2.05: from 2 to 1",
    "Was behind, now ahead of: Bea",
    "Old: 3 against 2 in failures on the whole card.",
    "Of those, 3 (x- at 2.10, xx at 2.15) against 1 (xr at 2.10) were above 2.05, and shouldn't have mattered.",
    "New: 0 against 1 in failures up to the best height.",
  ]
}

test "failures at the best height, and below it, aren't quoted as late" {
  expect explained("Ada,xo,xxo,-,xxx\nBea,xxo,xxo,r")[..5] == [
    "Ada, 2.05: from 2 to 1",
    "Was behind, now ahead of: Bea",
    "Old: 6 against 4 in failures on the whole card.",
    "Of those, 3 (xxx at 2.15) against 0 were above 2.05, and shouldn't have mattered.",
    "New: 3 against 4 in failures up to the best height.",
  ]
}

test "rivals with the same story are named together" {
  expect explained("Ada,xo,xxx\nBea,xo,xxx\nCai,xo,xxx")[..4] == [
    "Ada, 2.00: from 1 to =1, for a jump-off",
    "Was ahead of, now level with: Bea; Cai",
    "Old: 4 against 4 in failures on the whole card, so the order of the sheet decided.",
    "New: equal in jumps at the best height (2) and failures up to the best height (1).",
  ]
}

test "a change of rules shows the rule that decided each time" {
  cards = "Ada,xxo,o,xxx\nBea,o,xo,xxx"
  expect explained(cards, Format { rules: [:failures] })[..4] == [
    "Bea, 2.05: from 2 to 1",
    "Was behind, now ahead of: Ada",
    "Old: 2 against 1 in jumps at the best height.",
    "New: 1 against 2 in failures up to the best height.",
  ]
  expect explained(cards, Format { rules: [] })[3]
    == "New: the same height, and ties aren't broken."
}

test "a change across the cutoff is pointed out" {
  cards = "Ada,o,o,xxx\nBea,xo,o,r"
  lines = explained(cards, Format { cutoff: Cutoff { top: 1 } })
  expect lines.has("Ada, 2.05: from 2 to 1, and now qualifies")
  expect lines.has("Bea, 2.05: from 1 to 2, and no longer qualifies")
  expect explained(cards, Format { cutoff: Cutoff { standard: 2.05, top: 1 } })
    .has("Bea, 2.05: from 1 to 2")
}

// Ada is ahead by the old rules, whether or not the failures at 2.10 are counted.
test "late failures aren't quoted when the old order was right without them" {
  expect explained("Ada,o,o,xxx\nBea,xo,o,xxr", Format { rules: [] })[..4] == [
    "Ada, 2.05: from 1 to =1, for a jump-off",
    "Was ahead of, now level with: Bea",
    "Old: 3 against 3 in failures on the whole card, so the order of the sheet decided.",
    "New: the same height, and ties aren't broken.",
  ]
}

test "a jump-off leaves the old reasons, and those against anyone who took no part, as they were" {
  cards = "Ada,o,o,xxx,x,o\nBea,o,o,xxx,x,x\nCai,xo,o,r"
  recounted = Recount(sheet.read("Athlete,1.95,2.00,2.05,JO 2.05,JO 2.03\n{cards}"), Format {})
  lines = changes_text(changes.find(recounted), recounted).lines().map(line => "{line.trim()}")
  expect lines[..5] == [
    "Ada, 2.03: from 2 to 1",
    "Was behind, now ahead of: Cai",
    "Old: 3 against 1 in failures on the whole card.",
    "Of those, 3 (xxx at 2.05) against 0 were above 2.00, and shouldn't have mattered.",
    "New: 0 against 1 in failures up to the best height.",
  ]
}
