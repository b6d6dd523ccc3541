// Words the changed places. In each pair of numbers, the athlete's comes before the rival's.
import ./cards { Height, Mark }
import ./changes { Change, Shift }
import ./countback { Rule, Tally, deciding_rule, usual_rules }
import ./old_order { old_tally }
import ./recount { Format, Recount, Standing, parting_round }
import ./report { place_text }

pub fn changes_text(changes: [Change], recount: Recount) -> Text {
  if changes.is_empty() { return "No place changed.\n" }
  by_place = changes.sorted_by(change => recount.standings[change.athlete].place.number)
  by_place.map(change => change_text(change, recount)).join("\n")
}

fn change_text(change: Change, recount: Recount) -> Text {
  own = recount.standings[change.athlete]
  var text = "{own.card.name}, {recount.best(own)}: from {own.old_place} to {place_text(own.place)}"
  text.add("{consequence(own, recount.format)}\n")

  // Rivals for whom the whole story is the same are named together.
  var rivals = Map<(Text, Text), List<Text>>()
  for shift in change.shifts {
    other = recount.standings[shift.rival]
    reasons =
      "    Old: {old_reason(own, other, shift)}\n    New: {new_reason(own, other, recount)}\n"
    rivals.get_or_insert(("Was {shift.was.words}, now {shift.now.words}", reasons), [])
      .push(other.card.name)
  }

  for (movement, reasons), names in rivals {
    text.add("  {movement}: {names.join("; ")}\n{reasons}")
  }

  text
}

fn consequence(own: Standing, format: Format) -> Str {
  if own.is_waiting() { return ", for a jump-off" }
  if not own.crossed(format.cutoff) { return "" }
  if own.qualification == :out { ", and no longer qualifies" } else { ", and now qualifies" }
}

fn old_reason(own: Standing, other: Standing, shift: Shift) -> Text {
  mine = old_tally(own)
  theirs = old_tally(other)
  decided = match deciding_rule(mine, theirs, usual_rules) {
    none => "{mine.failures} against {theirs.failures} in failures on the whole card, so the order of the sheet decided."
    some(:failures) => "{mine.failures} against {theirs.failures} in failures on the whole card."
    some(rule) => "{counts(mine, theirs, rule)}."
  }

  if not shift.causes.late_failures { return decided }
  "{decided}\n         Of those, {late(own)} against {late(other)} were above {own.tally.best}, and shouldn't have mattered."
}

// Quotes the cells above the best height that have a failure, as in "3 (x- at 2.32, xx at 2.35)".
fn late(standing: Standing) -> Text {
  cells = late_heights(standing).map(height => "{standing.card.cell(height)} at {height}")
  if cells.is_empty() { "0" } else { "{standing.late_failures} ({cells.join(", ")})" }
}

fn late_heights(standing: Standing) -> List<Height> {
  // No failure that counted is ever quoted as one that shouldn't have.
  claim every height in result {
    height > standing.tally.best and standing.card.marks.has(Mark { height, outcome: :failed })
  }

  // Every other failure is quoted, and each height comes once, in rising order.
  claim every mark in standing.card.marks {
    mark.outcome != :failed or mark.height <= standing.tally.best or result.has(mark.height)
  }

  claim every at in 1..result.size { result[at - 1] < result[at] }

  failures = standing.card.marks.filter(
    mark => mark.outcome == :failed and mark.height > standing.tally.best
  )
  var heights = failures.map(mark => mark.height).sorted()
  heights.dedup()
  heights
}

fn new_reason(own: Standing, other: Standing, recount: Recount) -> Text {
  at = parting_round(own, other)
    else return rules_reason(own.tally, other.tally, recount.format.rules)
  round = recount.rounds[at]
  mine = round.cell(own.card.name) else "no jump"
  theirs = round.cell(other.card.name) else "no jump"
  "{mine} against {theirs} in round {at + 1} of the jump-off, at {round.bar}."
}

fn rules_reason(own: Tally, other: Tally, rules: [Rule]) -> Text {
  if deciding_rule(own, other, rules) is some(rule) { return "{counts(own, other, rule)}." }
  if rules.is_empty() { return "the same height, and ties aren't broken." }
  "equal in {rules.map(rule => "{rule.counts} ({own.count(rule)})").join(" and ")}."
}

fn counts(own: Tally, other: Tally, rule: Rule) -> Text {
  "{own.count(rule)} against {other.count(rule)} in {rule.counts}"
}
