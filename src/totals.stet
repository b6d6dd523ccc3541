// Adds up how the two versions differ over many competitions.
import unicode { Align }
import ./changes { Causes, Change }
import ./recount { Format, Recount, has_crossed }

// A place that changed for two causes is counted under both. There's no total for the places that a
// jump-off changed, since no generated competition has its marks.
pub type Totals {
  competitions: Int = 0,
  changed_competitions: Int = 0,
  places: Int = 0,
  changed_places: Int = 0,
  by_late_failures: Int = 0,
  by_sheet_order: Int = 0,
  by_other_rules: Int = 0,
  jump_offs: Int = 0,
  changed_qualifications: Int = 0,
}

pub fn Totals.new() -> Totals { Totals {} }

pub fn Totals.add(edit self, recount: Recount, changes: [Change]) {
  claim @competitions == old @competitions + 1
  claim @changed_competitions == old @changed_competitions + Int(changes.size > 0)
  claim @places == old @places + recount.standings.size
  claim @changed_places == old @changed_places + changes.size
  claim @by_late_failures
    == old @by_late_failures
      + changes.count(change => change.shifts.any(shift => shift.causes.late_failures))
  claim @by_sheet_order
    == old @by_sheet_order
      + changes.count(change => change.shifts.any(shift => shift.causes.sheet_order))
  claim @by_other_rules
    == old @by_other_rules
      + changes.count(change => change.shifts.any(shift => shift.causes.other_rules))
  claim @jump_offs
    == old @jump_offs + Int(any standing in recount.standings { standing.is_waiting() })

  // Both ways count: those who now qualify, and those who no longer do.
  claim @changed_qualifications
    == old @changed_qualifications
      + recount.standings.count(standing => has_crossed(standing, recount.format.cutoff))

  @competitions += 1
  if not changes.is_empty() { @changed_competitions += 1 }
  @places += recount.standings.size
  @changed_places += changes.size
  @by_late_failures += count_blamed_on(changes, causes => causes.late_failures)
  @by_sheet_order += count_blamed_on(changes, causes => causes.sheet_order)
  @by_other_rules += count_blamed_on(changes, causes => causes.other_rules)
  if recount.standings.any(standing => standing.is_waiting()) { @jump_offs += 1 }
  @changed_qualifications += recount.standings.count(
    standing => standing.crossed(recount.format.cutoff)
  )
}

fn count_blamed_on(changes: [Change], has_cause: fn(Causes) -> Bool) -> Int {
  changes.count(change => change.shifts.any(shift => has_cause(shift.causes)))
}

pub fn Totals.text(self, format: Format) -> Text {
  var rows: List<List<Text>> = [
    row("Competitions", @competitions),
    row("  with a changed place", @changed_competitions),
    row("  with a jump-off", @jump_offs),
    row("Places", @places),
    row("  changed", @changed_places),
    row("    by failures above the best height", @by_late_failures),
    row("    by ties left in the order of the sheet", @by_sheet_order),
    row("    by tie rules that differ from the old ones", @by_other_rules),
  ]
  if format.cutoff.is_set() {
    rows.push(row("  moved across the cutoff", @changed_qualifications))
  }

  unicode.format_table(rows, [Align.left, Align.right])
}

fn row(label: Str, count: Int) -> List<Text> { [label, count.with_commas()] }
