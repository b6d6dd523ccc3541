// Adds up how the two versions differ over many competitions.
import unicode { Align }
import ./changes { Cause, Change }
import ./recount { Format, Recount, has_crossed }

pub type Totals {
  competitions: Int = 0,
  changed_competitions: Int = 0,
  places: Int = 0,
  changed_places: Int = 0,
  by_cause: Map<Cause, Int> = Map(),  // A place that changed for two causes is counted under both.
  jump_offs: Int = 0,
  changed_qualifications: Int = 0,
}

pub fn Totals.new() -> Totals { Totals {} }

pub fn Totals.add(edit self, recount: Recount, changes: [Change]) {
  claim @competitions == old @competitions + 1
  claim @changed_competitions == old @changed_competitions + Int(changes.size > 0)
  claim @places == old @places + recount.standings.size
  claim @changed_places == old @changed_places + changes.size
  claim every cause: Cause {
    @by_cause.get(cause) is some(total)
      and total
        == ((old @by_cause).get(cause) else 0)
          + changes.count(change => change.shifts.any(shift => shift.causes.has(cause)))
  }

  claim @jump_offs
    == old @jump_offs + Int(any standing in recount.standings { standing.place.tie == :jump_off })

  // Both ways count: those who now qualify, and those who no longer do.
  claim @changed_qualifications
    == old @changed_qualifications
      + recount.standings.count(standing => has_crossed(standing, recount.format.cutoff))

  @competitions += 1
  if not changes.is_empty() { @changed_competitions += 1 }
  @places += recount.standings.size
  @changed_places += changes.size
  for cause in Cause.all {
    @by_cause.get_or_insert(cause, 0) += changes.count(
      change => change.shifts.any(shift => shift.causes.has(cause))
    )
  }

  if recount.standings.any(standing => standing.place.tie == :jump_off) { @jump_offs += 1 }
  @changed_qualifications += recount.standings.count(
    standing => standing.crossed(recount.format.cutoff)
  )
}

pub fn Totals.text(self, format: Format) -> Text {
  var rows: List<List<Text>> = [
    row("Competitions", @competitions),
    row("  with a changed place", @changed_competitions),
    row("  with a jump-off", @jump_offs),
    row("Places", @places),
    row("  changed", @changed_places),
  ]
  for cause, count in @by_cause { rows.push(row("    by {cause.words}", count)) }
  if format.cutoff.is_set() {
    rows.push(row("  moved across the cutoff", @changed_qualifications))
  }

  unicode.format_table(rows, [Align.left, Align.right])
}

fn row(label: Str, count: Int) -> List<Text> { [label, count.with_commas()] }
