// Finds the places that changed, and traces each to the rivals and the marks that changed it.
import ./countback { Rule, Tally, is_ahead, is_equal, is_level, usual_rules }
import ./recount { Recount, Standing, tallies }

// Where an athlete stands beside a rival.
pub table Side | words: Str {
  ahead        | "ahead of"
  level        | "level with"
  behind       | "behind"
}

// Why the old module put two athletes in an order that the recount doesn't.
pub table Cause | words: Str {
  late_failures | "failures above the best height"
  sheet_order   | "ties left in the order of the sheet"
  other_rules   | "tie rules that differ from the old ones"
}

// A rival whom the athlete no longer stands beside as before. `rival` is an index of the standings.
pub data Shift { rival: Int, was: Side, now: Side, cause: Cause }

// `athlete` is an index of the standings.
pub data Change { athlete: Int, shifts: List<Shift> }

// The old module gave everyone a place of their own, so a tie is a change even at the same number.
fn has_changed(standing: Standing) -> Bool {
  claim result
    == not (standing.place.number == standing.old_place and standing.place.tie == :untied)

  standing.place.number != standing.old_place or standing.place.tie != :untied
}

// The rivals who went ahead, less those who are no longer ahead.
spec fn places_lost(shifts: [Shift]) -> Int {
  shifts.count(shift => shift.now == :behind) - shifts.count(shift => shift.was == :behind)
}

spec fn accounts_for_move(change: Change, standings: [Standing]) -> Bool {
  standings.get(change.athlete) is some(own)
    and has_changed(own)
    and not change.shifts.is_empty()
    and own.place.number == own.old_place + places_lost(change.shifts)
}

// Returns the changes in the order of the sheet.
pub fn find(recount: Recount) -> List<Change> {
  claim every at, standing in recount.standings {
    if has_changed(standing) {
      any change in result { change.athlete == at }
    }
  }

  claim every change in result { accounts_for_move(change, recount.standings) }

  var changes = List<Change>()
  for athlete, standing in recount.standings {
    if standing.old_place != expected_old_place(recount.standings, athlete) {
      panic("the old module's places aren't the ones that the explanations describe")
    }

    if has_changed(standing) {
      changes.push(Change {
        athlete,
        shifts: shifts(recount.standings, athlete, recount.format.rules),
      })
    }
  }

  changes
}

fn shifts(standings: [Standing], athlete: Int, rules: [Rule]) -> List<Shift> {
  require 0 <= athlete < standings.size
  claim places_lost(result)
    == tallies(standings).count(rival => is_ahead(rival, standings[athlete].tally, rules))
      - were_ahead(standings, athlete, standings.size)
  claim if tallies(standings).count(rival => is_equal(rival, standings[athlete].tally, rules)) > 1 {
    not result.is_empty()
  }

  own = standings[athlete]
  var found = List<Shift>()
  for rival, other in standings {
    invariant places_lost(found)
      == tallies(standings)[..rival].count(each => is_ahead(each, own.tally, rules))
        - were_ahead(standings, athlete, rival)
    invariant if found.is_empty() {
      tallies(standings)[..rival].count(each => is_equal(each, own.tally, rules))
        <= Int(athlete < rival)
    }

    if rival == athlete { continue }
    was = old_side(standings, athlete, rival)
    now = side(own.tally, other.tally, rules)
    if was != now {
      found.push(Shift { rival, was, now, cause: cause(own, other) })
    }
  }

  found
}

fn side(own: Tally, other: Tally, rules: [Rule]) -> Side {
  if is_level(own, other, rules) {
    :level
  } else if is_ahead(other, own, rules) {
    :behind
  } else {
    :ahead
  }
}

// The old number is the usual countback, but with every failure on the card.
pub fn old_tally(standing: Standing) -> Tally {
  Tally { ..standing.tally, failures: standing.tally.failures + standing.late_failures }
}

fn old_side(standings: [Standing], athlete: Int, rival: Int) -> Side {
  by_number = side(old_tally(standings[athlete]), old_tally(standings[rival]), usual_rules)
  if by_number != :level { by_number } else if rival < athlete { :behind } else { :ahead }
}

// How many of the sheet's first athletes were ahead of this one in the old order.
spec fn were_ahead(standings: [Standing], athlete: Int, first: Int) -> Int {
  if not (0 <= athlete < standings.size and 0 < first <= standings.size) { return 0 }
  were_ahead(standings, athlete, first - 1)
    + Int(old_side(standings, athlete, first - 1) == :behind)
}

fn expected_old_place(standings: [Standing], athlete: Int) -> Int {
  require 0 <= athlete < standings.size
  claim result == 1 + were_ahead(standings, athlete, standings.size)

  var place = 1
  for rival in 0..standings.size {
    if old_side(standings, athlete, rival) == :behind { place += 1 }
  }

  place
}

// Failures only enter the old comparison between athletes who are level on height and on jumps at
// it.
spec fn is_cause(cause: Cause, own: Standing, other: Standing) -> Bool {
  came_to_failures =
    own.tally.best == other.tally.best and own.tally.jumps_at_best == other.tally.jumps_at_best
  fair_gap = own.tally.failures - other.tally.failures
  old_gap = fair_gap + own.late_failures - other.late_failures
  compare_alike = (fair_gap < 0) == (old_gap < 0) and (fair_gap > 0) == (old_gap > 0)
  (cause == :late_failures) == (came_to_failures and not compare_alike)
    and (cause == :sheet_order) == (came_to_failures and fair_gap == 0 and old_gap == 0)
}

// Blames the late failures exactly when the old numbers would compare differently without them.
fn cause(own: Standing, other: Standing) -> Cause {
  claim is_cause(result, own, other)
  claim if result == :late_failures {
    own.tally.best == other.tally.best
      and own.tally.jumps_at_best == other.tally.jumps_at_best
      and own.late_failures != other.late_failures
  }

  with_them = side(old_tally(own), old_tally(other), usual_rules)
  without_them = side(own.tally, other.tally, usual_rules)
  if with_them != without_them { return :late_failures }
  if with_them == :level { :sheet_order } else { :other_rules }
}
