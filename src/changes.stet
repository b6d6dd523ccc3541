// Finds the places that changed, and traces each to the rivals and the marks that changed it.
import ./countback { Side, Tally, is_ahead, side, usual_rules }
import ./jump_off { outlasts }
import ./old_order {
  check_old_places, count_ahead, has_old_places, old_places_follow_the_old_order, old_side,
  old_tally,
}
import ./recount { Recount, Standing, places_count_the_rivals, rivals_are_treated_fairly }

// Why two athletes aren't in the order that the old module put them in. There can be three causes
// at once: one of the old module's two faults, the supplied rules, and a jump-off.
pub data Causes {
  late_failures: Bool = false,  // the old number counted failures above the best height
  sheet_order: Bool = false,    // the old module left a tie in the order of the sheet
  other_rules: Bool = false,    // the supplied tie rules differ from the old ones
  jump_off: Bool = false,       // a jump-off parted two who were level
}

// A rival whom the athlete no longer stands beside as before. `rival` is an index of the standings.
pub data Shift { rival: Int, was: Side, now: Side, causes: Causes }

// `athlete` is an index of the standings.
pub data Change { athlete: Int, shifts: List<Shift> }

// The old module gave everyone a place of their own, so a tie is a change even at the same number.
fn has_changed(standing: Standing) -> Bool {
  claim result == not (standing.place.number == standing.old_place and not standing.place.is_tied)

  standing.place.number != standing.old_place or standing.place.is_tied
}

// The rivals who went ahead, less those who are no longer ahead.
spec fn places_lost(shifts: [Shift]) -> Int {
  shifts.count(shift => shift.now == :behind) - shifts.count(shift => shift.was == :behind)
}

spec fn accounts_for_move(change: Change, standings: [Standing]) -> Bool {
  standings.get(change.athlete) is some(own)
    and has_changed(own)
    and not change.shifts.is_empty()
    and own.place.number == own.old_place + places_lost(change.shifts)
}

spec fn side_by_place(own: Int, other: Int) -> Side {
  if own < other { :ahead } else if own == other { :level } else { :behind }
}

// Says whether the new places put two athletes in another order than the old places did.
spec fn has_shifted(own: Standing, other: Standing) -> Bool {
  side_by_place(own.old_place, other.old_place)
    != side_by_place(own.place.number, other.place.number)
}

spec fn is_true_shift(shift: Shift, own: Standing, standings: [Standing]) -> Bool {
  standings.get(shift.rival) is some(other)
    and shift.was == side_by_place(own.old_place, other.old_place)
    and shift.now == side_by_place(own.place.number, other.place.number)
    and are_causes(shift.causes, own, other, shift.was, shift.now)
}

// Each rival who shifted is named once, in the order of the sheet, and nobody else is.
spec fn names_the_rivals(change: Change, standings: [Standing]) -> Bool {
  standings.get(change.athlete) is some(own)
    and change.shifts.map(shift => shift.rival)
      == range_list(0, standings.size).filter(rival => has_shifted(own, standings[rival]))
    and every shift in change.shifts { is_true_shift(shift, own, standings) }
}

// Returns the changes in the order of the sheet.
pub fn find(recount: Recount) -> List<Change> {
  spec standings = recount.standings
  claim result.map(change => change.athlete)
    == range_list(0, standings.size).filter(at => has_changed(standings[at]))
  claim every change in result { names_the_rivals(change, standings) }
  claim every change in result { accounts_for_move(change, standings) }
  claim has_old_places(standings)  // It panics otherwise.

  check_old_places(recount.standings)
  var changes = List<Change>()
  for athlete, standing in recount.standings {
    if has_changed(standing) {
      changes.push(Change { athlete, shifts: shifts(recount, athlete) })
    }
  }

  changes
}

fn shifts(recount: Recount, athlete: Int) -> List<Shift> {
  require 0 <= athlete < recount.standings.size
  proved require has_old_places(recount.standings)
  claim names_the_rivals(Change { athlete, shifts: result }, recount.standings)
  claim recount.standings[athlete].place.number
    == recount.standings[athlete].old_place + places_lost(result)
  claim if recount.standings[athlete].place.is_tied { not result.is_empty() }

  standings = recount.standings
  rules = recount.format.rules
  own = standings[athlete]
  var found = List<Shift>()
  for rival, other in standings {
    invariant found.map(shift => shift.rival)
      == range_list(0, rival).filter(each => has_shifted(own, standings[each]))
    invariant every shift in found { is_true_shift(shift, own, standings) }
    invariant places_lost(found)
      == standings[..rival].count(each => each.place.number < own.place.number)
        - count_ahead(standings, athlete, rival)
    invariant if found.is_empty() {
      standings[..rival].count(each => each.place.number == own.place.number)
        <= Int(athlete < rival)
    }

    if rival == athlete { continue }
    was = old_side(standings, athlete, rival)
    by_rules = side(own.tally, other.tally, rules)
    now = if by_rules == :level { jump_off_side(own, other) } else { by_rules }
    prove was == side_by_place(own.old_place, other.old_place) by {
      old_places_follow_the_old_order(standings, athlete, rival)
      old_places_follow_the_old_order(standings, rival, athlete)
    }

    prove by_rules == side_by_place(own.card_place.number, other.card_place.number)
        and now == side_by_place(own.place.number, other.place.number) by {
      rivals_are_treated_fairly(recount, other, own)
    }

    if was != now {
      found.push(Shift { rival, was, now, causes: causes(own, other, was, by_rules, now) })
    }
  }

  proof places_count_the_rivals(recount, own)
  found
}

fn jump_off_side(own: Standing, other: Standing) -> Side {
  if outlasts(own.exit, other.exit) { return :ahead }
  if outlasts(other.exit, own.exit) { :behind } else { :level }
}

// Failures only enter the old comparison between athletes who are level on height and on jumps at
// it.
spec fn are_causes(found: Causes, own: Standing, other: Standing, was: Side, now: Side) -> Bool {
  came_to_failures =
    own.tally.best == other.tally.best and own.tally.jumps_at_best == other.tally.jumps_at_best
  fair_gap = own.tally.failures - other.tally.failures
  old_gap = fair_gap + own.late_failures - other.late_failures
  compare_alike = (fair_gap < 0) == (old_gap < 0) and (fair_gap > 0) == (old_gap > 0)
  usual = usual_side(own.tally, other.tally)
  by_rules = side_by_place(own.card_place.number, other.card_place.number)
  found.late_failures == (came_to_failures and not compare_alike and was != usual)
    and found.sheet_order == (came_to_failures and fair_gap == 0 and old_gap == 0)
    and found.other_rules == (by_rules != usual)
    and found.jump_off == (now != by_rules)
}

// The old module answers for the step from its order to that of the usual rules, the supplied rules
// for the step from there to their own order, and the jump-off for the step to the final one.
fn causes(own: Standing, other: Standing, was: Side, by_rules: Side, now: Side) -> Causes {
  proved require by_rules == side_by_place(own.card_place.number, other.card_place.number)
  claim are_causes(result, own, other, was, now)
  claim if result.late_failures {
    own.tally.best == other.tally.best
      and own.tally.jumps_at_best == other.tally.jumps_at_best
      and own.late_failures != other.late_failures
  }

  by_old_number = side(old_tally(own), old_tally(other), usual_rules)
  usual = side(own.tally, other.tally, usual_rules)
  Causes {
    late_failures: by_old_number != usual and was != usual,
    sheet_order: by_old_number == :level and usual == :level,
    other_rules: by_rules != usual,
    jump_off: now != by_rules,
  }
}

// Where the old module would put an athlete if it had neither of its faults.
spec fn usual_side(own: Tally, other: Tally) -> Side {
  if is_ahead(own, other, usual_rules) { return :ahead }
  if is_ahead(other, own, usual_rules) { :behind } else { :level }
}

// Promise: an explanation blames just what really changed the order.
pub proof fn blame_is_fair(recount: Recount, own: Standing, shift: Shift) {
  require has_old_places(recount.standings), recount.standings.has(own)
  require is_true_shift(shift, own, recount.standings), shift.was != shift.now

  // Nobody changes order with an athlete who cleared another height.
  claim recount.standings[shift.rival].tally.best == own.tally.best

  // Something is always blamed.
  claim shift.causes != Causes {}

  // The usual rules are never blamed, and whenever they turn two athletes around, the recount says
  // that late failures had them the wrong way.
  spec other = recount.standings[shift.rival]
  spec by_rules = side_by_place(own.card_place.number, other.card_place.number)
  claim if recount.format.rules == usual_rules {
    not shift.causes.other_rules and (by_rules == :level or shift.causes.late_failures)
  }

  // The supplied rules are blamed exactly when the usual ones would put the two another way.
  spec usual = usual_side(own.tally, other.tally)
  claim shift.causes.other_rules == (by_rules != usual)

  // The jump-off is the cause exactly when it parted two athletes whom the rules left level.
  claim shift.causes.jump_off == (by_rules == :level and shift.now != :level)
  claim if shift.causes.jump_off { own.takes_part and other.takes_part }

  // The old module is blamed exactly when it had them another way than the usual rules do.
  claim (shift.causes.late_failures or shift.causes.sheet_order) == (shift.was != usual)

  spec athlete = recount.standings.find(own) else 0
  old_places_follow_the_old_order(recount.standings, athlete, shift.rival)
  old_places_follow_the_old_order(recount.standings, shift.rival, athlete)
  rivals_are_treated_fairly(recount, own, recount.standings[shift.rival])
}
