// Works out the old module's order from the cards, and checks that its places follow it.
import ./countback { Side, Tally, side, usual_rules }
import ./recount { Standing, splits_failures }

// The old number is the usual countback, but with every failure on the card.
pub fn old_tally(standing: Standing) -> Tally {
  claim result.best == standing.tally.best and result.jumps_at_best == standing.tally.jumps_at_best
  claim if splits_failures(standing) {
    result.failures == standing.card.marks.count(mark => mark.outcome == :failed)
  }

  Tally { ..standing.tally, failures: standing.tally.failures + standing.late_failures }
}

// The old order: the higher packed number, and then the earlier row of the sheet.
spec fn was_ahead(standings: [Standing], a: Int, b: Int) -> Bool {
  first = standings.get(a) else return false
  second = standings.get(b) else return false
  if first.tally.best != second.tally.best { return first.tally.best > second.tally.best }
  if first.tally.jumps_at_best != second.tally.jumps_at_best {
    return first.tally.jumps_at_best < second.tally.jumps_at_best
  }

  gap = first.tally.failures + first.late_failures - second.tally.failures - second.late_failures
  if gap != 0 { gap < 0 } else { a < b }
}

pub fn old_side(standings: [Standing], athlete: Int, rival: Int) -> Side {
  claim result == if was_ahead(standings, rival, athlete) { Side.behind } else { Side.ahead }

  by_number = side(old_tally(standings[athlete]), old_tally(standings[rival]), usual_rules)
  if by_number != :level { by_number } else if rival < athlete { :behind } else { :ahead }
}

// Counts those who were ahead of an athlete in the old order, among the sheet's first few.
pub spec fn count_ahead(standings: [Standing], athlete: Int, among_first: Int) -> Int {
  range_list(0, among_first).count(rival => was_ahead(standings, rival, athlete))
}

pub spec fn has_old_places(standings: [Standing]) -> Bool {
  every at, standing in standings {
    standing.old_place == 1 + count_ahead(standings, at, standings.size)
  }
}

// The old places come from Python, so they can only be checked, and not proved.
pub fn check_old_places(standings: [Standing]) {
  claim has_old_places(standings)

  for athlete, standing in standings {
    if standing.old_place != expected_old_place(standings, athlete) {
      panic("the old module's places aren't the ones that the explanations describe")
    }
  }
}

fn expected_old_place(standings: [Standing], athlete: Int) -> Int {
  require 0 <= athlete < standings.size
  claim result == 1 + count_ahead(standings, athlete, standings.size)

  var place = 1
  for rival in 0..standings.size {
    if old_side(standings, athlete, rival) == :behind { place += 1 }
  }

  place
}

// A step for the proofs in changes.stet.
internal proof fn old_places_follow_the_old_order(standings: [Standing], a: Int, b: Int) {
  require has_old_places(standings), 0 <= a < standings.size, 0 <= b < standings.size
  claim if was_ahead(standings, a, b) { standings[a].old_place < standings[b].old_place }
}
