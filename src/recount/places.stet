// Promises to users about the final places, which the cards and the jump-off decide together.
part of recount

// Promise: any two athletes are placed, and go through, as the rules and the jump-off order them.
pub proof fn rivals_are_treated_fairly(recount: Recount, a: Standing, b: Standing) {
  require recount.standings.has(a), recount.standings.has(b)

  spec rules = recount.format.rules
  claim if a.tally.best > b.tally.best { a.place.number < b.place.number }
  claim (a.card_place.number < b.card_place.number) == is_ahead(a.tally, b.tally, rules)
  claim (a.card_place.number == b.card_place.number) == is_equal(a.tally, b.tally, rules)

  // Only a jump-off can separate equals.
  spec are_equal = is_equal(a.tally, b.tally, rules)
  claim (a.place.number < b.place.number)
    == (is_ahead(a.tally, b.tally, rules) or (are_equal and outlasts(a.exit, b.exit)))
  claim (a.place.number == b.place.number) == (are_equal and a.exit == b.exit)
  claim if are_equal and a.exit != b.exit { a.takes_part and b.takes_part }
  claim if a.place.number == b.place.number {
    a.place == b.place and a.is_waiting() == b.is_waiting() and a.qualification == b.qualification
  }

  claim if a.place.number < b.place.number and a.qualification == :out { b.qualification == :out }

  card_places_follow_the_rules(recount, a, b)
  jump_off_harms_nobody(recount, a, b)
  jump_off_harms_nobody(recount, b, a)
  if a.takes_part and b.takes_part {
    lasting_longer_places_better(recount, a, b)
    lasting_longer_places_better(recount, b, a)
  }
}

// A step for the promises about places and about the jump-off.
proof fn card_places_follow_the_rules(recount: Recount, a: Standing, b: Standing) {
  require recount.standings.has(a), recount.standings.has(b)

  spec rules = recount.format.rules
  claim (a.card_place.number < b.card_place.number) == is_ahead(a.tally, b.tally, rules)
  claim (a.card_place.number == b.card_place.number) == is_equal(a.tally, b.tally, rules)
  claim if a.card_place.number == b.card_place.number {
    a.card_place == b.card_place and a.takes_part == b.takes_part
  }

  ranking.places_follow_the_rules(a.tally, b.tally, tallies(recount.standings), rules)
}

// A step for `rivals_are_treated_fairly`.
proof fn lasting_longer_places_better(recount: Recount, a: Standing, b: Standing) {
  require recount.standings.has(a), recount.standings.has(b), a.takes_part, b.takes_part
  claim if outlasts(a.exit, b.exit) { a.place.number < b.place.number }
  claim if a.exit == b.exit { a.place == b.place }
}

// Promise: a place is one more than the number who are placed better, and is tied if someone else
// has it.
pub proof fn places_count_the_rivals(recount: Recount, own: Standing) {
  require recount.standings.has(own)
  claim own.place.number
    == 1 + recount.standings.count(rival => rival.place.number < own.place.number)
  claim own.place.is_tied
    == (recount.standings.count(rival => rival.place.number == own.place.number) > 1)

  spec rules = recount.format.rules
  if own.takes_part {
    prove every rival in recount.standings {
      (rival.place.number < own.place.number)
          == (rival.takes_part and outlasts(rival.exit, own.exit))
        and (rival.place.number == own.place.number)
          == (rival.takes_part and rival.exit == own.exit)
    } by {
      rivals_are_treated_fairly(recount, rival, own)
      card_places_follow_the_rules(recount, rival, own)
    }
  } else {
    prove every rival in recount.standings {
      (rival.place.number < own.place.number) == is_ahead(rival.tally, own.tally, rules)
        and (rival.place.number == own.place.number) == is_equal(rival.tally, own.tally, rules)
    } by {
      rivals_are_treated_fairly(recount, rival, own)
      card_places_follow_the_rules(recount, rival, own)
    }

    tallies_count_alike(recount.standings, own.tally, rules)
  }
}

// A step for `places_count_the_rivals`.
proof fn tallies_count_alike(standings: [Standing], own: Tally, rules: [Rule]) {
  claim tallies(standings).count(rival => is_ahead(rival, own, rules))
    == standings.count(rival => is_ahead(rival.tally, own, rules))
  claim tallies(standings).count(rival => is_equal(rival, own, rules))
    == standings.count(rival => is_equal(rival.tally, own, rules))
}

spec fn is_same_up_to_best(a: Standing, b: Standing) -> Bool {
  best = a.tally.best
  b.tally.best == best
    and a.card.marks.filter(mark => mark.height <= best)
      == b.card.marks.filter(mark => mark.height <= best)
}

// Promise: whatever everyone does above their best heights on the cards, the same jump-off gives
// the same places, and the qualifiers are the same.
pub proof fn late_marks_change_nothing(a: Recount, b: Recount) {
  require a.format == b.format, a.standings.size == b.standings.size
  require every at, own in a.standings { is_same_up_to_best(own, b.standings[at]) }
  require identical(a.rounds, b.rounds)
  require a.rounds.is_empty()
    or every at, own in a.standings { own.card.name == b.standings[at].card.name }
  claim every at, own in a.standings {
    own.place == b.standings[at].place
      and own.is_waiting() == b.standings[at].is_waiting()
      and own.qualification == b.standings[at].qualification
  }

  // The tallies are the same, and they're all that the ranking sees.
  prove every at, own in a.standings { own.tally == b.standings[at].tally } by {
    // Each card is the same up to its best height.
    countback.failures_above_best_are_ignored(own.card, b.standings[at].card, own.tally.best)
  }

  prove tallies(a.standings) == tallies(b.standings)
  prove every at, own in a.standings { own.card_place == b.standings[at].card_place }
  prove every at, own in a.standings { own.takes_part == b.standings[at].takes_part }
  prove every at, own in a.standings { own.exit == b.standings[at].exit }
}
