// Checks a sheet's jump-off, and places those who took part in it. ../jump_off.stet has the rules
// of the rounds themselves.
part of recount

spec fn is_legal_jump_off(rounds: [Round], standings: [Standing]) -> Bool {
  has_legal_marks(rounds, tied_names(standings))
    and if tied_best(standings) is some(best) { has_legal_bars(rounds, best) }
}

spec fn tied_names(standings: [Standing]) -> [Text] {
  standings.filter(standing => standing.takes_part).map(standing => standing.card.name)
}

spec fn tied_best(standings: [Standing]) -> Height? {
  standings.filter(standing => standing.takes_part).first()?.tally.best
}

fn check_jump_off(given: Sheet, standings: [Standing]) {
  claim succeeds == is_legal_jump_off(given.rounds, standings)

  tied = standings.filter(standing => standing.takes_part)
  jump_off.check_marks(given.rounds, tied.map(standing => standing.card.name)) catch e {
    entry = given.entries.first_where(each => each.card.name == e.name)
      else panic("every mark is on a card")
    message = "in round {e.round + 1} of the jump-off, {e.name} {e.breach.message}"
    fail BadSheet { line: entry.line, message }
  }

  first = tied.first() else return
  jump_off.check_bars(given.rounds, first.tally.best) catch e {
    message = "in round {e.round + 1} of the jump-off, the bar has to be {e.wanted}"
    fail BadSheet { line: given.heading_line, message }
  }
}

// Those who take part in the jump-off are placed by when they went out, and everyone else by the
// card.
pub spec fn is_settled(own: Standing, standings: [Standing], rounds: [Round]) -> Bool {
  if not own.takes_part {
    return own.exit is none and own.place == own.card_place and not own.is_waiting()
  }

  is_tied = standings.count(rival => rival.takes_part and rival.exit == own.exit) > 1
  own.exit == exit_of(own.card.name, rounds)
    and own.place.number
      == 1 + standings.count(rival => rival.takes_part and outlasts(rival.exit, own.exit))
    and own.place.is_tied == is_tied
    and own.is_waiting() == (is_tied and own.exit is none)
}

spec fn differ_only_in_the_jump_off(after: [Standing], before: [Standing]) -> Bool {
  after.size == before.size and every at, own in after {
    own == Standing { ..before[at], exit: own.exit, place: own.place }
  }
}

fn settle(edit standings: [Standing], rounds: [Round]) {
  proved require every own in standings { own.exit is none and own.place == own.card_place }
  claim differ_only_in_the_jump_off(standings, old standings)
  claim every own in standings { is_settled(own, standings, rounds) }

  exits = jump_off.exits(standings.map(standing => standing.card.name), rounds)
  for at, edit standing in standings {
    invariant standings.size == exits.size and every each, own in standings {
      own == Standing {
        ..(old standings)[each],
        exit: if each < at and own.takes_part { exits[each] } else { none },
      }
    }

    if standing.takes_part { standing.exit = exits[at] }
  }

  field = standings.filter(standing => standing.takes_part).map(standing => standing.exit)
  spec unplaced = standings
  for at, edit standing in standings {
    invariant standings.size == unplaced.size and every each, own in standings {
      own == Standing { ..unplaced[each], place: own.place }
        and if each < at or not own.takes_part { is_settled(own, unplaced, rounds) }
    }

    proof exits_count_alike(unplaced, standing.exit)
    if standing.takes_part { standing.place = jump_off.place(standing.exit, field) }
  }

  prove every own in standings { is_settled(own, standings, rounds) } by {
    same_exits_count_alike(standings, unplaced, own.exit)
  }
}

// A step for `settle`.
proof fn exits_count_alike(standings: [Standing], own: Exit?) {
  spec field = standings.filter(standing => standing.takes_part).map(standing => standing.exit)
  claim field.count(rival => rival == own)
    == standings.count(rival => rival.takes_part and rival.exit == own)
  claim field.count(rival => outlasts(rival, own))
    == standings.count(rival => rival.takes_part and outlasts(rival.exit, own))
}

// A step for `settle`.
proof fn same_exits_count_alike(a: [Standing], b: [Standing], exit: Exit?) {
  require a.size == b.size
  require every at, own in a {
    own.takes_part == b[at].takes_part and own.exit == b[at].exit
  }

  claim a.count(rival => rival.takes_part and rival.exit == exit)
    == b.count(rival => rival.takes_part and rival.exit == exit)
  claim a.count(rival => rival.takes_part and outlasts(rival.exit, exit))
    == b.count(rival => rival.takes_part and outlasts(rival.exit, exit))
}

// A step for `Recount.new`, which checks the jump-off before it settles it.
proof fn same_athletes_take_part(after: [Standing], before: [Standing]) {
  require differ_only_in_the_jump_off(after, before)
  claim tied_names(after) == tied_names(before) and tied_best(after) == tied_best(before)
  decreases after.size

  if not after.is_empty() {
    same_athletes_take_part(after[..after.size - 1], before[..before.size - 1])
  }
}

// Unlike the tally's, this best height includes those cleared in the jump-off.
pub fn Recount.best(self, standing: Standing) -> Height {
  jump_off.best(standing.card.name, standing.tally.best, @rounds)
}

// For two who took part in the jump-off, returns the index of the round where the first went out.
pub fn parting_round(a: Standing, b: Standing) -> Int? {
  if not a.takes_part or not b.takes_part { return none }
  first_out = if outlasts(a.exit, b.exit) { b.exit } else { a.exit }
  first_out?.round
}

// Promise: a jump-off only orders those who tied for first.
pub proof fn jump_off_harms_nobody(recount: Recount, a: Standing, b: Standing) {
  require recount.standings.has(a), recount.standings.has(b)
  claim if not a.takes_part or recount.rounds.is_empty() {
    a.place == a.card_place and a.is_waiting() == a.takes_part
  }

  claim if a.takes_part and not b.takes_part { a.place.number < b.place.number }

  spec standings = recount.standings
  spec rules = recount.format.rules
  if a.takes_part {
    the_tied_take_part(recount, a)
    prove if recount.rounds.is_empty() { a.place == a.card_place } by {
      prove every rival in standings { rival.exit is none }
      prove standings.count(rival => rival.takes_part and rival.exit == a.exit)
        == tallies(standings).count(rival => is_equal(rival, a.tally, rules))
    }

    prove a.place.number <= standings.count(rival => rival.takes_part)
    if not b.takes_part {
      prove b.place.number == 1 + standings.count(rival => is_ahead(rival.tally, b.tally, rules))
      prove every rival in standings {
        not rival.takes_part or is_ahead(rival.tally, b.tally, rules)
      } by {
        card_places_follow_the_rules(recount, rival, b)
      }

      prove standings.count(rival => rival.takes_part)
        <= standings.count(rival => is_ahead(rival.tally, b.tally, rules))
    }
  }
}

// A step for `jump_off_harms_nobody`. Those who take part are just those who are equal with any one
// of them.
proof fn the_tied_take_part(recount: Recount, own: Standing) {
  require recount.standings.has(own), own.takes_part
  claim every rival in recount.standings {
    rival.takes_part == is_equal(rival.tally, own.tally, recount.format.rules)
  } by {
    card_places_follow_the_rules(recount, rival, own)
  }
}

// Promise: two who took part in a jump-off are placed as their marks in it say.
pub proof fn jump_off_follows_the_marks(recount: Recount, a: Standing, b: Standing) {
  require recount.standings.has(a), recount.standings.has(b), a.takes_part, b.takes_part
  require a.place.number <= b.place.number

  // In the round that an explanation quotes, the better place has the better mark, and a shared
  // place has the same. If there's no such round, they're both still waiting.
  claim match parting_round(a, b) {
    some(at) => {
      own = recount.rounds[at].marks.get(a.card.name)
      other = recount.rounds[at].marks.get(b.card.name)
      if a.place.number < b.place.number { is_better(own, other) } else { own == other }
    }
    none => a.place.number == b.place.number
  }

  claim parting_round(a, b) == parting_round(b, a)

  // Nobody is placed behind a lower best.
  claim recount.best(a) >= recount.best(b)

  spec tied = tied_names(recount.standings)
  rivals_are_treated_fairly(recount, a, b)
  rivals_are_treated_fairly(recount, b, a)
  jump_off.exits_follow_the_marks(recount.rounds, tied, a.card.name, b.card.name)
  jump_off.clearances_are_matched(recount.rounds, tied, a.card.name, b.card.name)
}
