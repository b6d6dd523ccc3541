// Numbers the reserves, who are next in line after the qualifiers.
part of recount

// Returns a reserve's number in line. It's counted as a place is, so equals share a number, and a
// tie for the last one is never split.
pub fn Recount.reserve(self, own: Standing) -> Int? {
  spec number = 1 + non_qualifiers_ahead(@standings, own)
  claim (result is not none)
    == (own.qualification == :out and @format.cutoff.reserves is some(last) and number <= last)
  claim if result is some(given) { given == number }

  wanted = try @format.cutoff.reserves
  if own.qualification != :out { return none }
  ahead =
    @standings.count(rival => rival.qualification == :out and rival.place.number < own.place.number)
  if ahead < wanted { ahead + 1 } else { none }
}

spec fn non_qualifiers_ahead(standings: [Standing], own: Standing) -> Int {
  standings.count(rival => rival.qualification == :out and rival.place.number < own.place.number)
}

// Promise: reserves are called up in the order of the places.
pub proof fn reserves_are_fair(recount: Recount, a: Standing, b: Standing) {
  require recount.standings.has(a), recount.standings.has(b)

  // Equals are never split.
  claim if is_equal(a.tally, b.tally, recount.format.rules) and recount.format.cutoff.is_set() {
    recount.reserve(a) == recount.reserve(b)
  }

  // A reserve is behind every qualifier, and so is never one.
  claim if a.qualification != :out and recount.reserve(b) is not none {
    a.place.number < b.place.number
  }

  // Nobody is passed over for an athlete who placed worse.
  claim if a.place.number < b.place.number and recount.reserve(b) is some(later) {
    a.qualification != :out or (recount.reserve(a) is some(sooner) and sooner < later)
  }

  rivals_are_treated_fairly(recount, a, b)
}

// Promise: nobody with a place is left unmarked until there are as many reserves as were asked for.
pub proof fn reserves_are_enough(recount: Recount, own: Standing) {
  require recount.standings.has(own), own.qualification == :out, recount.reserve(own) is none
  claim if recount.format.cutoff.reserves is some(wanted) {
    recount.standings.count(rival => recount.reserve(rival) is not none) >= wanted
  }

  decreases own.place.number

  spec unmarked = recount.standings.find_where(
    rival => rival.qualification == :out
      and rival.place.number < own.place.number
      and recount.reserve(rival) is none
  )
  if unmarked is some(at) { reserves_are_enough(recount, recount.standings[at]) }
}

// Promise: two recounts of one sheet, which differ only in the reserves that were asked for, give
// everyone the same place and the same Q or q.
pub proof fn reserves_change_nothing(a: Recount, b: Recount, entries: [Entry]) {
  require lists_everyone(a, entries), lists_everyone(b, entries), identical(a.rounds, b.rounds)
  require a.format == Format {
    ..b.format,
    cutoff: Cutoff { ..b.format.cutoff, reserves: a.format.cutoff.reserves },
  }

  claim a.standings == b.standings and a.no_marks == b.no_marks

  prove a.standings.size == b.standings.size
  prove every at, own in a.standings { own.card == b.standings[at].card }
  prove tallies(a.standings) == tallies(b.standings)
  prove every at, own in a.standings { own.card_place == b.standings[at].card_place }
  prove every at, own in a.standings { own.takes_part == b.standings[at].takes_part }
  prove every at, own in a.standings { own.exit == b.standings[at].exit }
  prove every at, own in a.standings { own.place == b.standings[at].place }
}
