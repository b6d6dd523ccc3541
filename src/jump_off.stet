// The jump-off, which orders the athletes who tied for first.
import ./cards { Height }
import ./ranking { Place }

pub table Attempt | symbol: Str {
  cleared         | "o"
  failed          | "x"
  declined        | "r"
}

// The marks are listed by the athlete's name, in the order of the sheet. A blank cell has none.
pub data Round { bar: Height, marks: Map<Text, Attempt> }

// Returns none for a blank cell.
pub fn Round.cell(self, name: Str) -> Str? { @marks.get(name)?.symbol }

fn Round.has_clearance(self) -> Bool { @marks.any((_, mark) => mark == :cleared) }

// Says whether a mark ends an athlete's jump-off. Someone who's left alone by the others' declining
// stays in whatever their cell holds, since nobody else can have cleared.
table puts_out(mark: Attempt?, has_clearance: Bool) -> Bool {
  some(:declined) | _    => true
  some(:failed)   | true => true
  _               | _    => false
}

pub spec fn is_cleared(round: Round) -> Bool {
  any _, mark in round.marks { mark == :cleared }
}

pub spec fn goes_out(name: Text, round: Round) -> Bool {
  round.marks.get(name) == :declined or (round.marks.get(name) == :failed and is_cleared(round))
}

spec fn survives(name: Text, rounds: [Round]) -> Bool {
  every round in rounds { not goes_out(name, round) }
}

spec fn left_in(tied: [Text], rounds: [Round]) -> [Text] {
  tied.filter(name => survives(name, rounds))
}

// Just those who are still in have a mark, but the only one who doesn't decline needs none.
spec fn is_legal_round(round: Round, still_in: [Text]) -> Bool {
  jumpers = still_in.count(name => round.marks.get(name) != :declined)
  (every name, _ in round.marks { still_in.has(name) and still_in.size > 1 })
    and every name in still_in { round.marks.has(name) or jumpers == 1 }
}

pub spec fn has_legal_marks(rounds: [Round], tied: [Text]) -> Bool {
  every at, round in rounds { is_legal_round(round, left_in(tied, rounds[..at])) }
}

pub table Breach | message: Str {
  not_tied       | "has a mark but doesn't take part"
  already_out    | "has a mark but is already out"
  already_won    | "has a mark but has already won"
  missing        | "is still in but has no mark"
}

// `round` is an index of the rounds.
pub data IllegalMark { breach: Breach, name: Text, round: Int }

pub fn check_marks(rounds: [Round], tied: [Text]) {
  claim succeeds == has_legal_marks(rounds, tied)

  var still_in = copy tied
  for at, round in rounds {
    invariant still_in == left_in(tied, rounds[..at]) and has_legal_marks(rounds[..at], tied)

    if breach(round, still_in, tied) is some((name, found)) {
      fail IllegalMark { breach: found, name, round: at }
    }

    has_clearance = round.has_clearance()
    still_in.retain(name => not puts_out(round.marks.get(name), has_clearance))
    proof one_more_round(tied, rounds, at)
  }
}

proof fn one_more_round(tied: [Text], rounds: [Round], at: Int) {
  require 0 <= at < rounds.size
  claim left_in(tied, rounds[..at + 1])
    == left_in(tied, rounds[..at]).filter(name => not goes_out(name, rounds[at]))
  decreases tied.size

  if not tied.is_empty() { one_more_round(tied[..tied.size - 1], rounds, at) }
}

fn breach(round: Round, still_in: [Text], tied: [Text]) -> (Text, Breach)? {
  claim (result is none) == is_legal_round(round, still_in)

  may_jump = Set.of(still_in)
  for name, _ in round.marks {
    if not may_jump.has(name) {
      return (name, if tied.has(name) { :already_out } else { :not_tied })
    }

    if still_in.size == 1 { return (name, :already_won) }
  }

  if still_in.count(name => round.marks.get(name) != :declined) == 1 { return none }
  (try still_in.first_where(name => not round.marks.has(name)), :missing)
}

pub spec fn has_legal_bars(rounds: [Round], tied_best: Height) -> Bool {
  every at, round in rounds {
    if at == 0 {
      round.bar > tied_best
    } else if is_cleared(rounds[at - 1]) {
      round.bar.units == rounds[at - 1].bar.units + 2
    } else {
      round.bar.units == rounds[at - 1].bar.units - 2
    }
  }
}

pub data WrongBar { round: Int, wanted: Text }

pub fn check_bars(rounds: [Round], tied_best: Height) {
  claim succeeds == has_legal_bars(rounds, tied_best)

  if rounds.first() is some(first) and first.bar <= tied_best {
    fail WrongBar { round: 0, wanted: "above the tied best, {tied_best}" }
  }

  for at in 1..rounds.size {
    before = rounds[at - 1]
    (rise, words) = if before.has_clearance() { (2, "above") } else { (-2, "below") }
    if rounds[at].bar.units != before.bar.units + rise {
      fail WrongBar { round: at, wanted: "2 cm {words} {before.bar}" }
    }
  }
}

// When an athlete went out. `round` is an index of the rounds.
pub data Exit { round: Int, has_declined: Bool }

pub spec fn exit_of(name: Text, rounds: [Round]) -> Exit? {
  at = try rounds.find_where(round => goes_out(name, round))
  Exit { round: at, has_declined: rounds[at].marks.get(name) == :declined }
}

// An athlete who won, or is still waiting, has no exit.
pub fn exits(names: [Text], rounds: [Round]) -> List<Exit?> {
  claim result == names.map(name => exit_of(name, rounds))

  has_clearance = rounds.map(round => round.has_clearance())
  names.map(name => first_exit(name, rounds, has_clearance))
}

fn first_exit(name: Text, rounds: [Round], has_clearance: [Bool]) -> Exit? {
  proved require has_clearance == rounds.map(round => is_cleared(round))
  claim result == exit_of(name, rounds)

  for at, round in rounds {
    mark = round.marks.get(name)
    if puts_out(mark, has_clearance[at]) {
      return Exit { round: at, has_declined: mark == :declined }
    }
  }

  none
}

// Within a round, those who decline go out first.
pub fn outlasts(own: Exit?, other: Exit?) -> Bool {
  theirs = other else return false
  mine = own else return true
  if mine.round != theirs.round { return mine.round > theirs.round }
  theirs.has_declined and not mine.has_declined
}

// The field has the exit of everyone who took part.
pub fn place(own: Exit?, field: [Exit?]) -> Place {
  number = 1 + field.count(rival => outlasts(rival, own))
  Place { number, is_tied: field.count(rival => rival == own) > 1 }
}

// Says whether an athlete who took part is still in, and isn't the only one.
pub fn is_waiting(own: Exit?, reached: Place) -> Bool { own is none and reached.is_tied }

// The highest bar that an athlete cleared, on the card or in the jump-off.
pub fn best(name: Text, on_card: Height, rounds: [Round]) -> Height {
  claim result >= on_card
  claim every round in rounds { round.marks.get(name) != :cleared or round.bar <= result }
  claim result == on_card
    or any round in rounds { round.marks.get(name) == :cleared and round.bar == result }

  var highest = on_card
  for round in rounds {
    if round.marks.get(name) == :cleared and round.bar > highest { highest = round.bar }
  }

  highest
}

pub spec fn is_better(own: Attempt?, other: Attempt?) -> Bool {
  (own == :cleared and other == :failed) or (own != :declined and other == :declined)
}

// Where an athlete goes out, a rival who outlasts them has a better mark, and one who goes out with
// them has the same.
pub proof fn exits_follow_the_marks(rounds: [Round], tied: [Text], rival: Text, own: Text) {
  require has_legal_marks(rounds, tied), tied.has(rival), tied.has(own)
  require rounds.size <= Int.max_value()  // An Exit has to hold a round's index.
  claim if exit_of(own, rounds) is some(exit) {
    marks = rounds[exit.round].marks
    (not outlasts(exit_of(rival, rounds), exit) or is_better(marks.get(rival), marks.get(own)))
      and (exit_of(rival, rounds) != exit or marks.get(rival) == marks.get(own))
  }

  if exit_of(own, rounds) is some(exit) { rivals_both_jump(rounds, tied, rival, own, exit.round) }
}

// Nobody clears a bar that's missed by someone who lasts as long.
pub proof fn clearances_are_matched(rounds: [Round], tied: [Text], rival: Text, own: Text) {
  require has_legal_marks(rounds, tied), tied.has(rival), tied.has(own)
  require rounds.size <= Int.max_value(), not outlasts(exit_of(own, rounds), exit_of(rival, rounds))
  claim every at in 0..rounds.size {
    rounds[at].marks.get(own) != :cleared or rounds[at].marks.get(rival) == :cleared
  } by {
    rivals_both_jump(rounds, tied, rival, own, at)

    // Whoever clears is still in after that round.
    exit_is_first(own, rounds, at)

    // So the rival, who lasts as long, is still in too.
    exit_is_first(rival, rounds, at)
  }
}

proof fn exit_is_first(name: Text, rounds: [Round], at: Int) {
  require 0 <= at < rounds.size <= Int.max_value()

  spec last = exit_of(name, rounds)?.round else rounds.size
  claim survives(name, rounds[..at]) == (last >= at)
  claim if last >= at { goes_out(name, rounds[at]) == (last == at) }
}

proof fn rivals_both_jump(rounds: [Round], tied: [Text], rival: Text, own: Text, at: Int) {
  require has_legal_marks(rounds, tied), tied.has(rival), tied.has(own), 0 <= at < rounds.size

  spec marks = rounds[at].marks
  claim if marks.has(own) { survives(own, rounds[..at]) }
  claim if marks.has(own) and marks.get(own) != :declined and survives(rival, rounds[..at]) {
    marks.has(rival)
  }

  // A blank is only allowed to the one athlete who doesn't decline, and here there are two.
  prove is_legal_round(rounds[at], left_in(tied, rounds[..at]))
}
