// What a card counts for in a tie-break, and the rules that compare two of them.
import ./cards { Card, Height, Mark }

// All that the ranking is told about a card, so nothing above the best height can reach it.
pub data Tally {
  best: Height,
  jumps_at_best: Size,
  failures: Size,  // up to and including the best height
  jumps: Size,     // likewise
}

pub spec fn is_best(marks: [Mark], height: Height) -> Bool {
  (any mark in marks { mark.outcome == :cleared and mark.height == height })
    and every mark in marks { mark.outcome != :cleared or mark.height <= height }
}

// Returns none for a card with no clearance.
pub fn tally(card: Card) -> Tally? {
  claim (result is none) == every mark in card.marks { mark.outcome != :cleared }
  claim if result is some(found) {
    is_best(card.marks, found.best)
      and found.jumps_at_best
        == card.marks.count(mark => mark.outcome.is_jump and mark.height == found.best)
      and found.failures
        == card.marks.count(mark => mark.outcome == :failed and mark.height <= found.best)
      and found.jumps
        == card.marks.count(mark => mark.outcome.is_jump and mark.height <= found.best)
  }

  clearances = card.marks.filter(mark => mark.outcome == :cleared)
  best = (try clearances.max_by(mark => mark.height)).height
  counted = card.marks.filter(mark => mark.height <= best)

  Tally {
    best,
    jumps_at_best: counted.count(mark => mark.outcome.is_jump and mark.height == best),
    failures: counted.count(mark => mark.outcome == :failed),
    jumps: counted.count(mark => mark.outcome.is_jump),
  }
}

// Two cards that are the same up to the best height count the same, whatever happened above it.
pub proof fn failures_above_best_are_ignored(a: Card, b: Card, best: Height) {
  require is_best(a.marks, best), is_best(b.marks, best)
  require a.marks.filter(mark => mark.height <= best) == b.marks.filter(mark => mark.height <= best)
  claim tally(a) == tally(b)
}

// Each rule counts something, and the athlete with fewer of it is ahead.
pub table Rule  | word: Str  | counts: Str {
  jumps_at_best | "at-best"  | "jumps at the best height"
  failures      | "failures" | "failures up to the best height"
  jumps         | "jumps"    | "jumps up to the best height"
}

pub const usual_rules: List<Rule> = [:jumps_at_best, :failures]

pub fn Tally.count(self, rule: Rule) -> Size {
  match rule {
    :jumps_at_best => @jumps_at_best
    :failures => @failures
    :jumps => @jumps
  }
}

pub fn deciding_rule(a: Tally, b: Tally, rules: [Rule]) -> Rule? {
  rules.first_where(rule => a.count(rule) != b.count(rule))
}

pub spec fn is_equal(a: Tally, b: Tally, rules: [Rule]) -> Bool {
  a.best == b.best and every rule in rules { a.count(rule) == b.count(rule) }
}

pub spec fn wins_countback(a: Tally, b: Tally, rules: [Rule]) -> Bool {
  any at, rule in rules {
    a.count(rule) < b.count(rule)
      and every earlier in 0..at { a.count(rules[earlier]) == b.count(rules[earlier]) }
  }
}

pub fn is_ahead(a: Tally, b: Tally, rules: [Rule]) -> Bool {
  claim result == (a.best > b.best or (a.best == b.best and wins_countback(a, b, rules)))

  if a.best != b.best { return a.best > b.best }
  deciding_rule(a, b, rules) is some(rule) and a.count(rule) < b.count(rule)
}

pub fn is_level(a: Tally, b: Tally, rules: [Rule]) -> Bool {
  claim result == is_equal(a, b, rules)

  a.best == b.best and deciding_rule(a, b, rules) is none
}

// Where an athlete stands beside a rival.
pub table Side | words: Str {
  ahead        | "ahead of"
  level        | "level with"
  behind       | "behind"
}

pub fn side(own: Tally, other: Tally, rules: [Rule]) -> Side {
  if is_level(own, other, rules) {
    :level
  } else if is_ahead(other, own, rules) {
    :behind
  } else {
    :ahead
  }
}
