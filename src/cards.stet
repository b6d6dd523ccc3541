// An athlete's attempt card, and the rules that say whether it could have happened.

// In metres.
pub type Height = Decimal(2) where 0.01 <= it <= 9.99, "must be from 0.01 to 9.99 metres"

pub table Outcome | symbol: Str | is_jump: Bool {
  cleared         | "o"         | true
  failed          | "x"         | true
  passed          | "-"         | false
  retired         | "r"         | false
}

pub data Mark { height: Height, outcome: Outcome }

// The marks are in the order that they were made. A height that was skipped may have none.
pub type Card { pub readonly name: Text, pub readonly marks: List<Mark> }
  claim is_legal(@marks)

pub table Breach       | message: Str {
  after_three_failures | "continues after three consecutive failures"
  after_retiring       | "continues after a retirement"
  height_is_over       | "goes back to a height that was already cleared or passed"
}

pub data IllegalCard { breach: Breach, height: Height }

// Says whether these marks end with three failures that have no clearance between them, whatever
// their heights.
spec fn is_eliminated(marks: [Mark]) -> Bool { failures_in_a_row(marks) >= 3 }

pub spec fn failures_in_a_row(marks: [Mark]) -> Int {
  claim result >= 0

  last = marks.last() else return 0
  match last.outcome {
    :cleared => 0
    :failed => failures_in_a_row(marks[..marks.size - 1]) + 1
    :passed | :retired => failures_in_a_row(marks[..marks.size - 1])
  }
}

// The bar never comes down, and only a failure earns another jump at the same height.
spec fn may_follow(before: Mark, next: Mark) -> Bool {
  before.outcome != :retired
    and before.height <= next.height
    and (before.height < next.height or before.outcome == :failed or not next.outcome.is_jump)
}

pub spec fn is_legal(marks: [Mark]) -> Bool {
  every at in 1..marks.size {
    not is_eliminated(marks[..at]) and may_follow(marks[at - 1], marks[at])
  }
}

pub fn Card.new(name: Str, marks: [Mark]) -> Card {
  claim succeeds == is_legal(marks)
  claim if succeeds { result.name == name and result.marks == marks }

  var failures = 0
  for at, mark in marks {
    invariant failures == failures_in_a_row(marks[..at]) and is_legal(marks[..at])

    if at > 0 and breach(marks[at - 1], failures, mark) is some(found) {
      fail IllegalCard { breach: found, height: mark.height }
    }

    if mark.outcome == :cleared { failures = 0 }
    if mark.outcome == :failed { failures += 1 }
  }

  Card { name, marks }
}

fn breach(before: Mark, consecutive_failures: Int, next: Mark) -> Breach? {
  if consecutive_failures >= 3 { return :after_three_failures }
  if before.outcome == :retired { return :after_retiring }
  if next.height < before.height { return :height_is_over }
  if next.height == before.height and before.outcome != :failed and next.outcome.is_jump {
    return :height_is_over
  }

  none
}

// Returns the card's cell for a height, such as "xxo".
pub fn Card.cell(self, height: Height) -> Text {
  @marks.filter(mark => mark.height == height).map(mark => mark.outcome.symbol).join("")
}

// A stretch of a card with three failures and no clearance is always the end of it.
pub proof fn three_failures_end_a_card(card: Card, from: Int, to: Int) {
  require 0 <= from <= to <= card.marks.size
  require every mark in card.marks[from..to] { mark.outcome != :cleared }
  require card.marks[from..to].count(mark => mark.outcome == :failed) >= 3
  claim to == card.marks.size

  run_includes(card.marks, from, to)
}

proof fn run_includes(marks: [Mark], from: Int, to: Int) {
  require 0 <= from <= to <= marks.size
  require every mark in marks[from..to] { mark.outcome != :cleared }
  claim failures_in_a_row(marks[..to]) >= marks[from..to].count(mark => mark.outcome == :failed)
  decreases to

  if from < to { run_includes(marks, from, to - 1) }
}
