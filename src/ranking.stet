// Places. A field is the tally of every athlete who cleared a height.
import ./countback { Rule, Tally, is_ahead, is_equal, is_level }

pub data Place { number: Int, is_tied: Bool }

// An athlete's place is one more than the number who are ahead, so two seconds leave no third.
pub fn place(athlete: Tally, field: [Tally], rules: [Rule]) -> Place {
  claim result.number == 1 + field.count(rival => is_ahead(rival, athlete, rules))
  claim result.is_tied == (field.count(rival => is_equal(rival, athlete, rules)) > 1)

  number = 1 + field.count(rival => is_ahead(rival, athlete, rules))
  equals = field.count(rival => is_level(rival, athlete, rules))  // Includes the athlete.
  Place { number, is_tied: equals > 1 }
}

// The places put any two athletes in the order of the rules, and are the same only for equals.
pub proof fn places_follow_the_rules(a: Tally, b: Tally, field: [Tally], rules: [Rule]) {
  require field.has(a), field.has(b)

  spec first = place(a, field, rules)
  spec second = place(b, field, rules)
  claim (first.number < second.number) == is_ahead(a, b, rules)
  claim (first.number == second.number) == is_equal(a, b, rules)
  claim if is_equal(a, b, rules) { first == second }
}
