// Places. A field is the tally of every athlete who cleared a height.
import ./countback { Rule, Tally, is_ahead, is_equal, is_level }

pub type Tie = untied | shared | jump_off
pub data Place { number: Int, tie: Tie }

// An athlete's place is one more than the number who are ahead, so two seconds leave no third.
pub fn place(athlete: Tally, field: [Tally], rules: [Rule], shares_first: Bool) -> Place {
  claim result.number == 1 + field.count(rival => is_ahead(rival, athlete, rules))
  claim (result.tie != :untied) == (field.count(rival => is_equal(rival, athlete, rules)) > 1)
  claim (result.tie == :jump_off)
    == (result.tie != :untied and result.number == 1 and not shares_first)

  number = 1 + field.count(rival => is_ahead(rival, athlete, rules))
  equals = field.count(rival => is_level(rival, athlete, rules))  // Includes the athlete.
  if equals <= 1 { return Place { number, tie: :untied } }
  Place { number, tie: if number == 1 and not shares_first { :jump_off } else { :shared } }
}

// The places put any two athletes in the order of the rules, and are the same only for equals.
pub proof fn places_follow_the_rules(
  a: Tally,
  b: Tally,
  field: [Tally],
  rules: [Rule],
  shares_first: Bool,
) {
  require field.has(a), field.has(b)

  spec first = place(a, field, rules, shares_first)
  spec second = place(b, field, rules, shares_first)
  claim (first.number < second.number) == is_ahead(a, b, rules)
  claim (first.number == second.number) == is_equal(a, b, rules)
  claim if is_equal(a, b, rules) { first == second }
}
