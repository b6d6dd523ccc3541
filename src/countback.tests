import ./helpers { card_of, tally_of }

test "a tally counts jumps and failures, and not passes" {
  expect tally_of("xo,-,x-,xo") == Tally { best: 2.15, jumps_at_best: 2, failures: 3, jumps: 5 }
  expect tally_of("or") == Tally { best: 2.00, jumps_at_best: 1, failures: 0, jumps: 1 }
}

test "a card with no clearance has no tally" {
  expect tally(card_of(each("", "xxx", "-,xr", "x-,xx"))) is none
}

test "it makes no difference how a card ends" {
  expect tally_of("xo,xxo,{each("xxx", "r", "xr", "x-,-,xx", "-,xx")}") == tally_of("xo,xxo")
}

test "height comes before every rule" {
  expect is_ahead(tally_of("xxo,xxo"), tally_of("o"), usual_rules)
  expect not is_ahead(tally_of("o"), tally_of("xxo,xxo"), usual_rules)
}

test "the first rule that tells two athletes apart decides" {
  clean_finish = tally_of("xxo,o")
  clean_start = tally_of("o,xo")
  expect is_ahead(clean_finish, clean_start, [:jumps_at_best, :failures])
  expect is_ahead(clean_start, clean_finish, [:failures, :jumps_at_best])
  expect deciding_rule(clean_start, clean_finish, []) is none
}

test "skipping a height only helps under the rule that counts jumps" {
  expect deciding_rule(tally_of("-,o"), tally_of("o,o"), usual_rules) is none
  expect is_ahead(tally_of("-,o"), tally_of("o,o"), Rule.all)
}
