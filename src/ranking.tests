import ./countback { usual_rules }
import ./helpers { tally_of }

fn places(cards: [Str], rules: [Rule], shares_first: Bool = false) -> List<(Int, Tie)> {
  field = cards.map(cells => tally_of(cells))
  field.map(athlete => {
    found = place(athlete, field, rules, shares_first)
    (found.number, found.tie)
  })
}

test "equal athletes share a place, and the next is skipped" {
  expect places(["o,xxx", "xo,r", "o,o", "o,xr"], usual_rules)
    == [(2, :shared), (4, :untied), (1, :untied), (2, :shared)]
}

test "a tie for first is marked for a jump-off, unless first place is shared" {
  cards = ["o,xxx", "xo,xxx", "o,r"]
  expect places(cards, usual_rules) == [(1, :jump_off), (3, :untied), (1, :jump_off)]
  expect places(cards, usual_rules, shares_first: true)
    == [(1, :shared), (3, :untied), (1, :shared)]
}

test "with no tie rules, only height counts" {
  expect places(["o", "xxo", "o,xo"], []) == [(2, :shared), (2, :shared), (1, :untied)]
}

test "a lone athlete wins without a jump-off" {
  expect places(["xxo"], usual_rules) == [(1, :untied)]
}
