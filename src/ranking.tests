import ./countback { usual_rules }
import ./helpers { tally_of }

// Returns each athlete's place, and whether it's tied.
fn places(cards: [Str], rules: [Rule]) -> List<(Int, Bool)> {
  field = cards.map(cells => tally_of(cells))
  field.map(athlete => {
    found = place(athlete, field, rules)
    (found.number, found.is_tied)
  })
}

test "equal athletes share a place, and the next is skipped" {
  expect places(["o,xxx", "xo,r", "o,o", "o,xr"], usual_rules)
    == [(2, true), (4, false), (1, false), (2, true)]
}

test "with no tie rules, only height counts" {
  expect places(["o", "xxo", "o,xo"], []) == [(2, true), (2, true), (1, false)]
}

test "a lone athlete is first, and not tied" { expect places(["xxo"], usual_rules) == [(1, false)] }
