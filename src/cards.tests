import ./helpers { card_of, marks_of }

test "legal cards are accepted" {
  cells =
    each("", "xxx", "o,xo,xxo,xxx", "-,,o", "x-,x-,o,xx-,x", "xx,o,xx", "o,xxr", "or", "---,o")
  expect card_of(cells).marks == marks_of(cells)
}

test "any mark after three consecutive failures is rejected, at one height or across several" {
  ending = each("xxx", "xxx,", "xx-,x", "x-,-,xx,", "x,x,x,,", "xxo,x-,xx,")
  expect card_of("{ending}{each(Outcome.all).symbol}") fails IllegalCard {
    breach: :after_three_failures,
    ..,
  }
}

test "a rejection names the height of the first mark that can't be there" {
  expect card_of("xx-,x,o,o") fails IllegalCard { breach: :after_three_failures, height: 2.10 }
  expect card_of("o,xr,o") fails IllegalCard { breach: :after_retiring, height: 2.10 }
}

test "nobody jumps again at a height that they cleared or passed" {
  expect card_of(each("ox", "oo", "-o", "x-o", "o-x")) fails IllegalCard {
    breach: :height_is_over,
    height: 2.00,
  }
}

test "the bar never comes down" {
  expect Card.new("Ada", marks_of("o,x").reversed()) fails IllegalCard {
    breach: :height_is_over,
    height: 2.00,
  }
}

test "a cell reads as it was written" {
  card = card_of("xo,,x-")
  expect card.cell(2.00) == "xo" and card.cell(2.05) == "" and card.cell(2.10) == "x-"
}
