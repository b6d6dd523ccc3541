// Returns the places, with a question mark for those who are marked for a jump-off.
fn places(text: Str, format: Format = Format {}) -> Text {
  Recount(sheet.read(text), format).standings
    .map(own => {
      expect own.takes_part == own.is_waiting()
      sign = if own.is_waiting() { "?" } else if own.place.is_tied { "=" } else { "" }
      "{sign}{own.place.number}"
    })
    .join(" ")
}

test "a tie for first is marked for a jump-off, unless first place is shared" {
  text = "A,2.00,2.05\nAda,o,xxx\nBea,xo,xxx\nCai,o,r"
  expect places(text) == "?1 3 ?1"
  expect places(text, Format { shares_first: true }) == "=1 3 =1"
}

test "a lone winner, or a tie for a lower place, has no jump-off" {
  expect places("A,2.00\nAda,xxo") == "1"
  expect places("A,2.00,2.05\nAda,o,xxx\nBea,xo,r\nCai,o,o\nDee,o,xr") == "=2 4 1 =2"
  expect places("A,2.00,2.05\nAda,o\nBea,xxo\nCai,o,xo", Format { rules: [] }) == "=2 =2 1"
}

test "a qualification round has no jump-off" {
  cutoff = each(Cutoff { top: 1 }, Cutoff { standard: 2.30 })
  expect places(round) == "?1 ?1 =3 =3 5"
  expect places(round, Format { cutoff }) == "=1 =1 =3 =3 5"
}
