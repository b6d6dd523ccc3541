// The sheet `round` is in ../recount.tests.
fn reserves(cutoff: Cutoff) -> List<Int?> {
  recounted = Recount(sheet.read(round), Format { cutoff })
  recounted.standings.map(standing => recounted.reserve(standing))
}

test "there are no reserves unless they're asked for, or if everyone with a place qualified" {
  cutoff = each(Cutoff { top: 1 }, Cutoff { top: 5, reserves: 2 })
  expect reserves(cutoff) == [none, none, none, none, none]
}

test "the reserves start after everyone who qualified, however many that is" {
  expect reserves(Cutoff { top: 3, reserves: 1 }) == [none, none, none, none, 1]
}

test "everyone who shares the last reserve's place is a reserve, with the same number" {
  expect reserves(Cutoff { top: 2, reserves: each(1, 2) }) == [none, none, 1, 1, none]
}

test "two first reserves leave no second, and if too few are left they're all reserves" {
  expect reserves(Cutoff { standard: 2.28, reserves: each(3, 4, Int.max_value()) })
    == [none, none, 1, 1, 3]
}

test "if nobody qualified, the reserves start at first place" {
  expect reserves(Cutoff { standard: 2.30, reserves: 3 }) == [1, 1, 3, 3, none]
}
