const round = """
  Athlete,2.20,2.25,2.28
  Ada,o,o,o
  Bea,o,o,o
  Cai,o,o,xxx
  Dee,o,o,r
  Eve,o,xo,xxx
  Fay,xxx
  """

fn qualifications(cutoff: Cutoff) -> List<Qualification> {
  Recount(sheet.read(round), Format { cutoff }).standings.map(standing => standing.qualification)
}

test "everyone who shares the last qualifying place goes through" {
  expect qualifications(Cutoff { standard: 2.28, top: each(3, 4) })
    == [:by_height, :by_height, :by_place, :by_place, :out]
}

test "everyone who clears the standard goes through, even past the number of places" {
  expect qualifications(Cutoff { standard: each(2.25, 2.21), top: 1 })
    == List.filled(5, Qualification.by_height)
}

test "either cutoff works alone" {
  expect qualifications(Cutoff { standard: 2.26 }) == [:by_height, :by_height, :out, :out, :out]
  expect qualifications(Cutoff { top: 1 }) == [:by_place, :by_place, :out, :out, :out]
}

test "an athlete with no clearance never qualifies, even with places to spare" {
  recounted = Recount(sheet.read(round), Format { cutoff: Cutoff { top: 12 } })
  expect recounted.no_marks.map(card => card.name) == ["Fay"] and recounted.standings.size == 5
}

test "old results stay with their athletes, wherever those with no clearance are on the sheet" {
  cards = "Ada,xxx\nBea,xo,x-,xo,xxx\nCai,\nDee,o,o,o,xr\nEve,-,xr\n"
  recounted = Recount(sheet.read("Athlete,2.00,2.05,2.10,2.15\n{cards}"), Format {})
  expect recounted.no_marks.map(card => card.name) == ["Ada", "Cai", "Eve"]
  expect recounted.standings.map(each => each.card.name) == ["Bea", "Dee"]
  expect recounted.standings.map(each => (each.late_failures, each.old_score, each.old_place))
    == [(3, 210_7_9993, 2), (1, 210_8_9998, 1)]
}
