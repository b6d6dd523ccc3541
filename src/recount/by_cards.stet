// Places the athletes by their cards and the tie rules, before any jump-off.
part of recount

pub spec fn tallies(standings: [Standing]) -> [Tally] { standings.map(standing => standing.tally) }

// The card's place, who takes part in a jump-off, and the qualification come from the tallies and
// the format, and from nothing else.
pub spec fn is_ranked(standing: Standing, field: [Tally], format: Format) -> Bool {
  own = standing.tally
  number = 1 + field.count(rival => is_ahead(rival, own, format.rules))
  is_tied = field.count(rival => is_equal(rival, own, format.rules)) > 1
  is_final = format.cutoff.standard is none and format.cutoff.top is none
  tally(standing.card) == own
    and standing.card_place.number == number
    and standing.card_place.is_tied == is_tied
    and standing.takes_part == (is_tied and number == 1 and is_final and not format.shares_first)
    and standing.qualification == format.cutoff.judge(own.best, standing.place.number)
}

// The late failures are those above the best height, and every other failure is in the tally.
pub spec fn splits_failures(standing: Standing) -> Bool {
  marks = standing.card.marks
  standing.late_failures
      == marks.count(mark => mark.outcome == :failed and mark.height > standing.tally.best)
    and standing.tally.failures + standing.late_failures
      == marks.count(mark => mark.outcome == :failed)
}

// Just those who cleared a height are placed, each with their own card and old result.
spec fn are_placed(standings: [Standing], entries: [Entry]) -> Bool {
  placed = entries.filter(entry => tally(entry.card) is not none)
  standings.map(standing => standing.card) == placed.map(entry => entry.card)
    and every at, entry in placed {
      standings[at].old_score == entry.old_score and entry.old_place == standings[at].old_place
    }
}

// Places everyone who cleared a height, by the tie rules alone.
fn rank(entries: [Entry], format: Format) -> List<Standing> {
  claim are_placed(result, entries)
  claim every standing in result {
    is_ranked(standing, tallies(result), format) and splits_failures(standing)
  }

  claim every own in result { own.exit is none and own.place == own.card_place }

  placed = entries.filter(entry => tally(entry.card) is not none)
  field = placed.map(entry => tally(entry.card) else panic("it has a clearance"))
  var standings = List<Standing>()
  for at, entry in placed {
    invariant standings.size == at
    invariant every done, standing in standings {
      standing.card == placed[done].card
        and standing.tally == field[done]
        and standing.old_score == placed[done].old_score
        and placed[done].old_place == standing.old_place
        and is_ranked(standing, field, format)
        and splits_failures(standing)
        and standing.exit is none
        and standing.place == standing.card_place
    }

    own = field[at]
    place = ranking.place(own, field, format.rules)
    proof failures_split_at(entry.card.marks, own.best)
    standings.push(Standing {
      card: entry.card,
      tally: own,
      late_failures: entry.card.marks.count(
        mark => mark.outcome == :failed and mark.height > own.best
      ),
      card_place: place,
      takes_part: place.number == 1 and place.is_tied and format.allows_jump_off(),
      exit: none,
      place,
      qualification: format.cutoff.judge(own.best, place.number),
      old_score: entry.old_score,
      old_place: entry.old_place else panic("the old module places everyone who cleared a height"),
    })
  }

  prove tallies(standings) == field
  standings
}

// A step for `rank`.
proof fn failures_split_at(marks: [Mark], height: Height) {
  claim marks.count(mark => mark.outcome == :failed and mark.height <= height)
      + marks.count(mark => mark.outcome == :failed and mark.height > height)
    == marks.count(mark => mark.outcome == :failed)
}
