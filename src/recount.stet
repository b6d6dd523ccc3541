// Ranks a sheet's cards again, and keeps each new place beside the old one.
import ./cards { Card }
import ./countback { Rule, Tally, tally, usual_rules }
import ./cutoff { Cutoff, Qualification }
import ./ranking { Place }
import ./sheet { Entry }

// What the organizers supply.
pub data Format {
  rules: List<Rule> = usual_rules,
  shares_first: Bool = false,
  cutoff: Cutoff = Cutoff {},
}

// A qualification round has no winner to find.
fn Format.has_jump_off(self) -> Bool { not @shares_first and not @cutoff.is_set() }

pub data Standing {
  card: Card,
  tally: Tally,
  late_failures: Size,  // above the best height, so only the old module counts them
  place: Place,
  qualification: Qualification,
  old_score: Int,
  old_place: Int,
}

// Says whether the same cutoff, applied to the old place, would have gone the other way.
pub fn Standing.crossed(self, cutoff: Cutoff) -> Bool {
  cutoff.judge(@tally.best, @old_place) != @qualification
}

// Both lists are in the order of the sheet.
pub data Recount { standings: List<Standing>, no_marks: List<Card> }

pub fn Recount.new(entries: [Entry], format: Format) -> Recount {
  field = entries.filter_map(entry => tally(entry.card))
  var standings = List<Standing>(), no_marks = List<Card>()
  for entry in entries {
    counted = tally(entry.card) else {
      no_marks.push(entry.card)
      continue
    }

    place = ranking.place(counted, field, format.rules, not format.has_jump_off())
    standings.push(Standing {
      card: entry.card,
      tally: counted,
      late_failures: entry.card.marks.count(
        mark => mark.outcome == :failed and mark.height > counted.best
      ),
      place,
      qualification: format.cutoff.judge(counted.best, place.number),
      old_score: entry.old_score,
      old_place: entry.old_place else panic("the old module places everyone who cleared a height"),
    })
  }

  Recount { standings, no_marks }
}
