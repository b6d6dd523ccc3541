import ./cards { Card, Height, Mark, Outcome }
import ./countback { Tally, tally }

// Reads cells such as "xo,-,xxx". The bar starts at 2.00, and rises by 5 cm.
pub fn marks_of(cells: Str) -> List<Mark> {
  var marks = List<Mark>(), height: Height = 2.00
  for cell in cells.split(',') {
    for symbol in cell.chars {
      outcome = Outcome.all.first_where(known => known.symbol == "{symbol}") else panic("a typo")
      marks.push(Mark { height, outcome })
    }

    height += 0.05
  }

  marks
}

pub fn card_of(cells: Str) -> Card { Card.new("Ada", marks_of(cells)) }

pub fn tally_of(cells: Str) -> Tally { tally(card_of(cells)) else panic("it has a clearance") }
