// Words a recount for people to read.
import unicode { Align }
import ./cards { Card, Height }
import ./ranking { Place }
import ./recount { Format, Recount, Standing }

pub fn heading(format: Format) -> Text {
  rules = format.rules.map(rule => "fewest {rule.counts}").join(", then ")
  var text = "Ties: {if format.rules.is_empty() { "not broken" } else { rules }}.\n"
  if format.cutoff.standard is some(height) { text.add("Q: cleared {height} or higher.\n") }
  if format.cutoff.top is some(top) { text.add("q: placed in the top {top}, ties included.\n") }
  if format.cutoff.reserves is some(wanted) {
    text.add("R: reserves, the next {wanted} in line, ties included.\n")
  }

  text
}

pub fn results(recount: Recount) -> Text {
  heights = heights_used(recount)
  var rows = List<List<Text>>()
  columns = heights.map(height => "{height}") + recount.rounds.map(round => "JO {round.bar}")
  rows.push(["Place", "Athlete", "Best"] + columns + ["Old place", "Old number"])
  for standing in recount.standings.sorted_by(each => each.place.number) {
    var row: List<Text> = [
      place_text(standing.place),
      standing.card.name,
      "{recount.best(standing)}",
    ]
    row += cells(standing.card, heights)
    row += recount.rounds.map(round => round.cell(standing.card.name) else "")
    row += ["{standing.old_place}", "{standing.old_score}"]
    if note(standing, recount.reserve(standing)) is some(text) { row.push(text) }
    rows.push(row)
  }

  for card in recount.no_marks { rows.push(["", card.name, "NM"] + cells(card, heights)) }

  unicode.format_table(rows, [Align.right])
}

fn heights_used(recount: Recount) -> List<Height> {
  cards = recount.standings.map(standing => standing.card) + recount.no_marks
  var heights = cards.flat_map(card => card.marks.map(mark => mark.height)).sorted()
  heights.dedup()
  heights
}

fn cells(card: Card, heights: [Height]) -> List<Text> { heights.map(height => card.cell(height)) }

pub fn place_text(place: Place) -> Text {
  if place.is_tied { "={place.number}" } else { "{place.number}" }
}

// Returns what ends an athlete's row. Only a final has a jump-off, and only a qualification round
// has the other marks.
fn note(standing: Standing, reserve: Int?) -> Text? {
  if standing.is_waiting() { return "jump-off" }
  if standing.takes_part { return "after jump-off" }
  match standing.qualification {
    :by_height => "Q"
    :by_place => "q"
    :out => "R{try reserve}"
  }
}
