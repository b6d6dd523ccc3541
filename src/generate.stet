// Makes up competitions. The same seed and size always give the same one.
import csv
import random { Rng }
import ./cards { Card, Height, Mark, failures_in_a_row, is_legal }

pub type FieldSize = Int where it >= 1, "must be at least 1"

// In centimetres above the opening height. As in a championship, the rises never grow.
const bar = [0, 5, 10, 14, 17, 20, 22, 24, 26, 28, 30]

const given_names: List<Text> = [
  "Amara", "Bruno", "Chen", "Dario", "Emil", "Femi", "Goran", "Hugo", "Ines", "Jonas", "Kofi",
  "Luca", "Mika", "Noor", "Oskar", "Priya", "Rafa", "Sami", "Tomas", "Yuki",
]

const family_names: List<Text> = [
  "Adler", "Baptiste", "Conti", "Diallo", "Eriksen", "Farah", "Garcia", "Haddad", "Ilic", "Jensen",
  "Keller", "Lind", "Moreau", "Novak", "Okoro", "Park", "Rossi", "Silva", "Tanaka", "Wilson",
]

// Returns a sheet as CSV, just as the organizers would supply it.
pub fn competition(seed: Int, size: FieldSize) -> Text {
  claim before Card.new(_, marks) { is_legal(marks) }

  var rng = random.new(seed)
  opening = rng.between(210, 215)
  heights = bar[..].map(rise => Height.units(opening + rise))

  var field = List<List<Mark>>()
  for _ in 0..size { field.push(attempts(heights, edit rng)) }
  if rng.chance(0.4) { stop_winner(edit field) }

  var writer = csv.Writer.for_programs(',', :lf)
  used = heights.filter(height => field.any(marks => marks.any(mark => mark.height >= height)))
  writer.write_row(["Athlete"] + used.map(height => "{height}"))
  for at, name in names(size, edit rng) {
    card = Card.new(name, field[at]) catch e { panic("a generated card {e.breach.message}") }
    writer.write_row([name] + used.map(height => card.cell(height)))
  }

  writer.take_text()
}

// Every card ends with three failures or a retirement. Athletes who stop early matter most here,
// since they're the only ones with fewer than three failures above their best height.
fn attempts(heights: [Height], edit rng: Rng) -> List<Mark> {
  proved require every at in 1..heights.size { heights[at - 1] < heights[at] }
  claim is_legal(result)

  ability = heights[0].units + rng.between(8, 22)
  var marks = List<Mark>(), failures = 0
  for at, height in heights {
    invariant is_legal(marks) and failures == failures_in_a_row(marks) and failures < 3
    invariant if marks.last() is some(last) {
      at > 0 and last.outcome != :retired and last.height == heights[at - 1]
    }

    margin = ability - height.units
    can_pass = at < heights.size - 1
    loop {
      invariant is_legal(marks) and failures == failures_in_a_row(marks) and failures < 3
      invariant if marks.last() is some(last) {
        last.outcome != :retired
          and (last.height < height or (last.height == height and last.outcome == :failed))
      }

      if not marks.is_empty() and rng.chance(0.025) {
        return marks + [Mark { height, outcome: :retired }]
      }

      if can_pass and rng.chance(chance_of_passing(margin, failures)) {
        marks.push(Mark { height, outcome: :passed })
        break
      }

      if rng.chance(chance_of_clearing(margin)) {
        marks.push(Mark { height, outcome: :cleared })
        failures = 0
        break
      }

      marks.push(Mark { height, outcome: :failed })
      failures += 1
      if failures == 3 { return marks }
    }
  }

  panic("the last height is beyond everyone's ability")
}

// The margin is how far the bar is below the athlete's ability, in centimetres.
fn chance_of_clearing(margin: Int) -> F64 { (0.35 + 0.06 * F64(margin)).clamp(0.0, 0.85) }

// Athletes skip easy heights, and after a failure may save their other jumps for the next one.
fn chance_of_passing(margin: Int, failures: Int) -> F64 {
  if margin > 15 and failures == 0 { 0.4 } else if failures > 0 { 0.1 } else { 0.04 }
}

// An athlete may stop after clearing a height at which all the others have gone out.
fn stop_winner(edit field: List<List<Mark>>) {
  proved require every marks in field { is_legal(marks) }
  claim every marks in field { is_legal(marks) }

  reached = field.map(marks => marks[marks.size - 1].height)
  winner = reached.find_max_by(height => height) else panic("the field isn't empty")
  clearance = field[winner].find_last_where(mark => mark.outcome == :cleared) else return
  best = field[winner][clearance].height
  survivors = field.count(marks => marks[marks.size - 1].height > best)
  if survivors > 1 { return }
  field[winner].truncate(clearance + 1)
  field[winner].push(Mark { height: best, outcome: :retired })
}

// No two are the same. Once the pairs of names run out, they're used again with a number.
fn names(size: FieldSize, edit rng: Rng) -> List<Text> {
  var pairs = given_names.flat_map(given => family_names.map(family => "{given} {family}"))
  rng.shuffle(edit pairs)
  List.filled_by(size, at => {
    pair = pairs[at % pairs.size]
    if at < pairs.size { pair } else { "{pair} {at / pairs.size + 1}" }
  })
}
