// Checks whole recounts, through the Python module, on small drawn fields that are full of ties.
// The plain model that most are compared with is in plain.tests.
import random { Rng }
import ./cards { Height }
import ./changes
import ./countback { Rule }
import ./cutoff { Cutoff, Qualification }
import ./explain
import ./plain { Model, Supplied }
import ./ranking { Place }
import ./recount { Format, Recount }
import ./report
import ./sheet

// How an athlete can get past a height, as far as the failures carried to it allow.
table Cell | text: Str {
  first    | "o"
  second   | "xo"
  third    | "xxo"
  skipped  | "-"
  carried  | "x-"
}

// What follows the best height.
table Finish | text: Str {
  out        | "xxx"
  out_higher | "x-,xx"
  stopped    | "r"
  one_try    | "xr"
  two_tries  | "-,xxr"
}

type Misses = Int where 0 <= it <= 2
type Top = Int where 1 <= it <= 6

data Athlete { opening: Cell, goes_higher: Bool, misses_at_best: Misses, finish: Finish }

// The cells up to and including the best height.
fn Athlete.cells(self) -> List<Text> {
  if not @goes_higher { return ["{"x".repeat(@misses_at_best)}o"] }
  misses = if @opening == :carried { min(@misses_at_best, 1) } else { @misses_at_best }
  [@opening.text, "{"x".repeat(misses)}o"]
}

fn sheet_of(field: [Athlete], has_finishes: Bool = true) -> Text {
  var text = "Athlete,2.00,2.05,2.10,2.15\nno mark,xxx\n"
  for at, athlete in field {
    text.add(
      "{at},{athlete.cells().join(",")},{if has_finishes { athlete.finish.text } else { "" }}\n"
    )
  }

  text
}

// The plain model is slow, so the lists are short.
type SmallField = List<Athlete> where it.size <= 12
type FewRules = List<Rule> where it.size <= 4

// Says the same in the plain model's terms.
fn supplied_for(format: Format) -> Supplied {
  Supplied {
    rules: format.rules.map(rule => "{rule.word}"),
    shares_first: format.shares_first,
    standard: format.cutoff.standard.map(height => "{height}"),
    top: format.cutoff.top,
    reserves: format.cutoff.reserves,
  }
}

test "the default format is the plain model's" { expect supplied_for(Format {}) == Supplied {} }

fn explanations(recounted: Recount) -> Text {
  explain.changes_text(changes.find(recounted), recounted)
}

// The program has to print what the plain model does, or reject a jump-off on the same line.
// Returns the recount, or none if they both rejected the sheet.
fn recount_as_modeled(text: Str, format: Format) -> Recount? {
  model = Model(text, supplied_for(format)) catch illegal {
    _ = Recount(sheet.read(text), format) catch e {
      expect e.line == illegal.line and e.message.contains("jump-off")
      return none
    }

    panic("an illegal jump-off was accepted:\n{text}")
  }

  recounted = Recount(sheet.read(text), format)
  expect report.results(recounted) == model.results()
  expect explanations(recounted) == model.explanations()
  recounted
}

// A second, smaller model, of just the order. It counts letters, never sees a finish, and calls
// none of the program's rules.
fn sort_key(athlete: Athlete, rules: [Rule]) -> List<Int> {
  cells = athlete.cells()
  letters = cells.join("")
  var key: List<Int> = [-cells.size]
  for rule in rules {
    key.push(match rule {
      :jumps_at_best => cells[cells.size - 1].size
      :failures => letters.count("x")
      :jumps => letters.count("x") + letters.count("o")
    })
  }

  key
}

test "places and qualifiers match a plain model" (
  field: List<Athlete>,
  rules: List<Rule>,
  shares_first: Bool,
  has_standard: Bool,
  top: Top?,
) {
  standard: Height? = if has_standard { 2.05 } else { none }
  format = Format { rules, shares_first, cutoff: Cutoff { standard, top } }
  recounted = Recount(sheet.read(sheet_of(field)), format)
  order = field.map(athlete => sort_key(athlete, rules)).sorted()
  expect recounted.standings.size == field.size and recounted.no_marks.size == 1

  for at, athlete in field {
    key = sort_key(athlete, rules)
    number = 1 + (order.find(key) else panic("it was sorted"))
    needs_winner = number == 1 and not shares_first and not has_standard and top is none
    is_tied = order.count(other => other == key) > 1
    expect recounted.standings[at].place == Place { number, is_tied }
    expect recounted.standings[at].is_waiting() == (is_tied and needs_winner)

    qualification: Qualification = if has_standard and athlete.goes_higher {
      :by_height
    } else if top is some(wanted) and key <= order[min(wanted, order.size) - 1] {
      :by_place
    } else {
      :out
    }

    expect recounted.standings[at].qualification == qualification
  }

  changed = changes.find(recounted)
  expect explain.changes_text(changed, recounted).count(": from ") == changed.size
}

test "what's printed matches a plain model" (
  field: SmallField,
  rules: FewRules,
  shares_first: Bool,
  has_standard: Bool,
  top: Top?,
) {
  standard: Height? = if has_standard { 2.05 } else { none }
  format = Format { rules, shares_first, cutoff: Cutoff { standard, top } }
  expect recount_as_modeled(sheet_of(field), format) is not none
}

// The copies of each athlete make ties likely.
test "the reserves match a plain model, and their marks are all that they change" (
  drawn: SmallField,
  rules: FewRules,
  top: Top?,
  has_standard: Bool,
  reserves: Top,
) {
  field = drawn + drawn.first_items(3)
  standard: Height? = if has_standard or top is none { 2.05 } else { none }
  format = Format { rules, cutoff: Cutoff { standard, top, reserves } }
  marked = recount_as_modeled(sheet_of(field), format) else panic("it has no jump-off")
  unmarked =
    Recount(sheet.read(sheet_of(field)), Format { rules, cutoff: Cutoff { standard, top } })
  expect marked.standings == unmarked.standings
  expect explanations(marked) == explanations(unmarked)
}

// This reads the heading as an official would, since the model could share its mistakes.
test "no more athletes are marked than the heading says, unless it says that ties are included" (
  drawn: SmallField,
  rules: FewRules,
  top: Top,
  reserves: Top,
) {
  format = Format { rules, cutoff: Cutoff { top, reserves } }
  heading = report.heading(format)
  results = report.results(Recount(sheet.read(sheet_of(drawn + drawn)), format))
  for letter in ["q", "R"] {
    line = heading.lines().first_where(each => each.starts_with("{letter}: "))
      else panic("the heading explains each mark")
    [stated] = line.replace(",", "").words().filter_map(word => word.to_int())
      else panic("it gives one number")
    expect results.count("  {letter}") <= stated or line.contains("ties included")
  }
}

test "every way to mark two rounds for three athletes matches a plain model" {
  marks = ["", "o", "x", "r"]
  rows = marks[..].flat_map(first => marks[..].map(second => "{first},{second}"))
  heading = "Athlete,2.20,2.25,2.29,JO 2.29,JO {each("2.27", "2.31")}"
  var accepted = 0
  for ada in rows {
    for bea in rows {
      for cai in rows {
        cards = "Ada,o,o,xxx,{ada}\nDee,xo,o,r\nBea,o,o,xr,{bea}\nCai,-,o,xxx,{cai}"
        if recount_as_modeled("{heading}\n{cards}", Format {}) is not none { accepted += 1 }
      }
    }
  }

  expect accepted > 50
}

// Adds a legal jump-off of up to eight rounds to a sheet's rows. `tied` has their indexes.
fn add_jump_off(edit rows: List<List<Text>>, tied: [Int], edit rng: Rng) {
  for edit row in rows { row.grow_to(5, "") }
  var left = copy tied, bar = rng.between(206, 215)
  for _ in 0..rng.between(1, 8) {
    if left.size < 2 { break }
    rows[0].push("JO {Height.units(bar)}")
    for edit row in rows[1..] { row.push("") }
    column = rows[0].size - 1
    usual = ["o", "x", "x", "x"][rng.below(4)]
    for at in left {
      rows[at][column] = if rng.chance(0.6) { usual } else { ["o", "x", "r"][rng.below(3)] }
    }

    left.retain(at => rows[at][column] != "r")
    if left is [winner] and rng.chance(0.5) { rows[winner][column] = "" }
    is_cleared = left.any(at => rows[at][column] == "o")
    if is_cleared { left.retain(at => rows[at][column] == "o") }
    bar += if is_cleared { 2 } else { -2 }
  }
}

// The copies of each athlete make ties likely.
test "a legal jump-off matches a plain model, and so does one with a slip in it" (
  drawn: SmallField,
  rules: FewRules,
  seed: Int,
) {
  var rng = random.new(seed)
  var field = drawn.first_items(5).flat_map(athlete => { List.filled(rng.between(1, 4), athlete) })

  rng.shuffle(edit field)
  format = Format { rules }
  before = Recount(sheet.read(sheet_of(field)), format).standings
  tied = List.filled_by(field.size, at => at).filter(at => before[at].is_waiting())
  var rows = sheet_of(field).lines().map(line => line.split(',').map(cell => "{cell}"))
  add_jump_off(edit rows, tied.map(at => at + 2), edit rng)
  text = rows.map(row => row.join(",")).join("\n")
  jumped = recount_as_modeled(text, format) else panic("a legal jump-off was rejected:\n{text}")
  for at, after in jumped.standings {
    expect if tied.has(at) { after.place.number <= tied.size } else { after == before[at] }
    expect (after.old_score, after.old_place) == (before[at].old_score, before[at].old_place)
  }

  // The slip may be in an extra round.
  rows[0].push("JO 2.10")
  for edit row in rows[1..] { row.push("") }
  at = rng.below(rows.size)
  column = rng.between(5, rows[0].size - 1)
  slips: [Str] = if at == 0 { ["JO 2.00", "JO 2.05", "JO 2.08"] } else { ["", "o", "x", "r"] }
  rows[at][column] = slips[rng.below(slips.size)]
  _ = recount_as_modeled(rows.map(row => row.join(",")).join("\n"), format)
}

// The second opinion here is the old module's own, on the same cards with the finishes erased.
test "the causes agree with how the old numbers compare once the late failures are erased" (
  field: List<Athlete>,
  rules: List<Rule>,
) {
  recounted = Recount(sheet.read(sheet_of(field)), Format { rules })
  erased = Recount(sheet.read(sheet_of(field, has_finishes: false)), Format { rules })
  expect erased.standings.map(each => (each.place, each.is_waiting()))
    == recounted.standings.map(each => (each.place, each.is_waiting()))

  for change in changes.find(recounted) {
    for shift in change.shifts {
      own = recounted.standings[change.athlete]
      other = recounted.standings[shift.rival]
      lead = (own.old_score - other.old_score).sign()
      lead_without = (
        erased.standings[change.athlete].old_score - erased.standings[shift.rival].old_score
      ).sign()
      old_order = (other.old_place - own.old_place).sign()
      new_order = (other.place.number - own.place.number).sign()
      expect shift.causes.late_failures == (lead != lead_without and old_order != lead_without)
      expect shift.causes.sheet_order == (lead == 0 and lead_without == 0)
      expect shift.causes.other_rules == (new_order != lead_without)
      expect (shift.was == :behind) == (other.old_place < own.old_place)
      expect (shift.now == :behind) == (other.place.number < own.place.number)
      expect (shift.now == :level) == (other.place.number == own.place.number)
    }
  }
}

// Changes one byte of a sheet, or cuts the sheet short there.
test "a damaged sheet is recounted or rejected, and never crashes" (position: u8, new_byte: u8?) {
  var bytes = copy "Athlete,2.00,2.05,2.1\r\n\"Lee, Ada\",xo,x-,xx\nBéa,xo,r\nCai,-,,xxx\n".bytes
  at = Int(position) % bytes.size
  if new_byte is some(byte) { bytes[at] = byte } else { bytes.truncate(at) }
  given = sheet.read(sheet.decode(bytes)) catch e {
    expect 1 <= e.line <= 5
    return
  }

  recounted = Recount(given, Format {})
  expect recounted.standings.size + recounted.no_marks.size == given.entries.size
  _ = explanations(recounted)
}
