// A slow, plain model of all that a recount prints. It works from the sheet's letters, and calls
// nothing of the program's or the old module's, so keep it apart from them.
import unicode { Align }

// The rules are the words of --ties, and the standard is written as on the sheet.
pub data Supplied {
  rules: List<Text> = ["at-best", "failures"],
  shares_first: Bool = false,
  standard: Text? = none,
  top: Int? = none,
  reserves: Int? = none,
}

// There's a cell for every height, and a jump for every round of the jump-off.
data Row {
  at: Int,
  name: Text,
  cells: List<Text>,
  jumps: List<Text>,
  place: Int = 0,
  old_place: Int = 0,
  takes_part: Bool = false,
  out_in_round: Int? = none,
}

pub type Model {
  heights: List<Text>,
  bars: List<Text>,
  placed: List<Row>,
  unplaced: List<Row>,
  supplied: Supplied,
}

pub data IllegalJumpOff { line: Int }

// The cards have to be legal, with no quotes or capital marks, and two decimals in each height.
pub fn Model.new(sheet: Str, supplied: Supplied) -> Model {
  lines = sheet.lines().map(line => line.split(',').map(cell => "{cell}"))
  heights = lines[0][1..].filter(heading => not heading.starts_with("JO "))
  var bars = lines[0][1 + heights.size..].map(heading => "{heading[3..]}"), rows = List<Row>()
  for at, line in lines[1..] {
    cells = List.filled_by(lines[0].size - 1, column => "{line.get(column + 1) else ""}")
    rows.push(Row { at, name: line[0], cells: cells[..heights.size], jumps: cells[heights.size..] })
  }

  while not bars.is_empty() and rows.all(row => row.jumps[bars.size - 1] == "") {
    _ = bars.pop()
    for edit row in rows { _ = row.jumps.pop() }
  }

  placed = rows.filter(row => row.cells.join("").contains("o"))
  var model = Model {
    heights,
    bars,
    placed: placed.map(row => Row {
      ..row,
      place: 1 + placed.count(other => other.key(supplied.rules) < row.key(supplied.rules)),
      old_place: 1 + placed.count(other => (other.old_key(), other.at) < (row.old_key(), row.at)),
    }),
    unplaced: rows.filter(row => not row.cells.join("").contains("o")),
    supplied,
  }

  model.jump_off()
  model
}

fn centimetres(height: Str) -> Int { height.replace(".", "").to_int() else panic("a typo") }

// Plays the rounds in turn. An athlete's place is fixed at the moment when they go out.
fn Model.jump_off(edit self) {
  var left = @placed.filter(row => @jumps_off(row))
  for edit row in @placed { row.takes_part = left.any(tied => tied.at == row.at) }
  for round in 0..@bars.size {
    for row in (@placed + @unplaced).sorted_by(each => each.at) {
      may_jump = left.size > 1 and left.any(each => each.at == row.at)
      if row.jumps[round] != "" and not may_jump { fail IllegalJumpOff { line: row.at + 2 } }
    }

    left = @put_out(left, "r", round)
    if left.size <= 1 { continue }
    if left.first_where(row => row.jumps[round] == "") is some(row) {
      fail IllegalJumpOff { line: row.at + 2 }
    }

    if left.any(row => row.jumps[round] == "o") { left = @put_out(left, "x", round) }
  }

  for round, bar in @bars {
    is_right = if round == 0 {
      @placed.all(row => bar > @heights[row.best()] or not row.takes_part)
    } else {
      rise = if @placed.any(row => row.jumps[round - 1] == "o") { 2 } else { -2 }
      centimetres(bar) == centimetres(@bars[round - 1]) + rise
    }

    if not is_right { fail IllegalJumpOff { line: 1 } }
  }
}

// Returns those who stay in.
fn Model.put_out(edit self, left: [Row], mark: Str, round: Int) -> List<Row> {
  staying = left.filter(row => row.jumps[round] != mark)
  for edit row in @placed {
    if row.jumps[round] == mark {
      row.place = staying.size + 1
      row.out_in_round = round
    }
  }

  staying
}

fn Model.highest(self, row: Row) -> Text {
  var highest = @heights[row.best()]
  for round, bar in @bars {
    if row.jumps[round] == "o" and bar > highest { highest = bar }
  }

  highest
}

fn Row.best(self) -> Int {
  @cells.find_last_where(cell => cell.contains("o")) else panic("NM")
}

fn Row.all_failures(self) -> Int { @cells.join("").count("x") }

fn Row.count(self, rule: Str) -> Int {
  letters = @cells[..@best() + 1].join("")
  match rule {
    "at-best" => @cells[@best()].count("x") + 1
    "failures" => letters.count("x")
    "jumps" => letters.count("x") + letters.count("o")
    else => panic("a typo")
  }
}

// The smaller key is ahead.
fn Row.key(self, rules: [Text]) -> List<Int> { [-@best()] + rules.map(rule => @count(rule)) }

fn Row.old_key(self) -> List<Int> { [-@best(), @count("at-best"), @all_failures()] }

fn Model.is_tied(self, row: Row) -> Bool { @placed.count(other => other.place == row.place) > 1 }

fn Model.place_text(self, row: Row) -> Text { "{if @is_tied(row) { "=" } else { "" }}{row.place}" }

fn Model.jumps_off(self, row: Row) -> Bool {
  is_final = @supplied.standard is none and @supplied.top is none
  is_final and not @supplied.shares_first and @place_text(row) == "=1" and row.out_in_round is none
}

fn Model.qualifies(self, row: Row, place: Int) -> Text {
  if @supplied.standard is some(height) and @heights[row.best()] >= height { return "Q" }
  if @supplied.top is some(top) and place <= top { "q" } else { "" }
}

fn Model.by_place(self) -> List<Row> { @placed.sorted_by(row => (row.place, row.at)) }

// Going down the results, the first N who didn't qualify are numbered in turn. Anyone who shares a
// place with one of them gets the first number at that place.
fn Model.reserve(self, row: Row) -> Text? {
  waiting = @by_place().filter(other => @qualifies(other, other.place) == "")
  at = try waiting.first_items(try @supplied.reserves).find_where(other => other.place == row.place)
  "R{at + 1}"
}

// A height at which nobody has a mark has no column.
fn Model.columns(self, cells: [Text]) -> List<Text> {
  rows = @placed + @unplaced
  var kept = List<Text>()
  for at, cell in cells {
    if rows.any(row => row.cells[at] != "") { kept.push(cell) }
  }

  kept
}

pub fn Model.results(self) -> Text {
  var lines = List<List<Text>>()
  headings = @columns(@heights) + @bars.map(bar => "JO {bar}")
  lines.push(["Place", "Athlete", "Best"] + headings + ["Old place", "Old number"])
  for row in @by_place() {
    best = @heights[row.best()]
    number = "{best.replace(".", "")}{9 - row.count("at-best")}{9999 - row.all_failures()}"
    note = if @jumps_off(row) {
      "jump-off"
    } else if row.takes_part {
      "after jump-off"
    } else {
      @reserve(row) else @qualifies(row, row.place)
    }

    var line = [@place_text(row), row.name, @highest(row)] + @columns(row.cells) + row.jumps
    lines.push(line + ["{row.old_place}", number, note])
  }

  for row in @unplaced { lines.push(["", row.name, "NM"] + @columns(row.cells)) }

  unicode.format_table(lines, [Align.right])
}

fn Model.changed(self) -> List<Row> {
  @by_place().filter(row => @place_text(row) != "{row.old_place}")
}

fn side(own: Int, other: Int) -> Str {
  if own < other { "ahead of" } else if own == other { "level with" } else { "behind" }
}

fn was(own: Row, other: Row) -> Str { side(own.old_place, other.old_place) }

fn now(own: Row, other: Row) -> Str { side(own.place, other.place) }

fn Model.rivals(self, own: Row) -> List<Row> {
  @placed.filter(other => was(own, other) != now(own, other))
}

fn by_usual_rules(own: Row, other: Row) -> Str {
  if own.count("at-best") != other.count("at-best") {
    return side(own.count("at-best"), other.count("at-best"))
  }

  side(own.count("failures"), other.count("failures"))
}

fn blames_late_failures(own: Row, other: Row) -> Bool {
  was(own, other) != by_usual_rules(own, other)
    and side(own.all_failures(), other.all_failures())
      != side(own.count("failures"), other.count("failures"))
}

fn Model.late(self, row: Row) -> Text {
  var quoted = List<Text>()
  for at, cell in row.cells {
    if at > row.best() and cell.contains("x") { quoted.push("{cell} at {@heights[at]}") }
  }

  count = row.cells[row.best() + 1..].join("").count("x")
  if count == 0 { "0" } else { "{count} ({quoted.join(", ")})" }
}

table words(rule: Str) -> Str {
  "at-best"  => "jumps at the best height"
  "failures" => "failures up to the best height"
  else       => "jumps up to the best height"
}

fn against(own: Row, other: Row, rule: Str) -> Text {
  "{own.count(rule)} against {other.count(rule)} in {words(rule)}."
}

fn Model.old_reason(self, own: Row, other: Row) -> Text {
  if own.count("at-best") != other.count("at-best") { return against(own, other, "at-best") }
  var text = "{own.all_failures()} against {other.all_failures()} in failures on the whole card"
  if own.all_failures() == other.all_failures() { text.add(", so the order of the sheet decided") }
  if blames_late_failures(own, other) {
    text.add(".\n         Of those, {@late(own)} against {@late(other)} were above ")
    text.add("{@heights[own.best()]}, and shouldn't have mattered")
  }

  "{text}."
}

fn Model.new_reason(self, own: Row, other: Row) -> Text {
  exits = [own, other].filter_map(row => row.out_in_round)
  if own.takes_part and other.takes_part and exits.min() is some(round) {
    marks =
      [own, other].map(row => if row.jumps[round] == "" { "no jump" } else { row.jumps[round] })
    return "{marks.join(" against ")} in round {round + 1} of the jump-off, at {@bars[round]}."
  }

  var equal = List<Text>()
  for rule in @supplied.rules {
    if own.count(rule) != other.count(rule) { return against(own, other, rule) }
    equal.push("{words(rule)} ({own.count(rule)})")
  }

  if equal.is_empty() { return "the same height, and ties aren't broken." }
  "equal in {equal.join(" and ")}."
}

fn Model.consequence(self, row: Row) -> Str {
  match (@qualifies(row, row.old_place) != "", @qualifies(row, row.place) != "") {
    (false, true) => ", and now qualifies"
    (true, false) => ", and no longer qualifies"
    else => if @jumps_off(row) { ", for a jump-off" } else { "" }
  }
}

// All that's said of a rival, with a star for the name.
fn Model.story(self, own: Row, other: Row) -> Text {
  "  Was {was(own, other)}, now {now(own, other)}: *\n"
    + "    Old: {@old_reason(own, other)}\n    New: {@new_reason(own, other)}\n"
}

pub fn Model.explanations(self) -> Text {
  if @changed().is_empty() { return "No place changed.\n" }
  @changed()
    .map(own => {
      var text = "{own.name}, {@highest(own)}: from {own.old_place} to {@place_text(own)}"
      text.add("{@consequence(own)}\n")
      for story, rivals in @rivals(own).group_by(other => @story(own, other)) {
        text.add(story.replace("*", rivals.map(other => other.name).join("; ")))
      }

      text
    })
    .join("\n")
}

pub fn Model.has_changes(self) -> Bool { not @changed().is_empty() }

pub fn heading(supplied: Supplied) -> Text {
  rules = supplied.rules.map(rule => "fewest {words(rule)}").join(", then ")
  var text = if rules.is_empty() { "Ties: not broken.\n" } else { "Ties: {rules}.\n" }
  if supplied.standard is some(height) { text.add("Q: cleared {height} or higher.\n") }
  if supplied.top is some(top) { text.add("q: placed in the top {top}, ties included.\n") }
  if supplied.reserves is some(next) {
    text.add("R: reserves, the next {next} in line, ties included.\n")
  }

  text
}

fn blames(own: Row, other: Row, cause: Str) -> Bool {
  match cause {
    "failures above the best height" => blames_late_failures(own, other)
    "ties left in the order of the sheet" =>
      own.old_key() == other.old_key() and by_usual_rules(own, other) == "level with"
    else => now(own, other) != by_usual_rules(own, other)
  }
}

pub fn totals(models: [Model], supplied: Supplied) -> Text {
  var rows: List<(Text, Int)> = [
    ("Competitions", models.size),
    ("  with a changed place", models.count(each => each.has_changes())),
    ("  with a jump-off", models.count(each => each.placed.any(row => each.jumps_off(row)))),
    ("Places", models.sum(each => each.placed.size)),
    ("  changed", models.sum(each => each.changed().size)),
  ]
  causes = [
    "failures above the best height",
    "ties left in the order of the sheet",
    "tie rules that differ from the old ones",
  ]
  for blamed in causes {
    count = models.sum(each => {
      each.changed().count(own => each.rivals(own).any(other => blames(own, other, blamed)))
    })

    rows.push(("    by {blamed}", count))
  }

  if supplied.standard is not none or supplied.top is not none {
    count =
      models.sum(each => each.placed.count(row => each.consequence(row).contains("qualifies")))
    rows.push(("  moved across the cutoff", count))
  }

  unicode.format_table(rows.map(((label, count)) => [label, "{count}"]), [Align.left, Align.right])
}
