// A slow, plain model of all that a recount prints. It works from the sheet's letters, and calls
// nothing of the program's or the old module's, so keep it apart from them.
import unicode { Align }

// The rules are the words of --ties, and the standard is written as on the sheet.
pub data Supplied {
  rules: List<Text> = ["at-best", "failures"],
  shares_first: Bool = false,
  standard: Text? = none,
  top: Int? = none,
}

// There's a cell for every height.
data Row { at: Int, name: Text, cells: List<Text> }

pub type Model { heights: List<Text>, placed: List<Row>, unplaced: List<Row>, supplied: Supplied }

// The sheet has to be legal, with no quotes or capital marks, and two decimals in each height.
pub fn Model.new(sheet: Str, supplied: Supplied) -> Model {
  lines = sheet.lines().map(line => line.split(',').map(cell => "{cell}"))
  var rows = List<Row>()
  for at, line in lines[1..] {
    cells = List.filled_by(lines[0].size - 1, column => "{line.get(column + 1) else ""}")
    rows.push(Row { at, name: line[0], cells })
  }

  Model {
    heights: lines[0][1..],
    placed: rows.filter(row => row.cells.join("").contains("o")),
    unplaced: rows.filter(row => not row.cells.join("").contains("o")),
    supplied,
  }
}

fn Row.best(self) -> Int {
  @cells.find_last_where(cell => cell.contains("o")) else panic("NM")
}

fn Row.all_failures(self) -> Int { @cells.join("").count("x") }

fn Row.count(self, rule: Str) -> Int {
  letters = @cells[..@best() + 1].join("")
  match rule {
    "at-best" => @cells[@best()].count("x") + 1
    "failures" => letters.count("x")
    "jumps" => letters.count("x") + letters.count("o")
    else => panic("a typo")
  }
}

// The smaller key is ahead.
fn Row.key(self, rules: [Text]) -> List<Int> { [-@best()] + rules.map(rule => @count(rule)) }

fn Row.old_key(self) -> List<Int> { [-@best(), @count("at-best"), @all_failures()] }

fn Model.place(self, row: Row) -> Int {
  1 + @placed.count(other => other.key(@supplied.rules) < row.key(@supplied.rules))
}

fn Model.old_place(self, row: Row) -> Int {
  1 + @placed.count(other => (other.old_key(), other.at) < (row.old_key(), row.at))
}

fn Model.is_tied(self, row: Row) -> Bool {
  @placed.count(other => other.key(@supplied.rules) == row.key(@supplied.rules)) > 1
}

fn Model.place_text(self, row: Row) -> Text {
  "{if @is_tied(row) { "=" } else { "" }}{@place(row)}"
}

fn Model.jumps_off(self, row: Row) -> Bool {
  is_final = @supplied.standard is none and @supplied.top is none
  is_final and not @supplied.shares_first and @place_text(row) == "=1"
}

fn Model.qualifies(self, row: Row, place: Int) -> Text {
  if @supplied.standard is some(height) and @heights[row.best()] >= height { return "Q" }
  if @supplied.top is some(top) and place <= top { "q" } else { "" }
}

fn Model.by_place(self) -> List<Row> { @placed.sorted_by(row => (@place(row), row.at)) }

// A height at which nobody has a mark has no column.
fn Model.columns(self, cells: [Text]) -> List<Text> {
  rows = @placed + @unplaced
  var kept = List<Text>()
  for at, cell in cells {
    if rows.any(row => row.cells[at] != "") { kept.push(cell) }
  }

  kept
}

pub fn Model.results(self) -> Text {
  var lines = List<List<Text>>()
  lines.push(["Place", "Athlete", "Best"] + @columns(@heights) + ["Old place", "Old number"])
  for row in @by_place() {
    best = @heights[row.best()]
    number = "{best.replace(".", "")}{9 - row.count("at-best")}{9999 - row.all_failures()}"
    note = if @jumps_off(row) { "jump-off" } else { @qualifies(row, @place(row)) }
    var line = [@place_text(row), row.name, best] + @columns(row.cells)
    lines.push(line + ["{@old_place(row)}", number, note])
  }

  for row in @unplaced { lines.push(["", row.name, "NM"] + @columns(row.cells)) }

  unicode.format_table(lines, [Align.right])
}
