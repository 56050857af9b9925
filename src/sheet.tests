import random
import ./problem { Problem }

// Returns a row of up to five cells that hold nothing but spaces.
fn draw_blank_row(edit rng: random.Rng) -> Text {
  List.filled_by(1 + rng.below(5), _ => " ".repeat(rng.below(2))).join(",")
}

// Each cell says which line and column it's in.
fn filled_row(line: Int, width: Size) -> Text {
  List.filled_by(width, column => " {line}:{column} ").join(",")
}

fn read_rows(lines: [Text]) -> List<Text> {
  var rows = List<Text>()
  each_row(lines.join("\n"), "property", "path", (property, path, line) => {
    rows.push("{line} {property} {path}")
  })

  rows
}

test "a list is read whole or refused, whatever blank rows and other columns it has" (seed: u64) {
  var rng = random.new(seed)
  var names: List<Text> = ["property", "path"]
  extras: List<Text> = ["note", "note", "", "", "paths", "property", "path"]
  for _ in 0..rng.below(4) { names.push(extras[rng.below(extras.size)]) }
  rng.shuffle(edit names)

  var lines = List.filled_by(rng.below(2), _ => draw_blank_row(edit rng))
  lines.push(names.map(name => "{" ".repeat(rng.below(2))}{name}").join(","))
  property = names.find("property") else panic("it was listed")
  path = names.find("path") else panic("it was listed")
  var expected = List<Text>()
  for _ in 0..rng.below(5) {
    if rng.below(2) == 0 { lines.push(draw_blank_row(edit rng)) }
    line = lines.size + 1
    lines.push(filled_row(line, names.size))
    expected.push("{line}  {line}:{property}   {line}:{path} ")
  }

  if ["property", "path"].any(wanted => names.count(name => name == wanted) > 1) {
    expect read_rows(lines) fails Problem { .. }
    return
  }

  expect read_rows(lines) == expected

  // A comma too many or too few may have moved a cell to another column.
  lines.push(filled_row(lines.size + 1, names.size + each(-1, 1)))
  expect read_rows(lines) fails csv.ParseError { kind: :wrong_cell_count, .. }
}
