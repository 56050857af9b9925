// Reads the two-column lists that the user writes, usually in a spreadsheet.
import csv
import ./problem

// Moves to the next row that isn't blank, and returns false if there's none.
fn next_filled(edit rows: csv.Reader) -> Bool {
  while rows.next() {
    if not rows.row.all(cell => cell.is_blank()) { return true }
  }

  false
}

// Calls `visit` with each row's cells in the two named columns, as they're written, and its line
// number. Blank rows and other columns are ignored.
pub fn each_row<E>(text: Str, first: Str, second: Str, visit: fn(Str, Str, Int) fails E) {
  // `named_reader` won't do, since it judges names before they're trimmed, and blank rows too.
  var rows = csv.reader(text, ',')
  names = if next_filled(edit rows) { rows.row.map(name => "{name.trim()}") } else { List<Text>() }

  missing_header =
    problem.on_line(rows.line, "expected a header with the columns {first} and {second}")
  first_column = names.find(first) else fail missing_header
  second_column = names.find(second) else fail missing_header
  for wanted in [first, second] {
    if names.count(name => name == wanted) > 1 {
      fail problem.on_line(rows.line, "two columns are named {wanted}")
    }
  }

  while next_filled(edit rows) {
    if rows.row.size != names.size {
      fail csv.ParseError { line: rows.line, kind: :wrong_cell_count }
    }

    visit(rows.row[first_column], rows.row[second_column], rows.line)
  }
}
