// Reads the two-column lists that the user writes, usually in a spreadsheet.
import csv
import ./problem

// Calls `visit` with each row's trimmed cells in the two named columns, and its line number. Blank
// rows and other columns are ignored.
pub fn each_row<E>(text: Str, first: Str, second: Str, visit: fn(Str, Str, Int) fails E) {
  var rows = csv.named_reader(text, ',')

  // This can't wait for the first row, since a list that lacks its header may seem to have none.
  missing_header = problem.on_line(1, "expected a header with the columns {first} and {second}")
  first_column = rows.names.find_where(name => name.trim() == first) else fail missing_header
  second_column = rows.names.find_where(name => name.trim() == second) else fail missing_header

  while rows.next() {
    if rows.row.all(cell => cell.is_blank()) { continue }
    visit(rows.row[first_column].trim(), rows.row[second_column].trim(), rows.line)
  }
}
