// Shows a grid as text, for tests to compare.
import ./cell { Cell, right_half }

// Joins the rows with `|`. A space is shown as `.`, and the second half of a wide character as `>`.
pub fn show(rows: [List<Cell>]) -> Text {
  rows.map(cells => cells.map(cell => show_char(cell.char)).join("")).join("|")
}

fn show_char(char: Char) -> Text {
  if char == ' ' { "." } else if char == right_half { ">" } else { "{char}" }
}
