import ./terminal { Terminal }

// Returns the repaint for what `later` does to a screen of 12 by 4. `^` stands for ESC.
fn repaint_for(earlier: Str, later: Str) -> Repaint {
  var terminal = Terminal(12, 4)
  terminal.write(earlier.replace("^", "\u{1b}"))
  before = terminal.screen
  terminal.write(later.replace("^", "\u{1b}"))
  between(before, terminal.screen)
}

fn patch(row: Row, column: Column, text: Str) -> Patch {
  Patch { row, column, cells: text.char_list().map(char => Cell { char }) }
}

const lines = "one\r\ntwo\r\nthree\r\n$"

test "only what changed is sent, with nearby changes in one patch" {
  repaint = repaint_for(lines, "^[Hx^[3Cy^[4Cz^[2;1Htwo")
  expect repaint.moves == []
  expect repaint.patches == [patch(0, 0, "xne y"), patch(0, 9, "z")]
  expect repaint.cursor == Cursor { row: 1, column: 3 }
}

test "a scroll is one move, even if a line changed on its way up" {
  repaint = repaint_for(lines, " ls\r\na\r\n$")
  expect repaint.moves == [Move { from: 2, to: 0, count: 2 }]
  expect repaint.patches == [patch(1, 2, "ls"), patch(2, 0, "a    ")]
}

test "regions that scrolled different ways each have a move" {
  repaint = repaint_for(lines, "^[1;2r^[S^[3;4r^[T")
  expect repaint.moves == [Move { from: 1, to: 0, count: 1 }, Move { from: 2, to: 3, count: 1 }]
}

test "a screen that's cleared and drawn the same again costs nothing" {
  repaint = repaint_for(lines, "^[H^[2J{lines}")
  expect repaint.moves == [] and repaint.patches == []
}
