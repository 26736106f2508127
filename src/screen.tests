import ./showing { show }

fn screen_of(lines: [Str]) -> Screen {
  var screen = Screen(lines[0].size, lines.size)
  for row, line in lines {
    for column, char in line.char_list() { screen.put(row, column, Cell { char }, 1) }
  }

  screen
}

test "lines keep their ids as they scroll, and new lines get new ones" {
  var screen = screen_of(["aa", "bb", "cc", "dd"])
  screen.scroll_up(1, 4, 1, Cell {})
  expect show(screen.rows) == "aa|cc|dd|.."
  expect screen.line_ids == [0, 2, 3, 4]

  screen.scroll_down(0, 3, 2, Cell {})
  expect show(screen.rows) == "..|..|aa|.."
  expect screen.row_of(0) == 2 and screen.row_of(2) is none

  screen.scroll_up(0, 4, 99, Cell {})
  expect show(screen.rows) == "..|..|..|.."
}

test "cells are inserted and deleted at the cursor" {
  var screen = screen_of(["abcde"])
  screen.move_cursor(0, 1)
  screen.insert_cells(2, Cell {})
  expect show(screen.rows) == "a..bc"
  screen.delete_cells(3, Cell {})
  expect show(screen.rows) == "ac..."
  screen.delete_cells(99, Cell {})
  expect show(screen.rows) == "a...."
}

test "an edit never leaves half of a wide character" {
  var screen = Screen(6, 1)
  for column in [0, 2, 4] { screen.put(0, column, Cell { char: '日' }, 2) }
  screen.put(0, 1, Cell { char: 'x' }, 1)
  expect show(screen.rows) == ".x日>日>"
  screen.insert_cells(1, Cell {})
  expect show(screen.rows) == "..x日>."
  screen.erase_cells(0, 4, Cell {})
  expect show(screen.rows) == "......"
}

test "a line keeps its id when the window shrinks past it, or grows" {
  var screen = screen_of(["aa", "bb", "cc", "dd"])
  screen.move_cursor(2, 0)
  screen.resize(2, 2)
  expect show(screen.rows) == "bb|cc" and screen.line_ids == [1, 2]

  screen.resize(3, 4)
  expect show(screen.rows) == "bb.|cc.|...|..." and screen.line_ids == [1, 2, 4, 5]
}
