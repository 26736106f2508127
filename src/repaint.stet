// Works out what turns the screen that a viewer has into a later one.
import ./cell { Cell }
import ./screen { Column, Cursor, Height, Row, Screen, Width }

// Repainting this many unchanged cells costs no more than starting another patch.
const max_gap = 3

// The `count` rows that start at `from` in the old screen start at `to` in the new one.
pub data Move { from: Row, to: Row, count: Height }
pub data Patch { row: Row, column: Column, cells: List<Cell> }

pub data Repaint {
  width: Width,
  height: Height,
  cursor: Cursor,
  moves: List<Move>,
  patches: List<Patch>,
}

pub fn between(before: Screen, after: Screen) -> Repaint {
  // Applying it gives the later screen, cell for cell.
  claim result.width == after.width and result.height == after.rows.size
  claim result.cursor == after.cursor and fits(result)
  claim every row in 0..after.rows.size {
    every column in 0..after.width {
      applied(result.moves, result.patches, before.rows, row, column) == after.rows[row][column]
    }
  }

  // A line that's on both screens is moved into place, and isn't patched unless it has changed.
  claim every row, line in after.line_ids {
    if before.line_ids.find(line) is some(from) { source_row(result.moves, row) == from }
  }

  claim every patch in result.patches {
    patch.row < after.rows.size
      and before.rows.get(source_row(result.moves, patch.row)) != after.rows[patch.row]
  }

  claim only_moves_kept_lines(result.moves, result.patches, before, after)

  sources = List.filled_by(after.height(), row => before.row_of(after.line_ids[row]) else row)
  moves = moves_from(sources)
  var patches = List<Patch>()
  for row, wanted in after.rows {
    // The rows above are right, and stay so, since a patch only touches its own row.
    invariant every done in 0..row {
      every column in 0..after.width {
        patched(patches, done, column, old_cell(before.rows, sources[done], column))
          == after.rows[done][column]
      }
    }

    shown = if sources[row] < before.height() { before.rows[sources[row]][..] } else { [] }
    patch_row(edit patches, row, shown, wanted)
  }

  Repaint { width: after.width, height: after.height(), cursor: after.cursor, moves, patches }
}

// Returns the moves that bring each row from its source, with neighbors joined into one.
fn moves_from(sources: [Int]) -> List<Move> {
  claim every row, source in sources { source_row(result, row) == source }
  claim every move in result { move.to + move.count <= sources.size }

  var moves = List<Move>(), start: Size = 0
  while start < sources.size {
    invariant every row, source in sources {
      source_row(moves, row) == if row < start { source } else { row }
    }

    var end = start + 1
    while end < sources.size and sources[end] - end == sources[start] - start { end += 1 }

    if sources[start] != start {
      moves.push(Move { from: sources[start], to: start, count: end - start })
    }

    start = end
  }

  moves
}

// Adds the patches that make a row that shows `shown` show `wanted`.
fn patch_row(edit patches: List<Patch>, row: Row, shown: [Cell], wanted: [Cell]) {
  proved require every patch in patches { patch.row < row }
  claim is_patched(patches, old patches, row, shown, wanted, wanted.size)
  claim every patch in patches {
    (old patches).has(patch) or is_inside(patch, wanted.size, row + 1)
  }

  var start: Size = 0
  while start < wanted.size {
    if wanted[start] == cell_at(shown, start) {
      start += 1
      continue
    }

    end = end_of_change(shown, wanted, start)
    patches.push(Patch { row, column: start, cells: wanted[start..end] })
    start = end
  }
}

// The patches that follow `earlier` mend this row's columns before `end`, and touch nothing else.
spec fn is_patched(
  patches: [Patch],
  earlier: [Patch],
  row: Int,
  shown: [Cell],
  wanted: [Cell],
  end: Int,
) -> Bool {
  (every patch in patches { earlier.has(patch) or (patch.row == row and shown != wanted) })
    and (every column, cell in wanted {
      patched(patches, row, column, cell_at(shown, column))
        == if column < end { cell } else { cell_at(shown, column) }
    })
    and (every other: Int, column: Int, under: Cell {
      other == row
        or patched(patches, other, column, under) == patched(earlier, other, column, under)
    })
}

fn cell_at(cells: [Cell], column: Int) -> Cell { cells.get(column) else Cell {} }

fn end_of_change(shown: [Cell], wanted: [Cell], start: Size) -> Size {
  require start < wanted.size
  claim start < result <= wanted.size

  var end = start + 1
  for column in start + 1..wanted.size {
    if column - end > max_gap { break }
    if wanted[column] != cell_at(shown, column) { end = column + 1 }
  }

  end
}

// However far a line has scrolled, a move brings it to its row, and no patch draws it again.
pub spec fn only_moves_kept_lines(
  moves: [Move],
  patches: [Patch],
  before: Screen,
  after: Screen,
) -> Bool {
  every row in 0..after.rows.size {
    every from in 0..before.rows.size {
      if after.has_line(row, before, from) {
        source_row(moves, row) == from and every patch in patches { patch.row != row }
      }
    }
  }
}

// No move or patch goes past the edge of the new screen.
pub spec fn fits(repaint: Repaint) -> Bool {
  (every move in repaint.moves { move.to + move.count <= repaint.height })
    and every patch in repaint.patches { is_inside(patch, repaint.width, repaint.height) }
}

pub spec fn is_inside(patch: Patch, width: Int, height: Int) -> Bool {
  patch.row < height and patch.column < width and patch.column + patch.cells.size <= width
}

// What a viewer has in a cell once it has applied a repaint, as PROTOCOL.md says to.
pub spec fn applied(
  moves: [Move],
  patches: [Patch],
  shown: [List<Cell>],
  row: Int,
  column: Int,
) -> Cell {
  patched(patches, row, column, old_cell(shown, source_row(moves, row), column))
}

spec fn source_row(moves: [Move], row: Int) -> Int {
  move = moves.last() else return row
  if move.to <= row < move.to + move.count { return move.from + row - move.to }
  source_row(moves[..moves.size - 1], row)
}

spec fn old_cell(shown: [List<Cell>], row: Int, column: Int) -> Cell {
  is_there = 0 <= row < shown.size and 0 <= column < shown[row].size
  if is_there { shown[row][column] } else { Cell {} }
}

spec fn patched(patches: [Patch], row: Int, column: Int, under: Cell) -> Cell {
  claim if every patch in patches { patch.row != row } { result == under }

  last = patches.last() else return under
  if last.row == row and last.cells.get(column - last.column) is some(cell) { return cell }
  patched(patches[..patches.size - 1], row, column, under)
}
