// A grid of cells with a cursor, and the edits that a terminal makes to it. Rows and columns count
// from 0, and a range leaves out its end.
import ./cell { Cell, right_half }

pub const max_width = 500
pub const max_height = 200

pub type Width = Int where 2 <= it <= max_width  // A wide character has to fit.
pub type Height = Int where 1 <= it <= max_height
pub type Row = Int where 0 <= it < max_height
pub type Column = Int where 0 <= it < max_width

// A line keeps its id as it scrolls, so moves and pointers can follow it.
pub type LineId = u64

pub data Cursor { row: Row = 0, column: Column = 0, is_visible: Bool = true }

pub type Screen {
  pub readonly width: Width,
  pub readonly rows: List<List<Cell>>,
  pub readonly line_ids: List<LineId>,
  pub readonly cursor: Cursor,
  next_line_id: LineId,
}
  // Whatever the host sends, the screen is a rectangle and the cursor is on it.
  claim 1 <= @rows.size <= max_height and @line_ids.size == @rows.size
  claim every cells in @rows { cells.size == @width }
  claim @cursor.row < @rows.size and @cursor.column < @width

  // No two lines have the same id, and a new line never gets the id of one that has gone.
  claim every row, line in @line_ids {
    every above in 0..row { @line_ids[above] != line }
  }
  claim every line in @line_ids { line < @next_line_id }
  claim every method { @follows(old self) }

  // Only these methods change which line is on a row, and each says how.
  claim every method except [erase_lines, scroll_up, scroll_down, resize, restore] {
    @line_ids == old @line_ids
  }

pub fn Screen.new(width: Width, height: Height) -> Screen {
  Screen {
    width,
    rows: List.filled(height, List.filled(width, Cell {})),
    line_ids: List.filled_by(height, row => u64(row)),
    cursor: Cursor {},
    next_line_id: u64(height),
  }
}

pub fn Screen.height(self) -> Height { @rows.size }

// Returns the row that a line is on, unless it has scrolled off or been erased.
pub fn Screen.row_of(self, line: LineId) -> Size? { @line_ids.find(line) }

// As on any terminal, the cursor stops at the edges.
pub fn Screen.move_cursor(edit self, row: Int, column: Int) {
  @cursor.row = row.clamp(0, @rows.size - 1)
  @cursor.column = column.clamp(0, @width - 1)
}

pub fn Screen.show_cursor(edit self, is_visible: Bool) { @cursor.is_visible = is_visible }

// Writes a character that takes `size` cells. A wide one that's concealed comes as a space, and
// leaves two.
pub fn Screen.put(edit self, row: Row, column: Column, cell: Cell, size: Int) {
  require row < @rows.size, 1 <= size <= 2, column + size <= @width

  edit cells = @rows[row]
  cut_before(edit cells, column)
  cut_before(edit cells, column + size)
  cells[column] = cell
  if size == 2 {
    cells[column + 1] = if cell.char == ' ' { cell } else { Cell { ..cell, char: right_half } }
  }
}

// Erases the columns `start..end` of the cursor's row.
pub fn Screen.erase_cells(edit self, start: Size, end: Size, blank: Cell) {
  require start <= end <= @width

  edit cells = @rows[@cursor.row]
  cut_before(edit cells, start)
  cut_before(edit cells, end)
  cells[start..end].fill(blank)
}

// Inserts blanks at the cursor, and pushes the rest of its row to the right.
pub fn Screen.insert_cells(edit self, count: Size, blank: Cell) {
  column = @cursor.column
  shift = min(count, @width - column)
  @erase_cells(@width - shift, @width, blank)
  edit cells = @rows[@cursor.row]
  cut_before(edit cells, column)
  cells[column..].rotate_right(shift)
}

// Deletes cells at the cursor, and pulls the rest of its row to the left.
pub fn Screen.delete_cells(edit self, count: Size, blank: Cell) {
  column = @cursor.column
  shift = min(count, @width - column)
  @erase_cells(column, column + shift, blank)
  @rows[@cursor.row][column..].rotate_left(shift)
}

// Replaces the rows `top..bottom` with new, blank lines.
pub fn Screen.erase_lines(edit self, top: Size, bottom: Size, blank: Cell) {
  require top <= bottom <= @rows.size
  claim @rows.size == old @rows.size
  claim every row in 0..@rows.size {
    if top <= row < bottom { @is_new(row, old self) } else { @has_line(row, old self, row) }
  }

  for row in top..bottom {
    @rows[row].fill(blank)
    @line_ids[row] = @next_line_id
    @next_line_id = @next_line_id.checked_add(1) else line_ids_ran_out()
  }
}

pub fn line_ids_ran_out() -> never { panic("a session used 2^64 lines") }

pub fn Screen.scroll_up(edit self, top: Size, bottom: Size, count: Size, blank: Cell) {
  require top <= bottom <= @rows.size
  claim @is_scrolled(old self, top, bottom, count)

  shift = min(count, bottom - top)
  @rows[top..bottom].rotate_left(shift)
  @line_ids[top..bottom].rotate_left(shift)
  @erase_lines(bottom - shift, bottom, blank)
}

pub fn Screen.scroll_down(edit self, top: Size, bottom: Size, count: Size, blank: Cell) {
  require top <= bottom <= @rows.size
  claim @is_scrolled(old self, top, bottom, -count)

  shift = min(count, bottom - top)
  @rows[top..bottom].rotate_right(shift)
  @line_ids[top..bottom].rotate_right(shift)
  @erase_lines(top, top + shift, blank)
}

// Crops or pads the screen at the right and the bottom, but drops lines from the top sooner than
// lose the cursor's line.
pub fn Screen.resize(edit self, width: Width, height: Height) {
  claim @width == width and @rows.size == height
  claim @is_resized(old self)

  dropped = max(@cursor.row + 1 - height, 0)
  kept = min(@rows.size - dropped, height)
  rows =
    List.filled_by(height, row => fitted(if row < kept { @rows[dropped + row] } else { [] }, width))
  next_line_id = @next_line_id.checked_add(u64(height - kept)) else line_ids_ran_out()
  line_ids = List.filled_by(height, row => {
    if row < kept { @line_ids[dropped + row] } else { @next_line_id + u64(row - kept) }
  })

  cursor = Cursor { ..@cursor, row: @cursor.row - dropped, column: min(@cursor.column, width - 1) }
  self = Screen { width, rows, line_ids, cursor, next_line_id }
}

fn fitted(cells: [Cell], width: Width) -> List<Cell> {
  claim result.size == width and is_fitted(result, cells)

  var resized = copy cells
  cut_before(edit resized, width)
  resized.truncate(width)
  resized.grow_to(width, Cell {})
  resized
}

// Goes back to an earlier copy of this screen, without handing out any line's id a second time.
pub fn Screen.restore(edit self, take earlier: Screen) {
  claim @width == old @width and @rows.size == old @rows.size and @is_resized(earlier)
  claim every row in 0..@rows.size {
    @is_new(row, old self) or earlier.line_ids.has(@line_ids[row])
  }

  earlier.next_line_id = max(earlier.next_line_id, @next_line_id)
  earlier.cursor.is_visible = @cursor.is_visible
  earlier.resize(@width, @height())
  self = earlier
}

// Blanks a wide character whose second half is at `column`, since an edit is about to split it.
fn cut_before(edit cells: [Cell], column: Size) {
  if 0 < column < cells.size and cells[column].char == right_half {
    cells[column - 1].char = ' '
    cells[column].char = ' '
  }
}

// This row has the line that `before` had on the row `from`, with its id and its cells.
pub spec fn Screen.has_line(self, row: Int, before: Screen, from: Int) -> Bool {
  0 <= row < @rows.size
    and 0 <= from < before.rows.size
    and @line_ids[row] == before.line_ids[from]
    and @rows[row] == before.rows[from]
}

// This row's id had never been given out by the time of `before`.
pub spec fn Screen.is_new(self, row: Int, before: Screen) -> Bool {
  0 <= row < @rows.size and @line_ids[row] >= before.next_line_id
}

// No id that had been given out by the time of `before` will be given out again.
pub spec fn Screen.follows(self, before: Screen) -> Bool { @next_line_id >= before.next_line_id }

// The lines of `top..bottom` have gone `up` rows, or down if that's negative, and new ones have
// filled the gap. The other lines are where they were.
pub spec fn Screen.is_scrolled(self, before: Screen, top: Int, bottom: Int, up: Int) -> Bool {
  @rows.size == before.rows.size and every row in 0..@rows.size {
    if not top <= row < bottom {
      @has_line(row, before, row)
    } else if top <= row + up < bottom {
      @has_line(row, before, row + up)
    } else {
      @is_new(row, before)
    }
  }
}

// The cursor is on the same line, and each line is as far from it as it was, with its id and the
// cells that fit. Any other row is new.
pub spec fn Screen.is_resized(self, before: Screen) -> Bool {
  every row in 0..@rows.size {
    from = row - @cursor.row + before.cursor.row
    if 0 <= from < before.rows.size {
      @line_ids[row] == before.line_ids[from] and is_fitted(@rows[row], before.rows[from])
    } else {
      @is_new(row, before)
    }
  }
}

// The last cell is blanked if it was the first half of a wide character.
spec fn is_fitted(cells: [Cell], before: [Cell]) -> Bool {
  every column, cell in cells {
    cell == (before.get(column) else Cell {})
      or (column == cells.size - 1
        and before.get(column + 1)?.char == right_half
        and cell.char == ' ')
  }
}
