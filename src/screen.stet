// A grid of cells with a cursor, and the edits that a terminal makes to it. Rows and columns count
// from 0, and a range leaves out its end.
import ./cell { Cell, right_half }

pub const max_width = 500
pub const max_height = 200

pub type Width = Int where 2 <= it <= max_width  // A wide character has to fit.
pub type Height = Int where 1 <= it <= max_height
pub type Row = Int where 0 <= it < max_height
pub type Column = Int where 0 <= it < max_width

// A line keeps its id as it scrolls, so moves and pointers can follow it.
pub type LineId = u64

pub data Cursor { row: Row = 0, column: Column = 0, is_visible: Bool = true }

pub type Screen {
  pub readonly width: Width,
  pub readonly rows: List<List<Cell>>,
  pub readonly line_ids: List<LineId>,
  pub readonly cursor: Cursor,
  next_line_id: LineId,
}
  // Whatever the host sends, the screen is a rectangle and the cursor is on it.
  claim 1 <= @rows.size <= max_height and @line_ids.size == @rows.size
  claim every cells in @rows { cells.size == @width }
  claim @cursor.row < @rows.size and @cursor.column < @width

pub fn Screen.new(width: Width, height: Height) -> Screen {
  Screen {
    width,
    rows: List.filled(height, List.filled(width, Cell {})),
    line_ids: List.filled_by(height, row => u64(row)),
    cursor: Cursor {},
    next_line_id: u64(height),
  }
}

pub fn Screen.height(self) -> Height { @rows.size }

// Returns the row that a line is on, unless it has scrolled off or been erased.
pub fn Screen.row_of(self, line: LineId) -> Size? { @line_ids.find(line) }

// As on any terminal, the cursor stops at the edges.
pub fn Screen.move_cursor(edit self, row: Int, column: Int) {
  @cursor.row = row.clamp(0, @rows.size - 1)
  @cursor.column = column.clamp(0, @width - 1)
}

pub fn Screen.show_cursor(edit self, is_visible: Bool) { @cursor.is_visible = is_visible }

// Writes a character that takes `size` cells.
pub fn Screen.put(edit self, row: Row, column: Column, cell: Cell, size: Int) {
  require row < @rows.size, 1 <= size <= 2, column + size <= @width

  edit cells = @rows[row]
  cut_before(edit cells, column)
  cut_before(edit cells, column + size)
  cells[column] = cell
  if size == 2 {
    cells[column + 1] = Cell { char: right_half, style: cell.style }
  }
}

// Erases the columns `start..end` of the cursor's row.
pub fn Screen.erase_cells(edit self, start: Size, end: Size, blank: Cell) {
  require start <= end <= @width

  edit cells = @rows[@cursor.row]
  cut_before(edit cells, start)
  cut_before(edit cells, end)
  cells[start..end].fill(blank)
}

// Inserts blanks at the cursor, and pushes the rest of its row to the right.
pub fn Screen.insert_cells(edit self, count: Size, blank: Cell) {
  column = @cursor.column
  shift = min(count, @width - column)
  @erase_cells(@width - shift, @width, blank)
  edit cells = @rows[@cursor.row]
  cut_before(edit cells, column)
  cells[column..].rotate_right(shift)
}

// Deletes cells at the cursor, and pulls the rest of its row to the left.
pub fn Screen.delete_cells(edit self, count: Size, blank: Cell) {
  column = @cursor.column
  shift = min(count, @width - column)
  @erase_cells(column, column + shift, blank)
  @rows[@cursor.row][column..].rotate_left(shift)
}

// Replaces the rows `top..bottom` with new, blank lines.
pub fn Screen.erase_lines(edit self, top: Size, bottom: Size, blank: Cell) {
  require top <= bottom <= @rows.size

  for row in top..bottom {
    @rows[row].fill(blank)
    @line_ids[row] = @next_line_id
    @next_line_id = @next_line_id.checked_add(1) else line_ids_ran_out()
  }
}

pub fn line_ids_ran_out() -> never { panic("a session used 2^64 lines") }

pub fn Screen.scroll_up(edit self, top: Size, bottom: Size, count: Size, blank: Cell) {
  require top <= bottom <= @rows.size

  shift = min(count, bottom - top)
  @rows[top..bottom].rotate_left(shift)
  @line_ids[top..bottom].rotate_left(shift)
  @erase_lines(bottom - shift, bottom, blank)
}

pub fn Screen.scroll_down(edit self, top: Size, bottom: Size, count: Size, blank: Cell) {
  require top <= bottom <= @rows.size

  shift = min(count, bottom - top)
  @rows[top..bottom].rotate_right(shift)
  @line_ids[top..bottom].rotate_right(shift)
  @erase_lines(top, top + shift, blank)
}

// Crops or pads the screen at the right and the bottom, but drops lines from the top sooner than
// lose the cursor's line.
pub fn Screen.resize(edit self, width: Width, height: Height) {
  claim @width == width and @rows.size == height

  dropped = max(@cursor.row + 1 - height, 0)
  kept = min(@rows.size - dropped, height)
  rows =
    List.filled_by(height, row => fitted(if row < kept { @rows[dropped + row] } else { [] }, width))
  line_ids = List.filled_by(height, row => if row < kept { @line_ids[dropped + row] } else { 0 })
  cursor = Cursor { ..@cursor, row: @cursor.row - dropped, column: min(@cursor.column, width - 1) }
  self = Screen { width, rows, line_ids, cursor, next_line_id: @next_line_id }
  @erase_lines(kept, height, Cell {})  // This gives the new lines their ids.
}

fn fitted(cells: [Cell], width: Width) -> List<Cell> {
  claim result.size == width

  var resized = copy cells
  cut_before(edit resized, width)
  resized.truncate(width)
  resized.grow_to(width, Cell {})
  resized
}

// Goes back to an earlier copy of this screen, without handing out any line's id a second time.
pub fn Screen.restore(edit self, take earlier: Screen) {
  earlier.next_line_id = @next_line_id
  earlier.cursor.is_visible = @cursor.is_visible
  earlier.resize(@width, @height())
  self = earlier
}

// Blanks a wide character whose second half is at `column`, since an edit is about to split it.
fn cut_before(edit cells: [Cell], column: Size) {
  if 0 < column < cells.size and cells[column].char == right_half {
    cells[column - 1].char = ' '
    cells[column].char = ' '
  }
}
