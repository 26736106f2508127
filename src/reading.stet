// How PROTOCOL.md says that a viewer reads a repaint's bytes. Only claims use this, and it shares
// nothing but types with the code that writes them. It fails on anything that's off the screen.
import ./cell { Cell, Color, Style }
import ./repaint { Move, Patch, applied, only_moves_kept_lines }
import ./screen { Height, Screen, Width, max_height, max_width }
import ./wire { after_number, first_number, has_number }

pub data Malformed {}

pub spec data Read {
  width: Int,
  height: Int,
  cursor_row: Int,
  cursor_column: Int,
  is_cursor_visible: Bool,
  moves: List<Move>,
  patches: List<Patch>,
}

// A viewer who has the screen `before`, or none yet, and applies these bytes has the screen
// `after`.
pub spec fn paints(bytes: [u8], before: Screen?, after: Screen) -> Bool {
  read = read_repaint(bytes) catch _ { return false }
  shown = before?.rows else []
  read.width == after.width
    and read.height == after.rows.size
    and read.cursor_row == after.cursor.row
    and read.cursor_column == after.cursor.column
    and read.is_cursor_visible == after.cursor.is_visible
    and (every row, cells in after.rows {
      every column, cell in cells {
        applied(read.moves, read.patches, shown, row, column) == cell
      }
    })
    and (before is not some(earlier)
      or only_moves_kept_lines(read.moves, read.patches, earlier, after))
}

// Each of these returns what it read, and the bytes that follow.
pub spec fn read_number(bytes: [u8]) -> (Int, [u8]) fails Malformed {
  claim if succeeds { result.0 >= 0 and result.1.size < bytes.size }

  if not has_number(bytes) { fail Malformed {} }
  (first_number(bytes), after_number(bytes))
}

pub spec fn read_color(bytes: [u8]) -> (Color, [u8]) fails Malformed {
  claim if succeeds { result.1.size < bytes.size }

  match bytes {
    [0, ..] => (:default, bytes[1..])
    [1, index, ..] => (:indexed(index), bytes[2..])
    [2, red, green, blue, ..] => (:rgb(red, green, blue), bytes[4..])
    else => fail Malformed {}
  }
}

pub spec fn read_style(bytes: [u8]) -> (Style, [u8]) fails Malformed {
  claim if succeeds { result.1.size < bytes.size }

  flags = bytes.first() else fail Malformed {}
  if flags >= 32 { fail Malformed {} }
  (foreground, at_background) = read_color(bytes[1..])
  (background, rest) = read_color(at_background)
  style = Style {
    foreground,
    background,
    is_bold: (flags & 1) != 0,
    is_dim: (flags & 2) != 0,
    is_italic: (flags & 4) != 0,
    is_underlined: (flags & 8) != 0,
    is_reversed: (flags & 16) != 0,
  }

  (style, rest)
}

pub spec fn read_char(bytes: [u8]) -> (Char, [u8]) fails Malformed {
  claim if succeeds { result.1.size < bytes.size }

  if bytes.size == 0 or not utf8_whole(bytes, 0) { fail Malformed {} }
  (Char.of(u32(utf8_point(bytes, 0))) else fail Malformed {}, bytes[utf8_width(bytes[0])..])
}

pub spec fn read_cells(bytes: [u8], count: Int, style: Style) -> ([Cell], [u8]) fails Malformed {
  claim if succeeds { result.1.size <= bytes.size }

  if count <= 0 { return ([], bytes) }
  (char, at_next) = read_char(bytes)
  (cells, rest) = read_cells(at_next, count - 1, style)
  ([Cell { char, style }] + cells, rest)
}

// `pen` is the style of the run before.
pub spec fn read_run(bytes: [u8], header: Int, pen: Style) -> ([Cell], Style, [u8])
    fails Malformed {
  claim if succeeds { result.2.size <= bytes.size }

  count = header / 4
  if count <= 0 { fail Malformed {} }
  (style, at_text) = if header % 2 == 1 { read_style(bytes) } else { (pen, bytes) }
  if header % 4 >= 2 {
    (char, rest) = read_char(at_text)
    return (range_list(0, count).map(_ => Cell { char, style }), style, rest)
  }

  (cells, rest) = read_cells(at_text, count, style)
  (cells, style, rest)
}

pub spec fn read_runs(bytes: [u8], pen: Style) -> ([Cell], Style, [u8]) fails Malformed {
  decreases bytes.size
  claim if succeeds { result.2.size < bytes.size }

  (header, at_run) = read_number(bytes)
  if header == 0 { return ([], pen, at_run) }
  (run, style, at_next) = read_run(at_run, header, pen)
  (cells, last_style, rest) = read_runs(at_next, style)
  (run + cells, last_style, rest)
}

pub spec fn read_patches(bytes: [u8], pen: Style, width: Width, height: Height) -> [Patch]
    fails Malformed {
  decreases bytes.size

  if bytes.size == 0 { return [] }
  (row, at_column) = read_number(bytes)
  (column, at_runs) = read_number(at_column)
  (cells, style, rest) = read_runs(at_runs, pen)
  if row >= height or column >= width or column + cells.size > width { fail Malformed {} }
  [Patch { row, column, cells }] + read_patches(rest, style, width, height)
}

pub spec fn read_moves(bytes: [u8], left: Int, height: Height) -> ([Move], [u8]) fails Malformed {
  if left <= 0 { return ([], bytes) }
  (from, at_to) = read_number(bytes)
  (to, at_count) = read_number(at_to)
  (count, at_next) = read_number(at_count)
  if from >= max_height or count == 0 or to + count > height { fail Malformed {} }
  (moves, rest) = read_moves(at_next, left - 1, height)
  ([Move { from, to, count }] + moves, rest)
}

pub spec fn read_repaint(bytes: [u8]) -> Read fails Malformed {
  (width, at_height) = read_number(bytes)
  (height, at_row) = read_number(at_height)
  (cursor_row, at_column) = read_number(at_row)
  (cursor_column, at_visible) = read_number(at_column)
  (visible, at_count) = read_number(at_visible)
  (move_count, at_moves) = read_number(at_count)
  if not 2 <= width <= max_width or not 1 <= height <= max_height or visible > 1 {
    fail Malformed {}
  }

  (moves, at_patches) = read_moves(at_moves, move_count, height)
  patches = read_patches(at_patches, Style {}, width, height)
  Read { width, height, cursor_row, cursor_column, is_cursor_visible: visible == 1, moves, patches }
}

// This checks the reader itself, on the example in PROTOCOL.md.
pub proof fn reads_the_example() {
  spec red = Cell { char: '=', style: Style { foreground: :indexed(1), is_bold: true } }
  spec cells = [Cell { char: 'o' }, Cell { char: 'k' }, red, red, red, red, red]
  claim read_repaint([80, 2, 1, 7, 1, 1, 1, 0, 1, 1, 0, 8, 'o', 'k', 23, 1, 1, 1, 0, '=', 0])
    == Read {
      width: 80,
      height: 2,
      cursor_row: 1,
      cursor_column: 7,
      is_cursor_visible: true,
      moves: [Move { from: 1, to: 0, count: 1 }],
      patches: [Patch { row: 1, column: 0, cells }],
    }
}
