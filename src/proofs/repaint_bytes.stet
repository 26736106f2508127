// Describes the bytes of each part of a repaint, and proves that reading.stet reads them back.
part of repaint_bytes

pub spec fn number_bytes(number: Int) -> List<u8> { leb128.encoding(max(number, 0)) }

proof fn number_reads_back(number: Int, rest: [u8]) {
  require 0 <= number < 1 << 64
  claim read_number(number_bytes(number) + rest) == (number, rest)

  wire.number_reads_back(number, rest)
}

spec fn color_bytes(color: Color) -> List<u8> {
  match color {
    :default => [0]
    :indexed(index) => [1, index]
    :rgb(red, green, blue) => [2, red, green, blue]
  }
}

proof fn color_reads_back(color: Color, rest: [u8]) {
  claim read_color(color_bytes(color) + rest) == (color, rest)
}

spec fn style_bytes(style: Style) -> List<u8> {
  flags = Int(style.is_bold)
    + 2 * Int(style.is_dim)
    + 4 * Int(style.is_italic)
    + 8 * Int(style.is_underlined)
    + 16 * Int(style.is_reversed)
  [u8(flags)] + color_bytes(style.foreground) + color_bytes(style.background)
}

proof fn style_reads_back(style: Style, rest: [u8]) {
  claim read_style(style_bytes(style) + rest) == (style, rest)

  prove (style_bytes(style) + rest)[1..]
    == color_bytes(style.foreground) + (color_bytes(style.background) + rest)

  color_reads_back(style.foreground, color_bytes(style.background) + rest)
  color_reads_back(style.background, rest)  // The background follows the foreground.
}

proof fn char_reads_back(char: Char, rest: [u8]) {
  claim read_char(utf8_of(Int(char)) + rest) == (char, rest)
}

spec fn chars_bytes(cells: [Cell]) -> List<u8> { cells.flat_map(cell => utf8_of(Int(cell.char))) }

proof fn cells_read_back(cells: [Cell], style: Style, rest: [u8]) {
  require every cell in cells { cell.style == style }
  claim read_cells(chars_bytes(cells) + rest, cells.size, style) == (cells, rest)

  if cells.size > 0 {
    prove chars_bytes(cells) + rest
      == utf8_of(Int(cells[0].char)) + (chars_bytes(cells[1..]) + rest)
    char_reads_back(cells[0].char, chars_bytes(cells[1..]) + rest)
    cells_read_back(cells[1..], style, rest)
  }
}

spec fn is_run(cells: [Cell], is_repeat: Bool) -> Bool {
  every cell in cells {
    cell.style == cells[0].style and (not is_repeat or cell == cells[0])
  }
}

spec fn run_header(cells: [Cell], is_repeat: Bool, pen: Style) -> Int {
  require cells.size > 0

  4 * cells.size + 2 * Int(is_repeat) + Int(cells[0].style != pen)
}

spec fn run_body(cells: [Cell], is_repeat: Bool, pen: Style) -> List<u8> {
  require cells.size > 0

  (if cells[0].style != pen { style_bytes(cells[0].style) } else { [] })
    + chars_bytes(if is_repeat { cells[..1] } else { cells })
}

spec fn run_bytes(cells: [Cell], is_repeat: Bool, pen: Style) -> List<u8> {
  require cells.size > 0

  number_bytes(run_header(cells, is_repeat, pen)) + run_body(cells, is_repeat, pen)
}

proof fn run_reads_back(cells: [Cell], is_repeat: Bool, pen: Style, rest: [u8]) {
  require cells.size > 0, is_run(cells, is_repeat)
  claim read_run(run_body(cells, is_repeat, pen) + rest, run_header(cells, is_repeat, pen), pen)
    == (cells, cells[0].style, rest)

  style = cells[0].style
  at_text = chars_bytes(if is_repeat { cells[..1] } else { cells }) + rest
  prove run_body(cells, is_repeat, pen) + rest
    == if style != pen { style_bytes(style) + at_text } else { at_text }
  style_reads_back(style, at_text)
  if is_repeat {
    prove at_text == utf8_of(Int(cells[0].char)) + rest
    char_reads_back(cells[0].char, rest)
    prove range_list(0, cells.size).map(_ => Cell { char: cells[0].char, style }) == cells
  } else {
    cells_read_back(cells, style, rest)
  }
}

spec fn runs_bytes(cells: [Cell], pen: Style) -> List<u8> {
  require cells.size <= 1 << 48
  decreases cells.size

  if cells.size == 0 { return [0] }
  Run { size, is_repeat } = first_run(cells)
  run_bytes(cells[..size], is_repeat, pen) + runs_bytes(cells[size..], cells[0].style)
}

spec fn pen_after(cells: [Cell], pen: Style) -> Style { cells.last()?.style else pen }

proof fn runs_read_back(cells: [Cell], pen: Style, rest: [u8]) {
  require cells.size <= 1 << 48
  decreases cells.size
  claim read_runs(runs_bytes(cells, pen) + rest, pen) == (cells, pen_after(cells, pen), rest)

  if cells.size == 0 {
    number_reads_back(0, rest)
  } else {
    Run { size, is_repeat } = first_run(cells)
    header = run_header(cells[..size], is_repeat, pen)
    at_next = runs_bytes(cells[size..], cells[0].style) + rest
    at_run = run_body(cells[..size], is_repeat, pen) + at_next
    prove runs_bytes(cells, pen) + rest == number_bytes(header) + at_run
    number_reads_back(header, at_run)
    run_reads_back(cells[..size], is_repeat, pen, at_next)
    runs_read_back(cells[size..], cells[0].style, rest)
  }
}

spec fn patches_bytes(patches: [Patch], pen: Style) -> List<u8> {
  Patch { row, column, cells } = patches.first() else return []
  number_bytes(row)
    + number_bytes(column)
    + runs_bytes(cells, pen)
    + patches_bytes(patches[1..], pen_after(cells, pen))
}

proof fn patches_read_back(patches: [Patch], pen: Style, width: Width, height: Height) {
  require every patch in patches { is_inside(patch, width, height) }
  claim read_patches(patches_bytes(patches, pen), pen, width, height) == patches

  if patches.first() is some(patch) {
    at_next = patches_bytes(patches[1..], pen_after(patch.cells, pen))
    runs_read_back(patch.cells, pen, at_next)
    patches_read_back(patches[1..], pen_after(patch.cells, pen), width, height)
  }
}

spec fn moves_bytes(moves: [Move]) -> List<u8> {
  moves.flat_map(move => number_bytes(move.from) + number_bytes(move.to) + number_bytes(move.count))
}

proof fn moves_read_back(moves: [Move], height: Height, rest: [u8]) {
  require every move in moves { move.to + move.count <= height }
  claim read_moves(moves_bytes(moves) + rest, moves.size, height) == (moves, rest)

  if moves.first() is some(move) {
    at_next = moves_bytes(moves[1..]) + rest
    at_count = number_bytes(move.count) + at_next
    at_to = number_bytes(move.to) + at_count
    prove moves_bytes(moves) + rest == number_bytes(move.from) + at_to
    number_reads_back(move.from, at_to)
    number_reads_back(move.to, at_count)
    number_reads_back(move.count, at_next)
    moves_read_back(moves[1..], height, rest)
  }
}

pub spec fn bytes_for(repaint: Repaint) -> List<u8> {
  Repaint { width, height, cursor, moves, patches } = repaint
  [width, height, cursor.row, cursor.column, Int(cursor.is_visible), moves.size].flat_map(
    number_bytes
  )
    + moves_bytes(moves)
    + patches_bytes(patches, Style {})
}
