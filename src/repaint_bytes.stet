// Writes a repaint in the compact form that PROTOCOL.md gives.
part proofs/repaint_bytes

import leb128
import ./cell { Cell, Color, Style }
import ./reading {
  read_cells, read_char, read_color, read_moves, read_number, read_patches, read_repaint, read_run,
  read_runs, read_style,
}
import ./repaint { Move, Patch, Repaint, fits, is_inside }
import ./screen { Height, Width }
import ./wire

const min_repeat = 4  // Fewer equal cells than this are shorter when they're written out.
const has_style_bit = 1
const is_repeat_bit = 2

data Run { size: Size, is_repeat: Bool }

pub fn put_repaint(edit out: List<u8>, repaint: Repaint) {
  claim out == old out + bytes_for(repaint)

  Repaint { width, height, cursor, moves, patches } = repaint
  put_numbers(edit out, [width, height, cursor.row, cursor.column, Int(cursor.is_visible)])
  put_numbers(edit out, [moves.size])
  put_moves(edit out, moves)
  put_patches(edit out, patches)
}

// A viewer that follows PROTOCOL.md reads those bytes as the same repaint.
pub proof fn reads_back(repaint: Repaint) {
  require fits(repaint)
  claim read_repaint(bytes_for(repaint)) returns read
    and read.width == repaint.width
    and read.height == repaint.height
    and read.cursor_row == repaint.cursor.row
    and read.cursor_column == repaint.cursor.column
    and read.is_cursor_visible == repaint.cursor.is_visible
    and read.moves == repaint.moves
    and read.patches == repaint.patches

  Repaint { width, height, cursor, moves, patches } = repaint
  at_patches = patches_bytes(patches, Style {})
  at_moves = moves_bytes(moves) + at_patches
  at_count = number_bytes(moves.size) + at_moves
  at_visible = number_bytes(Int(cursor.is_visible)) + at_count
  at_column = number_bytes(cursor.column) + at_visible
  at_row = number_bytes(cursor.row) + at_column
  at_height = number_bytes(height) + at_row
  prove bytes_for(repaint) == number_bytes(width) + at_height
  number_reads_back(width, at_height)
  number_reads_back(height, at_row)
  number_reads_back(cursor.row, at_column)
  number_reads_back(cursor.column, at_visible)
  number_reads_back(Int(cursor.is_visible), at_count)
  number_reads_back(moves.size, at_moves)
  moves_read_back(moves, height, at_patches)
  patches_read_back(patches, Style {}, width, height)
}

pub fn put_numbers(edit out: List<u8>, numbers: [Int]) {
  claim out == old out + numbers.flat_map(number_bytes)

  for number in numbers { leb128.put(edit out, u64(number)) }
}

fn put_moves(edit out: List<u8>, moves: [Move]) {
  claim out == old out + moves_bytes(moves)

  for move in moves { put_numbers(edit out, [move.from, move.to, move.count]) }
}

fn put_patches(edit out: List<u8>, patches: [Patch]) {
  claim out == old out + patches_bytes(patches, Style {})

  var pen = Style {}
  for at, patch in patches {
    invariant out + patches_bytes(patches[at..], pen) == old out + patches_bytes(patches, Style {})

    put_numbers(edit out, [patch.row, patch.column])
    put_runs(edit out, edit pen, patch.cells)
  }
}

fn put_runs(edit out: List<u8>, edit pen: Style, cells: [Cell]) {
  claim out == old out + runs_bytes(cells, old pen) and pen == pen_after(cells, old pen)

  var rest = cells
  while not rest.is_empty() {
    invariant out + runs_bytes(rest, pen) == old out + runs_bytes(cells, old pen)

    Run { size, is_repeat } = first_run(rest)
    put_run(edit out, rest[..size], is_repeat, pen)
    pen = rest[0].style
    rest = rest[size..]
  }

  out.push(0)
}

fn put_run(edit out: List<u8>, cells: [Cell], is_repeat: Bool, pen: Style) {
  require cells.size > 0
  claim out == old out + run_bytes(cells, is_repeat, pen)

  has_style = cells[0].style != pen
  put_numbers(edit out, [
    cells.size * 4 + Int(is_repeat) * is_repeat_bit + Int(has_style) * has_style_bit,
  ])
  if has_style { put_style(edit out, cells[0].style) }
  put_chars(edit out, if is_repeat { cells[..1] } else { cells })
}

fn put_chars(edit out: List<u8>, cells: [Cell]) {
  claim out == old out + chars_bytes(cells)

  var text = ""
  for cell in cells { text.push_char(cell.char) }
  out.extend(text)
}

// The bytes read back however the runs are chosen, as long as this claim holds.
fn first_run(cells: [Cell]) -> Run {
  require cells.size > 0
  claim 1 <= result.size <= cells.size and is_run(cells[..result.size], result.is_repeat)
  claim never panics
  claim terminates

  if not starts_with_repeat(cells) { return Run { size: plain_run_size(cells), is_repeat: false } }
  Run { size: cells.find_where(cell => cell != cells[0]) else cells.size, is_repeat: true }
}

fn starts_with_repeat(cells: [Cell]) -> Bool {
  cells.size >= min_repeat and cells[1..min_repeat].all(cell => cell == cells[0])
}

// Returns how many cells come before a change of style or a repeat.
fn plain_run_size(cells: [Cell]) -> Size {
  for at in 1..cells.size {
    if cells[at].style != cells[0].style or starts_with_repeat(cells[at..]) { return at }
  }

  cells.size
}

fn put_style(edit out: List<u8>, style: Style) {
  claim out == old out + style_bytes(style)

  flags = [style.is_bold, style.is_dim, style.is_italic, style.is_underlined, style.is_reversed]
  var bits: u8 = 0
  for bit, is_set in flags { bits |= u8(is_set) << bit }
  out.push(bits)
  put_color(edit out, style.foreground)
  put_color(edit out, style.background)
}

fn put_color(edit out: List<u8>, color: Color) {
  match color {
    :default => out.push(0)
    :indexed(index) => out.extend([1, index])
    :rgb(red, green, blue) => out.extend([2, red, green, blue])
  }
}
