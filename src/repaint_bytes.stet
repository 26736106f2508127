// Writes a repaint in the compact form that PROTOCOL.md gives.
import leb128
import ./cell { Cell, Color, Style }
import ./repaint { Repaint }

const min_repeat = 4  // Fewer equal cells than this are shorter when they're written out.
const has_style_bit = 1
const is_repeat_bit = 2

pub fn put_repaint(edit out: List<u8>, repaint: Repaint) {
  Repaint { width, height, cursor, moves, patches } = repaint
  put_numbers(edit out, [width, height, cursor.row, cursor.column, Int(cursor.is_visible)])
  put_numbers(edit out, [moves.size])
  for move in moves { put_numbers(edit out, [move.from, move.to, move.count]) }

  var pen = Style {}
  for patch in patches {
    put_numbers(edit out, [patch.row, patch.column])
    put_runs(edit out, edit pen, patch.cells)
  }
}

pub fn put_numbers(edit out: List<u8>, numbers: [Int]) {
  for number in numbers { leb128.put(edit out, u64(number)) }
}

fn put_runs(edit out: List<u8>, edit pen: Style, cells: [Cell]) {
  var rest = cells
  while rest.first() is some(first) {
    is_repeat = starts_with_repeat(rest)
    size = if is_repeat {
      rest.find_where(cell => cell != first) else rest.size
    } else {
      plain_run_size(rest)
    }

    has_style = first.style != pen
    put_numbers(edit out, [
      size * 4 + Int(is_repeat) * is_repeat_bit + Int(has_style) * has_style_bit,
    ])
    if has_style { put_style(edit out, first.style) }
    pen = first.style

    var text = ""
    for cell in rest[..if is_repeat { 1 } else { size }] { text.push_char(cell.char) }
    out.extend(text)
    rest = rest[size..]
  }

  out.push(0)
}

fn starts_with_repeat(cells: [Cell]) -> Bool {
  cells.size >= min_repeat and cells[1..min_repeat].all(cell => cell == cells[0])
}

// Returns how many cells come before a change of style or a repeat.
fn plain_run_size(cells: [Cell]) -> Size {
  for at in 1..cells.size {
    if cells[at].style != cells[0].style or starts_with_repeat(cells[at..]) { return at }
  }

  cells.size
}

fn put_style(edit out: List<u8>, style: Style) {
  flags = [style.is_bold, style.is_dim, style.is_italic, style.is_underlined, style.is_reversed]
  var bits: u8 = 0
  for bit, is_set in flags { bits |= u8(is_set) << bit }
  out.push(bits)
  put_color(edit out, style.foreground)
  put_color(edit out, style.background)
}

fn put_color(edit out: List<u8>, color: Color) {
  match color {
    :default => out.push(0)
    :indexed(index) => out.extend([1, index])
    :rgb(red, green, blue) => out.extend([2, red, green, blue])
  }
}
