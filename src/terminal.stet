// Carries out the host's output on a screen. PROTOCOL.md lists the codes.
import unicode
import ./cell { Cell, right_half }
import ./codes { Code, Parser }
import ./colors
import ./pen { Pen }
import ./screen { Cursor, Height, Screen, Width }

const backspace: u8 = 0x08
const vertical_tab: u8 = 0x0b
const form_feed: u8 = 0x0c
const tab_size = 8
const insert_mode: u16 = 4
const wrap_mode: u16 = 7
const cursor_mode: u16 = 25
const alternate_screen_mode: u16 = 1049

// The rows that scroll. `bottom` is the row below the last of them.
data Region { top: Size, bottom: Size }
data SavedCursor { cursor: Cursor = Cursor {}, pen: Pen = Pen {} }
data MainScreen { screen: Screen, pen: Pen }

// A character as viewers are shown it, and how many cells it takes.
data Glyph { char: Char, size: Int } where 1 <= size <= 2

pub type Terminal {
  pub readonly screen: Screen,
  region: Region,
  main_screen: MainScreen? = none,  // It's set aside while an editor or a pager has the screen.
  parser: Parser = Parser(),
  pen: Pen = Pen {},
  saved: SavedCursor = SavedCursor {},
  is_wrap_due: Bool = false,  // The last column was written, so wrapping starts a line next.
  is_wrapping: Bool = true,
  is_inserting: Bool = false,
  last_glyph: Glyph? = none,  // What a repeat draws. It's none after a character with no cells.
}
  claim @region.top < @region.bottom <= @screen.rows.size

  // No code starts the lines' ids again, which would put an old pointer on a new line.
  claim every method { @screen.follows(old @screen) }

pub fn Terminal.new(width: Width, height: Height) -> Terminal {
  Terminal { screen: Screen(width, height), region: Region { top: 0, bottom: height } }
}

pub fn Terminal.resize(edit self, width: Width, height: Height) {
  claim @screen.width == width and @screen.rows.size == height and @screen.is_resized(old @screen)

  // Once its size has changed, the whole window scrolls.
  claim if width == old @screen.width and height == old @screen.rows.size {
    self == old self
  } else {
    @region.top == 0 and @region.bottom == height
  }

  if width == @screen.width and height == @screen.height() { return }
  @screen.resize(width, height)
  @region = Region { top: 0, bottom: height }
}

pub fn Terminal.write(edit self, output: [u8]) {
  claim self == after_output(old self, output)
  claim never panics except [screen.line_ids_ran_out]

  for byte in output { @write_byte(byte) }
}

// Two writes leave the terminal just as one write of both would, wherever the output is split.
pub proof fn split_is_ignored(start: Terminal, first: [u8], second: [u8]) {
  claim after_output(after_output(start, first), second) == after_output(start, first + second)

  if second.size > 0 { split_is_ignored(start, first, second[..second.size - 1]) }
}

pub spec fn after_output(start: Terminal, output: [u8]) -> Terminal {
  last = output.last() else return start
  after_byte(after_output(start, output[..output.size - 1]), last)
}

pub fn resized(take start: Terminal, width: Width, height: Height) -> Terminal {
  start.resize(width, height)
  start
}

// Two characters that take the same room leave a concealing terminal exactly the same, so nothing
// that it draws, then or later, can tell them apart.
pub proof fn concealing_keeps_secret(start: Terminal, secret: Char, other: Char) {
  require start.pen.is_concealing, room_for(secret) == room_for(other)
  claim if after_char(start, secret) returns first and after_char(start, other) returns second {
    first == second
  }
}

spec fn room_for(char: Char) -> Int {
  if char.is_unsafe_to_print() { 0 } else { unicode.char_width(char) }
}

fn after_char(take start: Terminal, char: Char) -> Terminal {
  start.print(char)
  start
}

fn after_byte(take start: Terminal, byte: u8) -> Terminal {
  start.write_byte(byte)
  start
}

fn Terminal.write_byte(edit self, byte: u8) {
  if @parser.is_cut_off_by(byte) { @print(codes.replacement) }
  match @parser.read(byte) else return {
    :print(char) => @print(char)
    :repeat(parameters) => @repeat(parameter(parameters, 0, 1))
    :control(control) => @run_control(control)
    :escaped(letter) => @run_escaped(letter)
    :charset(name) => if name is '0' | 'B' { @pen.is_drawing_lines = name == '0' }
    :sequence(letter, parameters) => @run_sequence(letter, parameters)
    :private_mode(letter, modes) => {
      if letter is 'h' | 'l' {
        for mode in modes { @set_mode(mode, letter == 'h') }
      }
    }
  }
}

fn Terminal.print(edit self, char: Char) {
  @last_glyph = none
  if char.is_unsafe_to_print() { return }  // Viewers copy cells to their own terminals.
  size = unicode.char_width(char)
  if size == 0 { return @add_accent(char) }
  glyph = Glyph { char: @pen.drawn(char), size }
  @last_glyph = glyph
  _ = @draw(glyph, 1)
}

// Nine bytes can ask for 65,535 characters, and other hosts wait meanwhile. So this draws a line at
// a time, and leaves out whole lines that would only scroll off again.
fn Terminal.repeat(edit self, count: Size) {
  glyph = @last_glyph else return
  per_line = @screen.width / glyph.size

  // By then the cursor has stopped going down, and each row that scrolls has been replaced.
  enough = per_line * (2 * @screen.height() + 2)
  var left = if count > enough { enough + (count - enough) % per_line } else { count }
  while left > 0 {
    left -= @draw(glyph, left)
    if not @is_wrapping { return }  // The rest would be dropped, or overwrite the same character.
  }
}

// Draws a glyph as many times as fit on one line, up to `wanted`, and returns how many that was.
// It's inline so that a single character doesn't pay for the loop.
inline fn Terminal.draw(edit self, glyph: Glyph, wanted: Size) -> Size {
  Glyph { char, size } = glyph
  if @is_wrapping and (@is_wrap_due or @screen.cursor.column + size > @screen.width) {
    @move_to(@screen.cursor.row, 0)
    @line_feed()
  }

  Cursor { row, column, .. } = @screen.cursor
  count = min(wanted, (@screen.width - column) / size)
  if count == 0 { return 0 }
  end = column + count * size
  if @is_inserting { @screen.insert_cells(end - column, @pen.style.blank()) }
  for i in 0..count {
    @screen.put(row, column + i * size, Cell { char, style: @pen.style }, size)
  }

  @screen.move_cursor(row, end)
  @is_wrap_due = end == @screen.width
  count
}

// A cell holds one character, so a combining mark is kept only if Unicode has one for the pair.
fn Terminal.add_accent(edit self, mark: Char) {
  if @pen.is_concealing { return }
  row = @screen.cursor.row
  var column = if @is_wrap_due { @screen.cursor.column } else { @screen.cursor.column - 1 }
  if column < 0 { return }
  size = if column > 0 and @screen.rows[row][column].char == right_half { 2 } else { 1 }
  column -= size - 1
  base = @screen.rows[row][column]
  char = unicode.compose_chars(base.char, mark) else return
  @screen.put(row, column, Cell { ..base, char }, size)
}

fn Terminal.run_control(edit self, control: u8) {
  Cursor { row, column, .. } = @screen.cursor
  match control {
    '\r' => @move_to(row, 0)
    '\n' | terminal.vertical_tab | terminal.form_feed => @line_feed()
    terminal.backspace => @move_to(row, column - 1)
    '\t' => @screen.move_cursor(row, (column + 1).round_up(tab_size))
    else => {}
  }
}

fn Terminal.run_escaped(edit self, letter: u8) {
  match letter {
    'D' => @line_feed()
    'E' => {
      @move_to(@screen.cursor.row, 0)
      @line_feed()
    }
    'M' => @reverse_line_feed()
    '7' => @save_cursor()
    '8' => @restore_cursor()
    'c' => @reset()
    else => {}
  }
}

fn Terminal.run_sequence(edit self, letter: u8, parameters: [u16]) {
  // The scrolling codes take each line's id along with its cells.
  spec lines = max(Int(parameters.first() else 1), 1)
  spec top = if letter is 'L' | 'M' { old @screen.cursor.row } else { old @region.top }
  claim if letter is 'S' | 'T' | 'L' | 'M' and old @region.top <= top < old @region.bottom {
    @screen.is_scrolled(
      old @screen,
      top,
      @region.bottom,
      if letter is 'S' | 'M' { lines } else { -lines },
    )
  }

  Cursor { row, column, .. } = @screen.cursor
  count = parameter(parameters, 0, 1)
  blank = @pen.style.blank()
  match letter {
    'A' => @move_to(@row_above(count), column)
    'B' => @move_to(@row_below(count), column)
    'C' => @move_to(row, column + count)
    'D' => @move_to(row, column - count)
    'E' => @move_to(@row_below(count), 0)
    'F' => @move_to(@row_above(count), 0)
    'G' => @move_to(row, count - 1)
    'Z' => @move_to(row, column.round_up(tab_size) - count * tab_size)
    'd' => @move_to(count - 1, column)
    'H' | 'f' => @move_to(count - 1, parameter(parameters, 1, 1) - 1)
    's' => @save_cursor()
    'u' => @restore_cursor()

    'm' => @pen = colors.restyled(@pen, parameters)
    'h' | 'l' if parameters.has(insert_mode) => @is_inserting = letter == 'h'

    'J' => @erase_in_screen(parameter(parameters, 0, 0))
    'K' => @erase_in_line(parameter(parameters, 0, 0))
    'X' => @screen.erase_cells(column, min(column + count, @screen.width), blank)
    '@' => @screen.insert_cells(count, blank)
    'P' => @screen.delete_cells(count, blank)

    'r' => @set_region(count - 1, parameter(parameters, 1, @screen.height()))
    'S' => @screen.scroll_up(@region.top, @region.bottom, count, blank)
    'T' => @screen.scroll_down(@region.top, @region.bottom, count, blank)
    'L' if @region.has(row) => {
      @screen.scroll_down(row, @region.bottom, count, blank)
      @move_to(row, 0)
    }
    'M' if @region.has(row) => {
      @screen.scroll_up(row, @region.bottom, count, blank)
      @move_to(row, 0)
    }
    else => {}
  }

  if letter is 'X' | '@' | 'P' { @is_wrap_due = false }
}

// A parameter that's 0 or left out has its default.
fn parameter(parameters: [u16], index: Size, default: Size) -> Size {
  if parameters.get(index) is some(given) and given != 0 { given } else { default }
}

fn Terminal.set_mode(edit self, mode: u16, is_on: Bool) {
  if mode == wrap_mode { @is_wrapping = is_on }
  if mode == cursor_mode { @screen.show_cursor(is_on) }
  if mode == alternate_screen_mode {
    if is_on { @enter_alternate_screen() } else { @leave_alternate_screen() }
  }
}

fn Terminal.enter_alternate_screen(edit self) {
  if @main_screen is none { @main_screen = MainScreen { screen: @screen, pen: @pen } }
  @screen.erase_lines(0, @screen.height(), @pen.style.blank())
}

fn Terminal.leave_alternate_screen(edit self) {
  MainScreen { screen: earlier, pen } = @main_screen.take() else return
  @screen.restore(earlier)
  @pen = pen
  @is_wrap_due = false
}

fn Terminal.move_to(edit self, row: Int, column: Int) {
  @screen.move_cursor(row, column)
  @is_wrap_due = false
}

// The cursor can enter the scrolling region, but stops at its far edge.
fn Terminal.row_above(self, count: Size) -> Int {
  row = @screen.cursor.row
  if row >= @region.top { max(row - count, @region.top) } else { row - count }
}

fn Terminal.row_below(self, count: Size) -> Int {
  row = @screen.cursor.row
  if row < @region.bottom { min(row + count, @region.bottom - 1) } else { row + count }
}

fn Terminal.line_feed(edit self) {
  spec up = if old @screen.cursor.row == old @region.bottom - 1 { 1 } else { 0 }
  claim @screen.is_scrolled(old @screen, @region.top, @region.bottom, up)

  if @screen.cursor.row == @region.bottom - 1 {
    @screen.scroll_up(@region.top, @region.bottom, 1, @pen.style.blank())
  }

  @move_to(@row_below(1), @screen.cursor.column)
}

fn Terminal.reverse_line_feed(edit self) {
  spec up = if old @screen.cursor.row == old @region.top { -1 } else { 0 }
  claim @screen.is_scrolled(old @screen, @region.top, @region.bottom, up)

  if @screen.cursor.row == @region.top {
    @screen.scroll_down(@region.top, @region.bottom, 1, @pen.style.blank())
  }

  @move_to(@row_above(1), @screen.cursor.column)
}

fn Region.has(self, row: Int) -> Bool { @top <= row < @bottom }

fn Terminal.set_region(edit self, top: Size, wanted_bottom: Size) {
  bottom = min(wanted_bottom, @screen.height())
  if bottom - top < 2 { return }
  @region = Region { top, bottom }
  @move_to(0, 0)
}

fn Terminal.erase_in_line(edit self, part: Size) {
  column = @screen.cursor.column
  match part {
    0 => @screen.erase_cells(column, @screen.width, @pen.style.blank())
    1 => @screen.erase_cells(0, column + 1, @pen.style.blank())
    2 => @screen.erase_cells(0, @screen.width, @pen.style.blank())
    else => return
  }

  @is_wrap_due = false
}

fn Terminal.erase_in_screen(edit self, part: Size) {
  Cursor { row, column, .. } = @screen.cursor
  (top, bottom) = match part {
    0 => (if column == 0 { row } else { row + 1 }, @screen.height())
    1 => (0, row)
    2 => (0, @screen.height())
    else => return
  }

  @erase_in_line(part)
  @screen.erase_lines(top, bottom, @pen.style.blank())
}

fn Terminal.save_cursor(edit self) { @saved = SavedCursor { cursor: @screen.cursor, pen: @pen } }

fn Terminal.restore_cursor(edit self) {
  @pen = @saved.pen
  @move_to(@saved.cursor.row, @saved.cursor.column)
}

fn Terminal.reset(edit self) {
  @main_screen = none
  @region = Region { top: 0, bottom: @screen.height() }
  @is_wrapping = true
  @is_inserting = false
  @saved = SavedCursor {}
  @restore_cursor()
  @screen.show_cursor(true)
  @erase_in_screen(2)
}
