// A viewer's copy of the screen. It's written from PROTOCOL.md, and only shares the server's types.
import cursor { Cursor }
import ./cell { Cell, Color, Style }
import ./client { Notice, frame, receive, send }
import ./screen

pub data Viewer { rows: List<List<Cell>> = [], cursor: screen.Cursor = screen.Cursor {} }

// `repaint` is an R frame's body, after the repaint's number.
pub fn Viewer.apply(edit self, repaint: [u8]) {
  var fields = cursor.new(repaint)
  width = number(edit fields)
  height = number(edit fields)
  @cursor.row = number(edit fields)
  @cursor.column = number(edit fields)
  @cursor.is_visible = number(edit fields) == 1

  earlier = replace(edit @rows, [])
  @rows = List.filled_by(height, row => fitted(earlier, row, width))
  for _ in 0..number(edit fields) {
    from = number(edit fields)
    to = number(edit fields)
    for i in 0..number(edit fields) { @rows[to + i] = fitted(earlier, from + i, width) }
  }

  var pen = Style {}
  while not fields.is_at_end() {
    row = number(edit fields)
    var column = number(edit fields), header = number(edit fields)
    while header != 0 {
      if header % 2 == 1 { pen = read_style(edit fields) }
      var char = ' '
      for i in 0..header / 4 {
        if i == 0 or header % 4 < 2 { char = read_char(edit fields) }
        @rows[row][column] = Cell { char, style: pen }
        column += 1
      }

      header = number(edit fields)
    }
  }
}

// Applies and confirms the repaints among `notices` and any that follow. Returns how many came.
pub fn Viewer.follow(edit self, name: Str, notices: [Notice]) -> ignorable Int {
  var count = 0
  for notice in notices {
    :repaint(number, bytes) = notice else continue
    @apply(bytes)
    count += 1 + @follow(name, send(name, frame('c', [number])))
  }

  count
}

pub fn Viewer.catch_up(edit self, name: Str) -> ignorable Int { @follow(name, receive(name)) }

pub fn Viewer.lines(self) -> List<Text> {
  @rows.map(cells => cells.map(cell => "{cell.char}").join("").trim_end())
}

fn fitted(rows: [List<Cell>], row: Int, width: Int) -> List<Cell> {
  List.filled_by(width, column => {
    if row < rows.size and column < rows[row].size { rows[row][column] } else { Cell {} }
  })
}

fn number(edit fields: Cursor) -> Int { Int(fields.varint()) }

fn read_char(edit fields: Cursor) -> Char {
  (char, size) = fields.rest.decode_char(0) else panic("a character isn't UTF-8")
  _ = fields.bytes(size)
  char
}

fn read_style(edit fields: Cursor) -> Style {
  bits = fields.u8()
  Style {
    foreground: read_color(edit fields),
    background: read_color(edit fields),
    is_bold: (bits & 1) != 0,
    is_dim: (bits & 2) != 0,
    is_italic: (bits & 4) != 0,
    is_underlined: (bits & 8) != 0,
    is_reversed: (bits & 16) != 0,
  }
}

fn read_color(edit fields: Cursor) -> Color {
  match fields.u8() {
    0 => :default
    1 => :indexed(fields.u8())
    2 => :rgb(fields.u8(), fields.u8(), fields.u8())
    else => panic("unknown kind of color")
  }
}
