import sim
import ./outputs { Piece, output_of }
import ./repaint { Patch, between }
import ./screen { Cursor, Screen }
import ./terminal { Terminal }
import ./viewer { Viewer }

fn bytes_of(repaint: Repaint) -> List<u8> {
  var out = List<u8>()
  put_repaint(edit out, repaint)
  out
}

test "the example in PROTOCOL.md" {
  var terminal = Terminal(80, 2)
  terminal.write("a\r\nb")
  before = terminal.screen
  terminal.write("\r\nok\u{1b}[1;31m=====")
  expect bytes_of(between(before, terminal.screen))
    == [80, 2, 1, 7, 1, 1, 1, 0, 1, 1, 0, 8, 'o', 'k', 23, 1, 1, 1, 0, '=', 0]
}

test "a viewer that applies each repaint has the server's screen" (rounds: List<List<Piece>>) {
  var terminal = Terminal(9, 5), confirmed = Screen(9, 5), viewer = Viewer {}
  for pieces in rounds {
    if Sim.below(4) == 0 { terminal.resize(2 + Sim.below(12), 1 + Sim.below(8)) }
    terminal.write(output_of(pieces))
    viewer.apply(bytes_of(between(confirmed, terminal.screen)))
    expect viewer == Viewer { rows: terminal.screen.rows, cursor: terminal.screen.cursor }
    confirmed = terminal.screen
  }
}

type Stretch { cell: Cell, size: outputs.Small }

test "any cells are read back, whether or not they repeat" (stretches: List<Stretch>) {
  cells = stretches.first_items(50).flat_map(stretch => List.filled(stretch.size, stretch.cell))
  patches = [Patch { row: 0, column: 0, cells }, Patch { row: 1, column: 0, cells }]
  var viewer = Viewer {}
  viewer.apply(bytes_of(Repaint { width: 500, height: 2, cursor: Cursor {}, moves: [], patches }))
  for row in viewer.rows { expect row[..cells.size] == cells }
}

test "scrolling a full screen by a line costs little more than the line" {
  var terminal = Terminal(120, 40)
  for line in 0..40 { terminal.write("\r\n{"line {line} ".repeat(12)}") }
  before = terminal.screen
  terminal.write("\r\n$ make")
  expect bytes_of(between(before, terminal.screen)).size < 30
}
