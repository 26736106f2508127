import random
import sim
import ./cell { Style }
import ./outputs { Piece, output_of }
import ./showing { show }

// In these tests, `^` stands for ESC.
fn terminal_after(output: Str) -> Terminal {
  var terminal = Terminal(5, 3)
  terminal.write(output.replace("^", "\u{1b}"))
  terminal
}

fn after(output: Str) -> Text { show(terminal_after(output).screen.rows) }

const full = "abcdefghijklmno^[2;3H"  // The cursor is on the h.

test "text wraps, but only once there's more of it" {
  expect after("abcdef") == "abcde|f....|....."
  expect after("abcde\r\nf") == "abcde|f....|....."
  expect after("abcde\rX") == "Xbcde|.....|....."
  expect after("abcdefghijklmnop") == "fghij|klmno|p...."
}

test "a full line keeps its last character if the scrollback is cleared or the window grows" {
  var terminal = terminal_after("abcde")
  if each(true, false) { terminal.write("\u{1b}[3J") } else { terminal.resize(5, 4) }
  terminal.write("f")
  expect show(terminal.screen.rows[..2]) == "abcde|f...."
}

test "the cursor moves, and stops at the edges" {
  expect after("a\nb\u{8}\u{8}c\td") == "a....|cb..d|....."
  expect after("^[2;2Ha^[Ab^[2Bc^[9Dd^[Ce") == "..b..|.a...|d.ec."
  expect after("^[99;99Ha^[0;0fb^[3Gc^[2dd") == "b.c..|...d.|....a"
  expect after("ab^[2Ec^[Fd^Ee") == "ab...|d....|e...."
  expect after(each("a^7^[3;1Hb^8c", "a^[s^[3;1Hb^[uc")) == "ac...|.....|b...."
  expect not terminal_after("^[?25l").screen.cursor.is_visible
  expect terminal_after("^[?25l^[?25h").screen.cursor.is_visible
}

test "a back tab from any column counts the tab stops to its left" (count: u16) {
  for width in [24, 25] {
    for size in 0..=width {
      var terminal = Terminal(width, 2)
      terminal.write("x".repeat(size))
      stops = [24, 16, 8, 0].filter(stop => stop < terminal.screen.cursor.column)
      terminal.write("\u{1b}[{count}Zy")
      expect terminal.screen.rows[0][stops.get(max(Int(count), 1) - 1) else 0].char == 'y'
    }
  }
}

test "parts of a line or of the screen are erased" {
  expect after("{full}^[K") == "abcde|fg...|klmno"
  expect after("{full}^[1K") == "abcde|...ij|klmno"
  expect after("{full}^[2K") == "abcde|.....|klmno"
  expect after("{full}^[J") == "abcde|fg...|....."
  expect after("{full}^[1J") == ".....|...ij|klmno"
  expect after("{full}^[2Jx") == ".....|..x..|....."
  expect after("{full}^[3J") == "abcde|fghij|klmno"
  expect after("abcde^[{each("K", "J", "X", "P", "@")}f") == "abcdf|.....|....."
  expect after("{full}^[2X") == "abcde|fg..j|klmno"
  expect after("{full}^[@") == "abcde|fg.hi|klmno"
  expect after("{full}^[P") == "abcde|fgij.|klmno"
  expect after("{full}^[1;2r^cx\n\ny") == "x....|.....|.y..."
}

test "only the scrolling region scrolls" {
  expect after("{full}^[S") == "fghij|klmno|....."
  expect after("{full}^[2T") == ".....|.....|abcde"
  expect after("{full}^[Lx") == "abcde|x....|fghij"
  expect after("{full}^[Mx") == "abcde|xlmno|....."
  expect after("{full}^M^Mx") == "..x..|abcde|fghij"
  expect after("{full}^[1;2r\n^Dx") == "fghij|x....|klmno"
  expect after("{full}^[1;2r^[3;1H\n^[Lx") == "abcde|fghij|xlmno"
  expect after("{full}^[2;3r^[9B^[9Ax^M") == "abcde|.....|xghij"
  expect after("{full}^[3;2rx") == "abcde|fgxij|klmno"
}

test "a wide character takes two cells, and an accent joins its letter" {
  expect after("a日本語") == "a日>本>|語>...|....."
  expect after("abcd日") == "abcd.|日>...|....."
  expect after("Joa\u{303}oc\u{327}") == "Joãoç|.....|....."
  expect after("\u{303}q\u{303}か\u{3099}") == "qが>..|.....|....."
  expect after("a\u{9b}\u{202e}b") == "ab...|.....|....."
}

test "inserted text wraps, and pushes whole characters off the end of its line" {
  expect after("{full}^[4hwxyz") == "abcde|fgwxy|zklmn"
  expect after("abc日\r^[4h本") == "本>abc|.....|....."
  expect after("abc日\r^[4hx") == "xabc.|.....|....."
}

test "without wrapping, the last column is overwritten until wrapping is back on" {
  expect after("abcde^[?7lf") == "abcdf|.....|....."
  expect after("^[?7labcdxe\u{301}") == "abcdé|.....|....."
  expect after("^[?7labc日本x") == "abc.x|.....|....."
  expect after("^[?7labcdef^[?7hg") == "abcdf|g....|....."
}

test "a repeat does nothing unless it comes straight after a character" {
  expect after("a^[bc^[0b") == "aacc.|.....|....."
  expect after("^[3b") == ".....|.....|....."
  expect after("e\u{301}^[3b") == "é....|.....|....."
  expect after("a{each("^", "^[1", "^(", "^]0;title", "^[m", "\u{7}")}^[3b") == "a....|.....|....."
  expect after("ab^[3\rb") == "ab...|.....|....."
}

test "a long repeat draws what its characters would, and leaves the same old lines" (
  pieces: List<Piece>,
  count: u8,
) {
  var repeated = Terminal(each(2, 7), 4)
  char = each("x", "日")
  repeated.write(concat(["a".repeat(28), output_of(pieces), "\u{1b}[4{each("l", "h")}"]))
  var written = copy repeated
  old_lines = repeated.screen.line_ids
  repeated.write("{char}\u{1b}[{Int(count) + 1}b!")
  written.write("{char.repeat(Int(count) + 2)}!")
  expect repeated.screen.rows == written.screen.rows
  expect repeated.screen.cursor == written.screen.cursor
  expect old_lines.all(line => repeated.screen.row_of(line) == written.screen.row_of(line))
}

test "the longest repeat ends in the right column" {
  expect after("x^[{each(65_535, 1_000_000)}b") == "xxxxx|xxxxx|x...."
}

test "a character that isn't UTF-8 is repeated as it was drawn" {
  var terminal = Terminal(5, 1)
  terminal.write(concat(["a", [each(u8(0xff), 0xc3)], "\u{1b}[2b"]))
  expect show(terminal.screen.rows) == "a\u{fffd}\u{fffd}\u{fffd}."
}

test "text takes the pen's style, and erasing takes only its background" {
  rows = terminal_after("^[1;31;44ma^7^[K^[mb^[2;1H^8^[Cc").screen.rows
  pen = Style { foreground: :indexed(1), background: :indexed(4), is_bold: true }
  expect rows[0][..4].map(cell => cell.style)
    == [pen, Style {}, pen, Style { background: :indexed(4) }]
}

test "the screen and its cursor come back after an editor" {
  expect after("{full}^[?1049hx") == ".....|..x..|....."
  expect after("{full}^[?1049h^[Hvi^[?1049h\n\n\n^[?1049lx") == "abcde|fgxij|klmno"
  expect after("{full}^[?1049lx") == "abcde|fgxij|klmno"
  expect after("{full}^[?1049h^c^[?1049l") == ".....|.....|....."
}

test "an editor's colors don't stay on once it has gone" {
  rows = terminal_after("^[1m^[?1049h^[0;31;44mvi^[?1049l$").screen.rows
  expect rows[0][0] == Cell { char: '$', style: Style { is_bold: true } }
}

test "whatever an editor draws, the text after it is as if it had never run" (
  before: List<Piece>,
  editor: List<Piece>,
) {
  var plain = Terminal(7, 4)
  plain.write(concat([output_of(before), "\u{1b}[?1049l\r"]))
  var edited = copy plain
  edited.write("\u{1b}[?1049h")
  for byte in output_of(editor) {
    edited.write([byte])
    if edited.main_screen is none { return }  // It left by itself, or reset the terminal.
  }

  // Inserting isn't put back with the screen.
  edited.write("\u{1b}[?1049l\u{1b}[4l$")
  plain.write("\u{1b}[4l$")
  expect edited.screen.rows == plain.screen.rows
}

test "a sequence that isn't known changes nothing, wherever the cursor is" (
  pieces: List<Piece>,
  letter: u8,
  number: u16,
) {
  var terminal = Terminal(7, 4)

  // The NUL keeps the 7 from being repeated, as any sequence would.
  terminal.write(concat([output_of(pieces), "\u{1b}[m", each("", "\r1234567\0")]))
  before = terminal
  terminal.write("\u{1b}[{3 + Int(number)}{each("J", "K")}")
  final = '@' + letter % 63
  is_known = "ABCDEFGHZdfsumJKX@PrSTLM".has(final) or (final is 'h' | 'l' and number == 4)
  if not is_known { terminal.write("\u{1b}[{number}{Char(final)}") }
  expect terminal == before
}

test "a window that grows as text is written loses none of it" (growth: List<(Bool, Bool)>) {
  var terminal = Terminal(2, 26)
  letters = "abcdefghijklmnopqrstuvwxyz"
  for at, letter in letters.char_list() {
    terminal.write("{letter}")
    (is_wider, is_taller) = growth.get(at) else continue
    terminal.resize(
      terminal.screen.width + Int(is_wider),
      terminal.screen.height() + Int(is_taller),
    )
  }

  expect show(terminal.screen.rows).replace(".", "").replace("|", "") == letters
}

test "output can be split anywhere" (pieces: List<Piece>) {
  output = output_of(pieces)
  var whole = Terminal(7, 4), split = Terminal(7, 4)
  whole.write(output)
  for part in output.chunks(1 + Sim.below(5)) { split.write(part) }
  expect split == whole
}

test "no output leaves a control character, half a character or two lines with one id" (
  pieces: List<Piece>,
) {
  var terminal = Terminal(7, 4)
  for piece in pieces {
    terminal.write(output_of([piece]))
    expect Set.of(terminal.screen.line_ids).size == 4
    for cells in terminal.screen.rows {
      for column, cell in cells {
        follows_wide = column > 0 and unicode.char_width(cells[column - 1].char) == 2
        expect (cell.char == right_half) == follows_wide
        expect follows_wide or not cell.char.is_unsafe_to_print()
      }

      expect unicode.char_width(cells[6].char) < 2
    }
  }
}

test "resizing crops and pads, and keeps the cursor's line" {
  var terminal = terminal_after("ab日\r\nfghij\r\nk")
  terminal.resize(3, 4)
  expect show(terminal.screen.rows) == "ab.|fgh|k..|..."
  terminal.resize(4, 2)
  terminal.write("l\r\nm")
  expect show(terminal.screen.rows) == "kl..|m..."
}

test "the screen that comes back after an editor has the new size, and new lines of its own" {
  var terminal = terminal_after("{full}^[?1049h")
  terminal.resize(3, 4)
  editor_lines = terminal.screen.line_ids
  terminal.write("\u{1b}[?1049l")
  expect show(terminal.screen.rows) == "abc|fgh|klm|..."
  expect not terminal.screen.line_ids.any(line => editor_lines.has(line))
}

// None of these draws anything.
const line_movers =
  "\n \u{b} \u{c} ^D ^E ^M ^[S ^[2T ^[2L ^[M ^[H ^[2B ^[2;4r ^[r ^[?1049h ^[?1049l"

type Shift = code(u8) | resize(outputs.Small)

test "a line's id stays with its text, however it's scrolled" (shifts: List<Shift>) {
  var terminal = Terminal(3, 6)
  terminal.write("0\r\n1\r\n2\r\n3\r\n4\r\n5")
  first = terminal.screen
  movers = line_movers.split(' ').list()
  for shift in shifts {
    match shift {
      :code(index) => terminal.write(movers[index % movers.size].replace("^", "\u{1b}"))
      :resize(size) => terminal.resize(2 + size % 3, 1 + size)
    }

    for row, cells in terminal.screen.rows {
      expect first.row_of(terminal.screen.line_ids[row]) == "{cells[0].char}".to_int()
    }
  }
}

// The secrets in each list take the same room: no cells, one or two.
const secrets: List<List<Text>> = [
  ["\u{301}", "\u{327}", "\u{3099}", "\u{200d}", "\u{202e}"],
  ["e", "q", " ", "ç", "\u{fffd}", "𝐀"],
  ["漢", "か", "🙂"],
]

// Each of these leaves the terminal concealing.
const concealers: List<Text> = [
  "^[8m",
  "^[0;1;8;31m",
  "^[8m^[38;5;0;48;2;0;28;0;22;27;39m",
  "^[8m^7^[m^8",
  "^[8m^[s^[28m^[u",
  "^[?1049l^[8m^[?1049h^[m^[?1049l",
]

type Secret { before: List<Piece>, concealer: u8, room: u8, choices: (u8, u8) }

test "a terminal keeps no trace of which characters were concealed" (hidden: List<Secret>) {
  var terminals = [Terminal(7, 4), Terminal(7, 4)]
  for Secret { before, concealer, room, choices } in hidden {
    alike = secrets[room % secrets.size]
    for i, choice in [choices.0, choices.1] {
      terminals[i].write(output_of(before))
      terminals[i].write(concealers[concealer % concealers.size].replace("^", "\u{1b}"))
      terminals[i].write(alike[choice % alike.size])
    }

    expect terminals[0] == terminals[1]
  }
}

// A slow model of the codes that change how characters are drawn. It follows them by itself, and
// spells out their effect for a terminal that's never sent any of them.
type Model {
  plain: Terminal,
  ink: Ink = Ink {},
  saved_ink: Ink = Ink {},
  main_ink: Ink? = none,
  is_inserting: Bool = false,
  is_wrapping: Bool = true,
  last_char: Char? = none,
}

data Ink { is_concealing: Bool = false, is_drawing_lines: Bool = false }

const model_chars = ['e', 'q', '_', '`', '~', 'ç', '漢', 'か', '\u{301}', '\u{3099}', '\u{202e}']

const model_codes = "^[8m ^[28m ^[m ^[0;1m ^[44m ^7 ^8 ^[s ^[u ^[?1049h ^[?1049l ^c"
  + " \r \n \t \u{8} ^[H ^[9;4H ^[2;3r ^[1;2r ^(0 ^(B ^(A ^)0"
  + " ^[4h ^[2;4h ^[4l ^[?4h ^[?7h ^[?7l ^[?12;7l ^[7l"
  + " \u{0} \u{7f} \u{18} ^[?b ^[4:3m ^[>b ^]0;a\u{7} ^="

fn Model.write(edit self, output: Str) { @plain.write(output.replace("^", "\u{1b}")) }

fn Model.run(edit self, code: Str) {
  @last_char = none
  match code {
    "^[8m" | "^[28m" => @ink.is_concealing = code == "^[8m"
    "^(0" | "^(B" => @ink.is_drawing_lines = code == "^(0"
    "^[4h" | "^[2;4h" | "^[4l" => @is_inserting = code != "^[4l"
    "^[?7h" | "^[?7l" | "^[?12;7l" => @is_wrapping = code == "^[?7h"
    "^(A" | "^)0" | "^[?4h" | "^[7l" => {}
    else => @pass_on(code)
  }
}

fn Model.pass_on(edit self, code: Str) {
  match code {
    "^[m" | "^[0;1m" => @ink.is_concealing = false
    "^7" | "^[s" => @saved_ink = @ink
    "^8" | "^[u" => @ink = @saved_ink
    "^[?1049h" => @main_ink = @main_ink else @ink
    "^[?1049l" => @ink = @main_ink.take() else @ink
    "^c" => self = Model { plain: @plain }
    else => {}
  }

  @write(code)
}

fn Model.print(edit self, char: Char) {
  size = unicode.char_width(char)
  @last_char = if size == 0 { none } else { char }
  if size == 0 {
    return @write(if @ink.is_concealing { "" } else { "{char}" })
  }

  column = @plain.screen.cursor.column
  fits = column + size <= @plain.screen.width
  if not @is_wrapping {
    if not fits { return }
    @write("^[{column + 1}G")
  } else if @plain.is_wrap_due or not fits {
    @write("\r\n")
  }

  if @is_inserting { @write("^[{size}@") }
  line = match char {
    'e' => '␊'
    'q' => '─'
    '`' => '◆'
    '~' => '·'
    else => char
  }

  shown = if @ink.is_drawing_lines { line } else { char }
  @write(if @ink.is_concealing { " ".repeat(size) } else { "{shown}" })
}

fn Model.repeat(edit self, count: u8) {
  char = @last_char else return
  for _ in 0..max(count, 1) { @print(char) }
  @last_char = none
}

type Step = char(u8) | code(u8) | repeat(u8)

test "the codes that change how text is drawn agree with a model that spells them out" (
  steps: List<Step>,
) {
  compare_with_model(steps, each(2, 5))
}

test "they still agree after many codes have piled up" (seed: u64) {
  var rng = random.new(seed), steps = List<Step>()
  for _ in 0..500 {
    index = u8(rng.below(256))
    steps.push(match rng.below(6) {
      0 | 1 => :char(index)
      2 => :repeat(index >> rng.below(8))
      else => :code(index)
    })
  }

  compare_with_model(steps, 2 + rng.below(5))
}

fn compare_with_model(steps: [Step], width: Width) {
  choices = model_codes.split(' ').list()
  var terminal = Terminal(width, 4), model = Model { plain: Terminal(width, 4) }
  for step in steps {
    match step {
      :char(index) => {
        char = model_chars[index % model_chars.size]
        terminal.write("{char}")
        model.print(char)
      }
      :code(index) => {
        code = choices[index % choices.size]
        terminal.write(code.replace("^", "\u{1b}"))
        model.run(code)
      }
      :repeat(count) => {
        terminal.write("\u{1b}[{count}b")
        model.repeat(count)
      }
    }

    expect terminal.screen.rows == model.plain.screen.rows
    expect terminal.screen.cursor == model.plain.screen.cursor
  }
}
