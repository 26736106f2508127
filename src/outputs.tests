// Builds terminal output from generated pieces, since random bytes seldom make a code.

pub type Small = u8 where it <= 9

pub type Piece =
  | text(Small)
  | line(Small)
  | sequence(letter: u8, first: Small, second: Small)
  | code(u8)
  | color(u8, u8)
  | stray(u8)

pub type Pieces = List<Piece> where it.size <= 6

const texts: List<Text> = [
  "a",
  "b",
  "  ",
  "ç",
  "日本",
  "e\u{301}",
  "🙂",
  "=======",
  "olá, Porto",
  "\u{9b}",
]

const letters = "ABCDEFGHZdfsuJKX@PrSTLMmb"

const codes: List<Text> = [
  "\n",
  "\r",
  "\t",
  "\u{8}",
  "^D",
  "^E",
  "^M",
  "^7",
  "^8",
  "^c",
  "^[?25l",
  "^[?25h",
  "^[?1049h",
  "^[?1049l",
  "^]0;title\u{7}",
  "^(0",
  "^(B",
  "^[8m",
  "^[28m",
  "^[4h",
  "^[4l",
  "^[?7h",
  "^[?7l",
]

pub fn output_of(pieces: [Piece]) -> List<u8> { pieces.flat_map(piece => bytes_of(piece)) }

fn bytes_of(piece: Piece) -> List<u8> {
  text: Text = match piece {
    :text(index) => texts[index]
    :line(index) => "{texts[index]}\r\n"
    :sequence(letter, first, second) => "^[{first};{second}{Char(letters[letter % letters.size])}"
    :code(index) => codes[index % codes.size]
    :color(first, second) => "^[38;5;{first};48;2;{first};{second};7m"
    :stray(byte) => return [byte]
  }

  text.replace("^", "\u{1b}").into_bytes()
}
