// How the next character will be drawn. It's saved and put back as a whole.
import ./cell { Style }

// These stand for the characters from ` to ~.
const line_chars: List<Char> = "◆▒␉␌␍␊°±␤␋┘┐┌└┼⎺⎻─⎼⎽├┤┴┬│≤≥π≠£·".char_list()

// Concealing isn't part of the style, so no cell tells a concealed character from a space.
pub data Pen {
  style: Style = Style {},
  is_concealing: Bool = false,
  is_drawing_lines: Bool = false,
}

// Returns what viewers are shown for `char`.
pub fn Pen.drawn(self, char: Char) -> Char {
  if @is_concealing { return ' ' }
  if @is_drawing_lines and char is '`'..='~' { line_chars[Int(char) - Int('`')] } else { char }
}
