// One position on a screen.

pub type Color = default | indexed(u8) | rgb(u8, u8, u8)

pub data Style {
  foreground: Color = :default,
  background: Color = :default,
  is_bold: Bool = false,
  is_dim: Bool = false,
  is_italic: Bool = false,
  is_underlined: Bool = false,
  is_reversed: Bool = false,
}

pub data Cell { char: Char = ' ', style: Style = Style {} }

// A wide character takes two cells, and this is in the second.
pub const right_half: Char = '\0'

// Returns what erasing leaves behind, which keeps the style's background and nothing else.
pub fn Style.blank(self) -> Cell { Cell { style: Style { background: @background } } }
