// The codes that set colors and attributes, as in `ESC [ 1 ; 31 m`.
import ./cell { Color, Style }
import ./pen { Pen }

// Returns the pen after the parameters. A malformed color ends them, since there's no telling
// where the next one begins.
pub fn restyled(before: Pen, parameters: [u16]) -> Pen {
  var style = before.style, is_concealing = before.is_concealing
  var rest: [u16] = if parameters.is_empty() { [0] } else { parameters }
  while rest.first() is some(code) {
    rest = rest[1..]
    match code {
      0 => {
        style = Style {}
        is_concealing = false
      }
      1 => style.is_bold = true
      2 => style.is_dim = true
      3 | 23 => style.is_italic = code == 3
      4 | 24 => style.is_underlined = code == 4
      7 | 27 => style.is_reversed = code == 7
      8 | 28 => is_concealing = code == 8
      22 => style = Style { ..style, is_bold: false, is_dim: false }
      30..=37 => style.foreground = :indexed(u8(code - 30))
      40..=47 => style.background = :indexed(u8(code - 40))
      90..=97 => style.foreground = :indexed(u8(code - 90 + 8))
      100..=107 => style.background = :indexed(u8(code - 100 + 8))
      39 => style.foreground = :default
      49 => style.background = :default
      38 | 48 | 58 => {
        (color, size) = extended_color(rest) else break
        rest = rest[size..]

        // 58 is the underline's color, which is only skipped.
        if code == 38 { style.foreground = color } else if code == 48 { style.background = color }
      }
      else => {}
    }
  }

  Pen { ..before, style, is_concealing }
}

// Returns the color that the parameters begin with, and how many of them it takes.
fn extended_color(parameters: [u16]) -> (Color, Size)? {
  match parameters {
    [5, index, ..] => (:indexed(try u8.of(index)), 2)
    [2, red, green, blue, ..] => (:rgb(try u8.of(red), try u8.of(green), try u8.of(blue)), 4)
    else => none
  }
}
