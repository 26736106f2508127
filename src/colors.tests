fn style_of(parameters: [u16]) -> Style { restyled(Pen {}, parameters).style }

expect style_of([1, 31, 44])
  == Style { foreground: :indexed(1), background: :indexed(4), is_bold: true }

expect style_of([90, 107]) == Style { foreground: :indexed(8), background: :indexed(15) }

expect style_of([38, 5, 200, 48, 2, 1, 2, 3, 7])
  == Style { foreground: :indexed(200), background: :rgb(1, 2, 3), is_reversed: true }

expect style_of([2, 3, 4]) == Style { is_dim: true, is_italic: true, is_underlined: true }

test "each part of a style can be turned off" (style: Style, is_concealing: Bool) {
  before = Pen { style, is_concealing }
  expect restyled(before, []) == Pen {}
  expect restyled(before, [0]) == Pen {}
  expect restyled(before, [22, 23, 24, 27, 28, 39, 49]) == Pen {}
}

test "a color's numbers are never taken for attributes" {
  expect style_of([38, 2, 1, 4]) == Style {}
  expect style_of([48, 5, 256, 1]) == Style {}
  expect style_of([58, 5, 1, 4]) == Style { is_underlined: true }
  expect not restyled(Pen {}, [38, 5, 8, 48, 2, 8, 8, 8]).is_concealing
}
