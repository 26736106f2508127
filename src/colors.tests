fn style_of(parameters: [u16]) -> Style { restyled(Style {}, parameters) }

expect style_of([1, 31, 44])
  == Style { foreground: :indexed(1), background: :indexed(4), is_bold: true }

expect style_of([90, 107]) == Style { foreground: :indexed(8), background: :indexed(15) }

expect style_of([38, 5, 200, 48, 2, 1, 2, 3, 7])
  == Style { foreground: :indexed(200), background: :rgb(1, 2, 3), is_reversed: true }

expect style_of([2, 3, 4]) == Style { is_dim: true, is_italic: true, is_underlined: true }

test "each part of a style can be turned off" (style: Style) {
  expect restyled(style, []) == Style {}
  expect restyled(style, [0]) == Style {}
  expect restyled(style, [22, 23, 24, 27, 39, 49]) == Style {}
}

test "a color's numbers are never taken for attributes" {
  expect style_of([38, 2, 1, 4]) == Style {}
  expect style_of([48, 5, 256, 1]) == Style {}
  expect style_of([58, 5, 1, 4]) == Style { is_underlined: true }
}
