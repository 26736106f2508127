fn codes_of(output: [u8]) -> List<Code> {
  var parser = Parser(), codes = List<Code>()
  for byte in output {
    if parser.is_cut_off_by(byte) { codes.push(:print(replacement)) }
    if parser.read(byte) is some(code) { codes.push(code) }
  }

  codes
}

expect codes_of("aç\n\u{1b}7") == [:print('a'), :print('ç'), :control('\n'), :escaped('7')]
expect codes_of("\u{1b}[H\u{1b}[;12H") == [:sequence('H', []), :sequence('H', [0, 12])]
expect codes_of("\u{1b}(0\u{1b}(B") == [:charset('0'), :charset('B')]
expect codes_of("\u{1b}[?25;7l") == [:private_mode('l', [25, 7])]
expect codes_of("\u{1b}[99999999999999999999A") == [:sequence('A', [0xffff])]

// A control character acts even in the middle of a sequence.
expect codes_of("\u{1b}[1\r2C") == [:control('\r'), :sequence('C', [12])]

test "a code that isn't known leaves nothing behind" {
  unknown = each(
    "\u{1b}]0;título\n\u{7}",
    "\u{1b})0",
    "\u{1b}(%0",
    "\u{1b}[>0c",
    "\u{1b}[2 q",
    "\u{1b}[4:3m",
    "\u{1b}[1?h",
    "\u{1b}[12\u{18}",
  )
  expect codes_of("{unknown}x") == [:print('x')]
}

expect codes_of("\u{1b}[{"1;".repeat(32)}mx") == [:print('x')]

test "bytes that aren't UTF-8 become the replacement character" {
  expect codes_of([0xff, 'a']) == [:print(replacement), :print('a')]
  expect codes_of([0xe2, 0x82, 'a']) == [:print(replacement), :print('a')]
  expect codes_of([0xc3, 0xc3, 0xa7]) == [:print(replacement), :print('ç')]
  expect codes_of([0xed, 0xa0, 0x80]) == [:print(replacement)]
}

test "every printable character is read back" (char: Char) {
  if char >= ' ' and char != '\u{7f}' { expect codes_of("{char}") == [:print(char)] }
}
