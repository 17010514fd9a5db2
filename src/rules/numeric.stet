// Which numbers stand for a character. The reader is proved to keep to these definitions.

part of numeric

// The input from `at` to `end` is the character's numbers, however their digits are written.
pub spec fn Numeric.spells(self, input: [u8], at: Int, end: Int, char: Char) -> Bool {
  point = Int(char)
  if @unit == :utf16 and point >= 0x1_0000 {
    any next: Size {
      @numerals.spells(input, at, next, high_of(point))
        and @numerals.spells(input, next, end, low_of(point))
    }
  } else if @unit == :utf8 and point >= 0x80 {
    @spells_bytes(input, at, end, bytes_of(char))
  } else {
    @numerals.spells(input, at, end, point)
  }
}

spec fn Numeric.spells_bytes(self, input: [u8], at: Int, end: Int, bytes: [u8]) -> Bool {
  decreases bytes.size

  if bytes.size == 0 { return at == end }
  any next: Size {
    @numerals.spells(input, at, next, bytes[0]) and @spells_bytes(input, next, end, bytes[1..])
  }
}
