// How a character is written and read by number. A Numeric is proved to keep to these definitions.

part of numeric

pub spec fn Numeric.has_form(self, form: NumericEscape) -> Bool {
  @unit == form.unit and @numerals.has_form(form.prefix, form.suffix, form.digits, form.width)
}

// Writing: the numbers of a character, in each unit.

// What's written for a character.
pub spec fn Numeric.spelling(self, char: Char) -> [u8] {
  point = Int(char)
  if @unit == :utf16 and point >= 0x1_0000 {
    @numerals.spelling(high_of(point)) + @numerals.spelling(low_of(point))
  } else if @unit == :utf8 and point >= 0x80 {
    @spelled_bytes(bytes_of(char))
  } else {
    @numerals.spelling(point)
  }
}

pub spec fn first_number(char: Char, unit: Unit) -> Int {
  point = Int(char)
  if unit == :utf16 and point >= 0x1_0000 { return high_of(point) }
  if unit == :utf8 and point >= 0x80 { Int(bytes_of(char)[0]) } else { point }
}

spec fn high_of(point: Int) -> Int { 0xd800 + (point - 0x1_0000) / 0x400 }
spec fn low_of(point: Int) -> Int { 0xdc00 + point % 0x400 }

pub spec fn bytes_of(char: Char) -> [u8] {
  claim result.size == char.utf8_size() and is_utf8(result) and char_in(result, 0) == char by {
    utf8_one(Int(char))
  }

  utf8_of(Int(char))
}

spec fn Numeric.spelled_bytes(self, bytes: [u8]) -> [u8] {
  if bytes.size == 0 { [] } else { @numerals.spelling(bytes[0]) + @spelled_bytes(bytes[1..]) }
}

// No character up to `last` is written with a larger number than this.
spec fn largest_unit(last: Char, unit: Unit) -> Int {
  point = Int(last)
  match unit {
    :code_point => point
    :utf16 => min(point, 0xffff)
    :utf8 => if point < 0x80 { point } else { 0xff }
  }
}

pub spec fn Numeric.can_write(self, char: Char) -> Bool {
  every number in 0..=largest_unit(char, @unit) { @numerals.has_room_for(number) }
}

pub spec fn Numeric.is_written_at(self, input: [u8], at: Int, char: Char) -> Bool {
  @can_write(char) and appears_at(input, @spelling(char), at)
}

// Reading: which numbers stand for a character.

// The input from `at` to `end` is the character's numbers, however their digits are written.
pub spec fn Numeric.spells(self, input: [u8], at: Int, end: Int, char: Char) -> Bool {
  point = Int(char)
  if @unit == :utf16 and point >= 0x1_0000 {
    any next: Size {
      @numerals.spells(input, at, next, high_of(point))
        and @numerals.spells(input, next, end, low_of(point))
    }
  } else if @unit == :utf8 and point >= 0x80 {
    @spells_bytes(input, at, end, bytes_of(char))
  } else {
    @numerals.spells(input, at, end, point)
  }
}

spec fn Numeric.spells_bytes(self, input: [u8], at: Int, end: Int, bytes: [u8]) -> Bool {
  decreases bytes.size

  if bytes.size == 0 { return at == end }
  any next: Size {
    @numerals.spells(input, at, next, bytes[0]) and @spells_bytes(input, next, end, bytes[1..])
  }
}
