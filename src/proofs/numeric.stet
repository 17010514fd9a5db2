// Why a character's numbers read back.

part of numeric

// The rest of a character's UTF-8 is written at `at`, after its first byte `lead`.
spec fn Numeric.continues(self, input: [u8], at: Int, lead: Int, char: Char) -> Bool {
  Int(char) >= 0x80
    and lead == bytes_of(char)[0]
    and (every number in 0..=0xff { @numerals.has_room_for(number) })
    and appears_at(input, @spelled_bytes(bytes_of(char)[1..]), at)
}

spec fn Numeric.has_first_byte(self, input: [u8], at: Int, bytes: [u8]) -> Bool {
  bytes.size > 0
    and @numerals.is_written_at(input, at, bytes[0])
    and appears_at(input, @spelled_bytes(bytes[1..]), at + @numerals.spelling(bytes[0]).size)
    and @spelled_bytes(bytes).size
      == @numerals.spelling(bytes[0]).size + @spelled_bytes(bytes[1..]).size
}

// What the reader will find, at each of its steps.
spec fn Numeric.is_laid_out(self, input: [u8], at: Int, char: Char) -> Bool {
  point = Int(char)
  if @unit == :utf16 and point >= 0x1_0000 {
    @numerals.is_written_at(input, at, high_of(point))
      and @numerals.is_written_at(
        input,
        at + @numerals.spelling(high_of(point)).size,
        low_of(point),
      )
  } else if @unit == :utf8 and point >= 0x80 {
    lead = bytes_of(char)[0]
    lead >= 0x80
      and @has_first_byte(input, at, bytes_of(char))
      and @continues(input, at + @numerals.spelling(lead).size, lead, char)
  } else {
    @numerals.is_written_at(input, at, point)
  }
}

pub proof fn number_begins(numeric: Numeric, input: Str, at: Size, char: Char) {
  require numeric.is_written_at(input, at, char)

  claim at < input.size and numeric.numerals.begins_at(input, at)

  spelling_begins(numeric.numerals, input, at, first_number(char, numeric.unit))
}

// The numbers from `at` to `end` are the rest of a character's UTF-8, after its first byte `lead`.
spec fn Numeric.finishes(self, input: [u8], at: Int, end: Int, lead: Int, char: Char) -> Bool {
  Int(char) >= 0x80
    and lead == bytes_of(char)[0]
    and @spells_bytes(input, at, end, bytes_of(char)[1..])
}

proof fn one_more_byte(
  numeric: Numeric,
  input: [u8],
  at: Size,
  end: Size,
  next: Size,
  bytes: [u8],
  byte: u8,
) {
  require numeric.spells_bytes(input, at, end, bytes),
    numeric.numerals.spells(input, end, next, byte)
  decreases bytes.size

  claim numeric.spells_bytes(input, at, next, bytes + [byte])

  if bytes.size == 0 { return }

  prove every second: Size {
    if numeric.spells_bytes(input, second, end, bytes[1..]) {
      numeric.spells_bytes(input, second, next, bytes[1..] + [byte])
    }
  } by {
    one_more_byte(numeric, input, second, end, next, bytes[1..], byte)
  }
}

proof fn only_char(bytes: [u8]) {
  require is_utf8(bytes), bytes.size > 0, bytes.size == utf8_width(bytes[0])

  claim char_in(bytes, 0) is some(char) and bytes_of(char) == bytes
}

// What's around a character's numbers doesn't change them.
pub proof fn numbers_move(
  numeric: Numeric,
  input: [u8],
  other: [u8],
  at: Int,
  shift: Int,
  end: Int,
  char: Char,
) {
  require is_copied(input, other, at, shift), numeric.spells(input, at, end, char)

  claim numeric.spells(other, at + shift, end + shift, char)

  point = Int(char)
  if numeric.unit == :utf16 and point >= 0x1_0000 {
    prove every next: Size {
      if numeric.numerals.spells(input, at, next, high_of(point))
          and numeric.numerals.spells(input, next, end, low_of(point)) {
        numeric.spells(other, at + shift, end + shift, char)
      }
    } by {
      // The first of the pair has the same bytes in both places.
      number_moves(numeric.numerals, input, other, at, shift, next, high_of(point))

      // The second of the pair moves for the same reason.
      number_moves(numeric.numerals, input, other, next, shift, end, low_of(point))
    }
  } else if numeric.unit == :utf8 and point >= 0x80 {
    bytes_move(numeric, input, other, at, shift, end, bytes_of(char))
  }
}

proof fn bytes_move(
  numeric: Numeric,
  input: [u8],
  other: [u8],
  at: Int,
  shift: Int,
  end: Int,
  bytes: [u8],
) {
  require is_copied(input, other, at, shift), numeric.spells_bytes(input, at, end, bytes)
  decreases bytes.size

  claim numeric.spells_bytes(other, at + shift, end + shift, bytes)

  if bytes.size == 0 { return }
  prove every next: Size {
    if numeric.numerals.spells(input, at, next, bytes[0])
        and numeric.spells_bytes(input, next, end, bytes[1..]) {
      numeric.spells_bytes(other, at + shift, end + shift, bytes)
    }
  } by {
    bytes_move(numeric, input, other, next, shift, end, bytes[1..])
  }
}
