// How one number is written and read. Numerals are proved to keep to these definitions.

part of numerals

pub spec fn Numerals.has_form(self, prefix: Str, suffix: Str, digits: Digits, width: u8?) -> Bool {
  @prefix == prefix and @suffix == suffix and @digits == digits and @width == width
}

// Writing: the digits of a number, and whether they fit the width.

// What's written for a number.
pub spec fn Numerals.spelling(self, number: Int) -> [u8] {
  @prefix.bytes + digits_of(number, @digits, @width else 1) + @suffix.bytes
}

pub spec fn Numerals.is_digit(self, byte: u8) -> Bool { digit_of(byte) < @digits.radix }

pub spec fn Numerals.has_room_for(self, number: Int) -> Bool {
  if @width is some(count) { digits_needed(number, @digits) <= count } else { true }
}

pub spec fn Numerals.is_written_at(self, input: [u8], at: Int, number: Int) -> Bool {
  number >= 0 and @has_room_for(number) and appears_at(input, @spelling(number), at)
}

pub spec fn digits_needed(number: Int, digits: Digits) -> Int {
  decreases number
  claim 1 <= result <= max(number, 1)

  if number < digits.radix { 1 } else { 1 + digits_needed(number / digits.radix, digits) }
}

spec fn digits_of(number: Int, digits: Digits, min_count: Int) -> [u8] {
  decreases max(number, 0) + max(min_count, 0)

  if number < 0 { return [] }
  digit = number % digits.radix
  last = u8(if digit < 10 { 48 + digit } else { Int(digits.first_letter) + digit - 10 })
  if number < digits.radix and min_count <= 1 { return [last] }
  digits_of(number / digits.radix, digits, max(min_count, 1) - 1) + [last]
}

// Reading: which input is a number.

// The input from `at` to `end` is the prefix, some digits and the suffix.
pub spec fn Numerals.is_number(self, input: [u8], at: Int, end: Int) -> Bool {
  start = at + @prefix.size
  stop = end - @suffix.size
  appears_at(input, @prefix, at)
    and appears_at(input, @suffix, stop)
    and start < stop
    and (every index in start..stop { @is_digit(input[index]) })
    and if @width is some(count) { stop - start == count } else { true }
}

// The same, and the digits are those of `number`.
pub spec fn Numerals.spells(self, input: [u8], at: Int, end: Int, number: Int) -> Bool {
  @is_number(input, at, end) and @value_of(input, at, end) == number
}

pub spec fn Numerals.value_of(self, input: [u8], at: Int, end: Int) -> Int {
  require @is_number(input, at, end)

  value_of_digits(input[at + @prefix.size..end - @suffix.size], @digits.radix)
}

pub spec fn Numerals.has_whole_number_at(self, input: [u8], at: Int) -> Bool {
  any end: Size { @is_number(input, at, end) }
}

// The prefix and a digit are at `at`, whatever comes after them.
pub spec fn Numerals.is_begun(self, input: [u8], at: Int) -> Bool {
  appears_at(input, @prefix, at) and input.get(at + @prefix.size) is some(byte) and @is_digit(byte)
}
