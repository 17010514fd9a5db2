// Which input is a number. The reader is proved to keep to these definitions.

part of numerals

// The input from `at` to `end` is the prefix, some digits and the suffix.
pub spec fn Numerals.is_number(self, input: [u8], at: Int, end: Int) -> Bool {
  start = at + @prefix.size
  stop = end - @suffix.size
  appears_at(input, @prefix, at)
    and appears_at(input, @suffix, stop)
    and start < stop
    and (every index in start..stop { @is_digit(input[index]) })
    and if @width is some(count) { stop - start == count } else { true }
}

// The same, and the digits are those of `number`.
pub spec fn Numerals.spells(self, input: [u8], at: Int, end: Int, number: Int) -> Bool {
  @is_number(input, at, end) and @value_of(input, at, end) == number
}

pub spec fn Numerals.value_of(self, input: [u8], at: Int, end: Int) -> Int {
  require @is_number(input, at, end)

  value_of_digits(input[at + @prefix.size..end - @suffix.size], @digits.radix)
}

pub spec fn Numerals.has_whole_number_at(self, input: [u8], at: Int) -> Bool {
  any end: Size { @is_number(input, at, end) }
}

// The prefix and a digit are at `at`, whatever comes after them.
pub spec fn Numerals.is_begun(self, input: [u8], at: Int) -> Bool {
  appears_at(input, @prefix, at) and input.get(at + @prefix.size) is some(byte) and @is_digit(byte)
}
