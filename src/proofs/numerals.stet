// Why a number reads back.

part of numerals

proof fn counts_rise(largest: Int, digits: Digits) {
  claim every number in 0..=largest {
    digits_needed(number, digits) <= digits_needed(largest, digits)
  }
}

proof fn digits_read_back(number: Int, digits: Digits, min_count: Int) {
  require number >= 0, min_count >= 0
  decreases number + min_count

  spec written = digits_of(number, digits, min_count)
  claim written.size == max(min_count, digits_needed(number, digits))
  claim every byte in written { digit_of(byte) < digits.radix }
  claim value_of_digits(written, digits.radix) == number

  if number >= digits.radix or min_count > 1 {
    digits_read_back(number / digits.radix, digits, max(min_count, 1) - 1)
  }
}

// What the reader will find, at each of its steps.
spec fn Numerals.is_laid_out(self, input: [u8], at: Int, number: Int) -> Bool {
  start = at + @prefix.size
  end = at + @spelling(number).size - @suffix.size
  appears_at(input, @prefix, at)
    and start < end
    and appears_at(input, @suffix, end)
    and (every index in start..end { digit_of(input[index]) < @digits.radix })
    and value_of_digits(input[start..end], @digits.radix) == number
    and if @width is some(count) {
      end == start + count
    } else {
      end < input.size and digit_of(input[end]) >= @digits.radix
    }
}

proof fn spelling_is_laid_out(numerals: Numerals, input: [u8], at: Int, number: Int) {
  require numerals.is_written_at(input, at, number)

  claim numerals.is_laid_out(input, at, number)

  digits_read_back(number, numerals.digits, numerals.width else 1)
}

pub proof fn spelling_begins(numerals: Numerals, input: [u8], at: Size, number: Int) {
  require numerals.is_written_at(input, at, number), input.size <= max_size

  claim at < input.size and numerals.begins_at(input, at)

  spelling_is_laid_out(numerals, input, at, number)
}

pub proof fn number_moves(
  numerals: Numerals,
  input: [u8],
  other: [u8],
  at: Int,
  shift: Int,
  end: Int,
  number: Int,
) {
  require is_copied(input, other, at, shift), numerals.spells(input, at, end, number)

  claim at < end <= input.size and numerals.spells(other, at + shift, end + shift, number)
}
