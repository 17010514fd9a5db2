// Writes and reads one number of a numeric escape, such as `\x1b` or `&#8364;`.

part rules/numerals, proofs/numerals

import ./proofs/bytes { is_copied, max_size, parts_appear }
import ./refusal { Refusal }

// How digits are written. Hexadecimal is read in either case.
pub table Digits | radix: Int | first_letter: Ascii {
  octal          | 8          | 'a'
  decimal        | 10         | 'a'
  lower_hex      | 16         | 'a'
  upper_hex      | 16         | 'A'
}

// A number has exactly `width` digits. Without a width, it has as many as come before the suffix.
pub type Numerals { pub readonly prefix: Text, suffix: Text, digits: Digits, width: u8? }
  claim @prefix.size > 0
  claim if @width is none { @suffix.size > 0 and not is_digit_at(@suffix, 0, @digits) }

// No number that will be written has more digits than `largest`.
pub fn Numerals.new(prefix: Str, suffix: Str, digits: Digits, width: u8?, largest: Size) -> Numerals
    fails Refusal {
  claim if succeeds { result.has_form(prefix, suffix, digits, width) }
  claim if succeeds {
    every number in 0..=largest { result.has_room_for(number) }
  } by {
    counts_rise(largest, digits)
  }

  if prefix.is_empty() { fail :empty_prefix }
  if width is some(count) {
    if digit_count(largest, digits) > count { fail :too_few_digits(largest) }
  } else if suffix.is_empty() or is_digit_at(suffix, 0, digits) {
    fail :endless_number
  }

  Numerals { prefix, suffix, digits, width }
}

fn digit_count(number: Size, digits: Digits) -> Size {
  decreases number
  claim result == digits_needed(number, digits)

  if number < digits.radix { 1 } else { 1 + digit_count(number / digits.radix, digits) }
}

fn is_digit_at(input: [u8], at: Int, digits: Digits) -> Bool {
  input.get(at) is some(byte) and byte.to_digit(digits.radix) is not none
}

pub fn Numerals.write(self, edit out: Text, number: Size) {
  claim out == old out + @spelling(number)

  out.add(@prefix)
  write_digits(edit out, number, @digits, @width else 1)
  out.add(@suffix)
}

fn write_digits(edit out: Text, number: Size, digits: Digits, min_count: u8) {
  decreases number + min_count
  claim out == old out + digits_of(number, digits, min_count)

  if number >= digits.radix or min_count > 1 {
    // allow(deep-input): there is one call for each digit, and no number has more than 255.
    write_digits(edit out, number / digits.radix, digits, max(min_count, 1) - 1)
  }

  digit = u8(number % digits.radix)
  out.push(if digit < 10 { '0' + digit } else { digits.first_letter + (digit - 10) })
}

// Whether the prefix and a digit are at `at`. Asking for the digit lets `\033` share a table with
// `\n`, and `%41` with `%%`.
pub fn Numerals.begins_at(self, input: [u8], at: Size) -> Bool {
  require at <= input.size

  input[at..].starts_with(@prefix) and is_digit_at(input, at + @prefix.size, @digits)
}

// If a whole number is at `at`, returns it and where it ends. A number that's too large for a Size
// is returned as the largest Size, which is no character's either.
pub fn Numerals.read(self, input: [u8], at: Size) -> (Size, Size)? {
  require at <= input.size

  claim if result is some((_, end)) { at < end <= input.size }
  claim if result is some((_, end)) and is_utf8(input) { input.is_boundary(end) }
  claim if result is some((number, end)) {
    @is_number(input, at, end) and number == min(@value_of(input, at, end), Size.largest())
  }

  claim every end: Size {
    if @is_number(input, at, end) { result is some(found) and found.1 == end }
  }

  claim every written: Size {
    if @is_written_at(input, at, written) {
      result is some(found) and found.0 == written and found.1 == at + @spelling(written).size
    }
  }

  prove every written: Size {
    if @is_written_at(input, at, written) { @is_laid_out(input, at, written) }
  } by {
    spelling_is_laid_out(self, input, at, written)
  }

  if not input[at..].starts_with(@prefix) { return none }
  start = at + @prefix.size
  end = if @width is some(count) { start + count } else { digits_end(input, start, @digits) }
  number = try (try input.slice(start, end)).parse_size_clamped(@digits.radix)
  proof if is_utf8(input) { utf8_match(input, @suffix, end) }
  if input[end..].starts_with(@suffix) { (number, end + @suffix.size) } else { none }
}

fn digits_end(input: [u8], start: Size, digits: Digits) -> Size {
  require start <= input.size

  claim start <= result <= input.size and not is_digit_at(input, result, digits)
  claim every at in start..result { is_digit_at(input, at, digits) }

  var end = start
  while is_digit_at(input, end, digits) { end += 1 }
  end
}
