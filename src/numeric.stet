// Spells a character by number, for those that have no spelling of their own.

part rules/numeric, proofs/numeric

import ./char_set { CharRange, char_at, char_in, is_in_ranges }
import ./fault { Fault }
import ./numerals { Digits, Numerals, digits_needed, number_moves, spelling_begins }
import ./proofs/bytes { is_copied, max_size, parts_appear }
import ./refusal { Refusal }
import ./rules/tables { is_flaw_of_number }

// What the numbers count. `é` is the code point E9, and the UTF-8 bytes C3 and A9. UTF-16 is the
// code point too, except that it takes a pair of surrogates past U+FFFF.
pub type Unit = code_point | utf16 | utf8

// Each number is written as the prefix, its digits and the suffix.
pub data NumericEscape {
  // The characters to escape. One that also has a spelling is written by that.
  ranges: List<CharRange>,
  prefix: Text,
  suffix: Text = "",
  digits: Digits = :upper_hex,
  // The exact count of digits. With none, a number runs to the suffix.
  width: u8? = none,
  unit: Unit = :code_point,
}

pub type Numeric { pub readonly numerals: Numerals, unit: Unit }

const high_surrogates = 0xd800
const low_surrogates = 0xdc00
const first_paired = 0x1_0000

pub fn Numeric.new(form: NumericEscape) -> Numeric fails Refusal {
  claim if fails Refusal(refusal) { is_flaw_of_number(form, refusal) }
  claim if succeeds {
    every refusal: Refusal { not is_flaw_of_number(form, refusal) }
  }

  claim if succeeds { result.has_form(form) }
  claim if succeeds {
    every char: Char {
      if is_in_ranges(char, form.ranges) { result.can_write(char) }
    }
  }

  // No number in a range has more digits than the first of its last character.
  var largest: Size = 0
  for index, range in form.ranges {
    invariant every done in form.ranges[..index] { first_number(done.last, form.unit) <= largest }
    invariant largest == 0
      or any done in form.ranges[..index] { first_number(done.last, form.unit) == largest }

    if range.first > range.last { fail :backward_range(range.first, range.last) }
    largest = max(largest, lead_of(range.last, form.unit))
  }

  // `largest_unit` may overstate a character's numbers, but never by a digit.
  prove every range in form.ranges {
    digits_needed(largest_unit(range.last, form.unit), form.digits)
      == digits_needed(first_number(range.last, form.unit), form.digits)
  }

  numerals = Numerals(form.prefix, form.suffix, form.digits, form.width, largest)
  Numeric { numerals, unit: form.unit }
}

// The first of the numbers that a character is written with.
fn lead_of(char: Char, unit: Unit) -> Size {
  claim result == first_number(char, unit)

  point = Int(char)
  match unit {
    :utf16 if point >= first_paired => high_surrogates + (point - first_paired) / 0x400
    :utf8 => "{char}"[0]
    else => point
  }
}

pub fn Numeric.write(self, edit out: Text, char: Char) {
  claim out == old out + @spelling(char)

  point = Int(char)
  if @unit == :utf16 and point >= first_paired {
    @numerals.write(edit out, lead_of(char, @unit))
    @numerals.write(edit out, low_surrogates + point % 0x400)
  } else if @unit == :utf8 and point >= 0x80 {
    text = "{char}"
    for index, byte in text.bytes {
      invariant out + @spelled_bytes(text.bytes[index..]) == old out + @spelled_bytes(text)

      @numerals.write(edit out, byte)
    }
  } else {
    @numerals.write(edit out, point)
  }
}

// Returns the character whose numbers begin at `at`, and where they end. A fault in any of them is
// reported at the first.
pub fn Numeric.read(self, input: [u8], at: Size) -> (Char, Size) fails Fault {
  require at <= input.size

  claim if succeeds { at < result.1 <= input.size }
  claim if succeeds and is_utf8(input) { input.is_boundary(result.1) }
  claim if succeeds { @spells(input, at, result.1, result.0) }
  claim if fails Fault(fault) {
    fault.at == at
      and fault.reason
        == if @numerals.has_whole_number_at(input, at) { :not_a_character } else { :bad_escape }
  }

  claim every char: Char {
    every end: Size {
      if @spells(input, at, end, char) { succeeds and result.0 == char and result.1 == end }
    }
  }

  claim every char: Char {
    if @is_written_at(input, at, char) {
      succeeds and result.0 == char and result.1 == at + @spelling(char).size
    }
  }

  prove every char: Char {
    if @is_written_at(input, at, char) { @is_laid_out(input, at, char) }
  }

  (first, next) = @numerals.read(input, at) else fail Fault { at, reason: :bad_escape }
  found = if @unit == :utf16 and high_surrogates <= first < low_surrogates {
    @finish_pair(input, next, first)
  } else if @unit == :utf8 and first >= 0x80 {
    @finish_utf8(input, next, first)
  } else if @unit == :utf16 and first >= first_paired {
    none
  } else {
    char_of(first).map(char => (char, next))
  }

  found else fail Fault { at, reason: :not_a_character }
}

fn char_of(point: Int) -> Char? { Char.of(try u32.of(point)) }

fn Numeric.finish_pair(self, input: [u8], at: Size, high: Size) -> (Char, Size)? {
  require at <= input.size, high_surrogates <= high < low_surrogates

  (low, end) = try @numerals.read(input, at)
  if not low_surrogates <= low < low_surrogates + 0x400 { return none }
  (try char_of(first_paired + (high - high_surrogates) * 0x400 + (low - low_surrogates)), end)
}

fn Numeric.finish_utf8(self, input: [u8], at: Size, lead: Size) -> (Char, Size)? {
  require at <= input.size, lead >= 0x80

  claim if result is some((_, end)) { at <= end <= input.size }
  claim if result is some((_, end)) and is_utf8(input) and input.is_boundary(at) {
    input.is_boundary(end)
  }

  claim if result is some((char, end)) { @finishes(input, at, end, lead, char) }

  claim every char: Char {
    every stop: Size {
      if @finishes(input, at, stop, lead, char) {
        result is some(found) and found.0 == char and found.1 == stop
      }
    }
  }

  claim every char: Char {
    if @continues(input, at, lead, char) {
      result is some(found)
        and found.0 == char
        and found.1 == at + @spelled_bytes(bytes_of(char)[1..]).size
    }
  }

  var bytes = [try u8.of(lead), 0, 0, 0], end = at
  size = if lead < 0xe0 { 2 } else if lead < 0xf0 { 3 } else { 4 }
  for index in 1..size {
    invariant bytes[0] == lead and @spells_bytes(input, at, end, bytes[1..index])
    invariant every char: Char {
      every stop: Size {
        if @finishes(input, at, stop, lead, char) {
          size == bytes_of(char).size
            and bytes[..index] == bytes_of(char)[..index]
            and @spells_bytes(input, end, stop, bytes_of(char)[index..])
        }
      }
    }

    invariant every char: Char {
      if @continues(input, at, lead, char) {
        size == bytes_of(char).size
          and bytes[..index] == bytes_of(char)[..index]
          and appears_at(input, @spelled_bytes(bytes_of(char)[index..]), end)
          and end + @spelled_bytes(bytes_of(char)[index..]).size
            == at + @spelled_bytes(bytes_of(char)[1..]).size
      }
    }

    (number, next) = try @numerals.read(input, end)
    spec done = bytes[1..index]
    bytes[index] = try u8.of(number)
    proof one_more_byte(self, input, at, end, next, done, bytes[index])
    end = next
  }

  proof if is_utf8(bytes[..size]) { only_char(bytes[..size]) }
  (try char_at(try bytes[..size].utf8(), 0), end)
}
