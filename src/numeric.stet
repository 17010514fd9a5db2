// Spells a character by number, for those that have no spelling of their own.

import ./char_set { CharRange }
import ./fault { Fault }
import ./numerals { Digits, Numerals }
import ./refusal { Refusal }

// What the numbers count. `é` is the code point E9, and the UTF-8 bytes C3 and A9. UTF-16 is the
// code point too, except that it takes a pair of surrogates past U+FFFF.
pub type Unit = code_point | utf16 | utf8

// Each number is written as the prefix, its digits and the suffix.
pub data NumericEscape {
  // The characters to escape. One that also has a spelling is written by that.
  ranges: List<CharRange>,
  prefix: Text,
  suffix: Text = "",
  digits: Digits = :upper_hex,
  // The exact count of digits. With none, a number runs to the suffix.
  width: u8? = none,
  unit: Unit = :code_point,
}

pub type Numeric { pub readonly numerals: Numerals, unit: Unit }

const high_surrogates = 0xd800
const low_surrogates = 0xdc00
const first_paired = 0x1_0000

pub fn Numeric.new(form: NumericEscape) -> Numeric fails Refusal {
  var largest: Size = 0
  for range in form.ranges {
    if range.first > range.last { fail :backward_range(range.first, range.last) }
    largest = max(largest, largest_unit(range.last, form.unit))
  }

  numerals = Numerals(form.prefix, form.suffix, form.digits, form.width, largest)
  Numeric { numerals, unit: form.unit }
}

// No character up to `last` is written with a larger number than this.
fn largest_unit(last: Char, unit: Unit) -> Size {
  point = Int(last)
  match unit {
    :code_point => point
    :utf16 => min(point, 0xffff)
    :utf8 => if point < 0x80 { point } else { 0xff }
  }
}

pub fn Numeric.write(self, edit out: Text, char: Char) {
  point = Int(char)
  if @unit == :utf16 and point >= first_paired {
    @numerals.write(edit out, high_surrogates + (point - first_paired) / 0x400)
    @numerals.write(edit out, low_surrogates + point % 0x400)
  } else if @unit == :utf8 and point >= 0x80 {
    for byte in "{char}".bytes { @numerals.write(edit out, byte) }
  } else {
    @numerals.write(edit out, point)
  }
}

// Returns the character whose numbers begin at `at`, and where they end. A fault in any of them is
// reported at the first.
pub fn Numeric.read(self, input: [u8], at: Size) -> (Char, Size) fails Fault {
  require at <= input.size

  (first, next) = @numerals.read(input, at) else fail Fault { at, reason: :bad_escape }
  found = if @unit == :utf16 and high_surrogates <= first < low_surrogates {
    @finish_pair(input, next, first)
  } else if @unit == :utf8 and first >= 0x80 {
    @finish_utf8(input, next, first)
  } else if @unit == :utf16 and first >= first_paired {
    none
  } else {
    char_of(first).map(char => (char, next))
  }

  found else fail Fault { at, reason: :not_a_character }
}

fn char_of(point: Int) -> Char? { Char.of(try u32.of(point)) }

fn Numeric.finish_pair(self, input: [u8], at: Size, high: Size) -> (Char, Size)? {
  require at <= input.size

  (low, end) = try @numerals.read(input, at)
  if not low_surrogates <= low < low_surrogates + 0x400 { return none }
  (try char_of(first_paired + (high - high_surrogates) * 0x400 + (low - low_surrogates)), end)
}

fn Numeric.finish_utf8(self, input: [u8], at: Size, lead: Size) -> (Char, Size)? {
  require at <= input.size

  var bytes = [try u8.of(lead), 0, 0, 0], end = at
  size = if lead < 0xe0 { 2 } else if lead < 0xf0 { 3 } else { 4 }
  for index in 1..size {
    (number, next) = try @numerals.read(input, end)
    bytes[index] = try u8.of(number)
    end = next
  }

  (char, _) = try bytes[..size].decode_char(0)
  (char, end)
}
