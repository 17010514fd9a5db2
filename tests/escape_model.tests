// A slow decoder that works straight from a table, and shares no code with the package.

import quoting { Escape, EscapeTable, Fault, NumericEscape, Reason, Unit }
import ./helpers { Decoded }

// Takes pieces while it can, and then what's left has to be the closing delimiter.
pub fn model_decode(table: EscapeTable, input: Str) -> Decoded {
  var text = "", at = 0
  for char in table.open.chars {
    if not input[at..].starts_with("{char}") { return :fault(Fault { at, reason: :not_opened }) }
    at += char.utf8_size()
  }

  loop {
    pieces = first_pieces(table, input[at..])
    piece = pieces.first() else break
    if pieces.any(other => other != piece) {
      panic("an accepted table has two readings of {input}")
    }

    text.push_char(piece.char)
    at += piece.size
  }

  rest = input[at..]
  if rest == table.close { return :text(text) }
  if table.close != "" and rest.starts_with(table.close) and not has_first_digit(table, rest) {
    return :fault(Fault { at: at + table.close.size, reason: :trailing_text })
  }

  :fault(Fault { at, reason: reason_for(table, rest) })
}

// Whether the escape's spelling could be taken for a number that isn't just its own character's.
pub fn clashes_with_number(table: EscapeTable, escape: Escape) -> Bool {
  form = table.numeric else return false
  whole = Piece { char: escape.char, size: escape.spelling.size }
  if numeric_pieces(form, escape.spelling).has(whole) { return false }
  form.prefix.starts_with(escape.spelling) or has_first_digit(table, escape.spelling)
}

// A character, and how many bytes of the input stand for it.
pub data Piece { char: Char, size: Int }

// Every way to read the first character of `rest`.
pub fn first_pieces(table: EscapeTable, rest: Str) -> List<Piece> {
  char = rest.char_list().first() else return []
  var pieces = (table.escapes + table.aliases)
    .filter(escape => rest.starts_with(escape.spelling))
    .map(escape => Piece { char: escape.char, size: escape.spelling.size })

  if not is_escaped(table, char) { pieces.push(Piece { char, size: char.utf8_size() }) }
  form = table.numeric else return pieces
  pieces + numeric_pieces(form, rest)
}

// Every way to read it by number.
fn numeric_pieces(form: NumericEscape, rest: Str) -> List<Piece> {
  var pieces = List<Piece>(), numbers = List<Int>(), size = 0
  while first_number(form, rest[size..]) is some((number, number_size)) {
    numbers.push(number)
    size += number_size
    if char_for(numbers, form.unit) is some(found) { pieces.push(Piece { char: found, size }) }
  }

  pieces
}

pub fn is_escaped(table: EscapeTable, char: Char) -> Bool {
  table.escapes.any(escape => escape.char == char)
    or table.numeric is some(form) and form.ranges.any(range => range.first <= char <= range.last)
}

// The number that `rest` begins with, and its size in bytes.
fn first_number(form: NumericEscape, rest: Str) -> (Int, Int)? {
  radix = match form.digits {
    :octal => 8
    :decimal => 10
    :lower_hex | :upper_hex => 16
  }

  var number = 0, count = 0
  for byte in (try rest.strip_prefix(form.prefix)).bytes {
    if form.width is some(width) and count == width { break }
    digit = byte.to_digit(radix) else break
    number = min(number * radix + digit, 0x11_0000)  // No character has a number this large.
    count += 1
  }

  if count == 0 or form.width is some(width) and count < width { return none }
  after = try rest[form.prefix.size + count..].strip_prefix(form.suffix)
  (number, rest.size - after.size)
}

// A number that has got this far isn't taken for the closing delimiter, even if it's malformed.
pub fn has_first_digit(table: EscapeTable, rest: Str) -> Bool {
  form = table.numeric else return false
  first_number(NumericEscape { ..form, width: 1, suffix: "" }, rest) is not none
}

// The character that has exactly these numbers.
fn char_for(numbers: [Int], unit: Unit) -> Char? {
  if unit == :utf8 {
    var bytes = List<u8>()
    for number in numbers { bytes.push(try u8.of(number)) }
    [char] = (try bytes.utf8()).char_list() else return none
    return char
  }

  match numbers {
    [point] if unit == :code_point or point <= 0xffff => Char.of(u32(point))
    [high, low] if unit == :utf16 and 0xd800 <= high <= 0xdbff and 0xdc00 <= low <= 0xdfff =>
      Char.of(u32(0x1_0000 + ((high & 0x3ff) << 10) + (low & 0x3ff)))
    else => none
  }
}

// Why the decoder can't go on with `rest`.
pub fn reason_for(table: EscapeTable, rest: Str) -> Reason {
  char = rest.char_list().first() else return :not_closed
  var openings = (table.escapes + table.aliases).map(escape => escape.spelling)
  if table.numeric is some(form) {
    if first_number(form, rest) is not none { return :not_a_character }
    openings.push(form.prefix)
  }

  if openings.any(opening => opening.starts_with("{char}")) {
    :bad_escape
  } else {
    :unescaped(char)
  }
}
