// Why decoding undoes encoding, for every table that's accepted.

part of escaper

// Valid text has a whole character at each boundary but the last, and it ends at the next one.
proof fn char_is_whole(text: Str, at: Int) {
  require 0 <= at < text.size <= max_size, text.is_boundary(at)

  claim char_in(text, at) is some(char)
    and at + char.utf8_size() <= text.size
    and text.is_boundary(at + char.utf8_size())
    and (every inside in at + 1..at + char.utf8_size() { not text.is_boundary(inside) })
    and text.bytes[at..at + char.utf8_size()] == utf8_of(Int(char))

  prove char_at(text, at) is not none
}

proof fn plain_run_is_copied(escaper: Escaper, text: Str, at: Int, stop: Int) {
  require 0 <= at <= stop <= text.size <= max_size, text.is_boundary(at), text.is_boundary(stop)
  require every index in at..stop { not escaper.escaped.is_at(text, index) }
  decreases stop - at

  claim escaper.body_from(text, at) == text.bytes[at..stop] + escaper.body_from(text, stop)

  if at == stop { return }
  if char_in(text, at) is some(char) {
    plain_run_is_copied(escaper, text, at + char.utf8_size(), stop)
  }
}

// The decoder finds the spelling or the number that the character was written with.
spec fn Escaper.is_read_as_written(self, input: Str, at: Size, char: Char) -> Bool {
  @escaped.is_at(input, at)
    and if @written.get(char) is some(spelling) {
      at + spelling.size <= input.size
        and @spellings.meaning(input.bytes[at..at + spelling.size]) == char
    } else {
      @number_begins_at(input, at)
        and @numeric is some(form)
        and form.is_written_at(input, at, char)
    }
}

proof fn escape_is_read_as_written(escaper: Escaper, input: Str, at: Size, char: Char) {
  require escaper.is_escape_at(input, at, char)

  claim escaper.is_read_as_written(input, at, char)

  if escaper.written.get(char) is some(spelling) {
    // Whatever is written can also be read.
    prove escaper.spellings.meaning(spelling) == char
  } else if escaper.numeric is some(form) {
    number_begins(form, input, at, char)
  }
}

// The decoder looks for a number first, and loses no spelling by that.
proof fn spelling_agrees_with_number(
  escaper: Escaper,
  input: Str,
  at: Size,
  end: Size,
  char: Char,
) {
  require at < end <= input.size, escaper.spellings.meaning(input.bytes[at..end]) == char
  require escaper.number_begins_at(input, at)

  claim escaper.numeric is some(form) and form.spells(input, at, end, char)

  if escaper.numeric is some(form) {
    numbers_move(form, input.bytes[at..end], input, 0, at, end - at, char)
  }
}

// The decoder has read `done`, which is how `original` begins, and the input from `at` to `end` is
// what the encoder wrote for the rest.
spec fn Escaper.remains(self, input: [u8], at: Int, end: Int, original: Str, done: [u8]) -> Bool {
  body = @body_from(original, done.size)
  original.bytes.starts_with(done)
    and original.is_boundary(done.size)
    and appears_at(input, body, at)
    and @halts_at(input, end)
    and end == at + body.size
}

// The same, where the next thing is an escape or the end of the content.
spec fn Escaper.stops(self, input: [u8], at: Int, end: Int, original: Str, done: [u8]) -> Bool {
  if char_in(original, done.size) is some(char) {
    @is_escape_at(input, at, char)
      and @remains(input, at + @escape_of(char).size, end, original, done + utf8_of(Int(char)))
  } else {
    done == original.bytes and @halts_at(input, at) and end == at
  }
}

// The quotation doesn't end early: the decoder's search stops just where the encoder's did.
proof fn plain_run_is_read(
  escaper: Escaper,
  input: Str,
  at: Size,
  stop: Size,
  end: Int,
  original: Str,
  done: [u8],
) {
  require escaper.remains(input, at, end, original, done)
  require at <= stop <= input.size <= max_size, original.size <= max_size, input.is_boundary(stop)
  require stop == input.size or escaper.escaped.is_at(input, stop)
  require every index in at..stop { not escaper.escaped.is_at(input, index) }
  decreases stop - at

  claim escaper.stops(input, stop, end, original, done + input.bytes[at..stop])

  if done.size == original.size { return }

  char_is_whole(original, done.size)
  char = char_in(original, done.size) else return
  size = char.utf8_size()
  bytes = original.bytes[done.size..done.size + size]
  prove original.bytes.starts_with(done + bytes)
  if escaper.escaped.has(char) {
    parts_appear(input, escaper.escape_of(char), escaper.body_from(original, done.size + size), at)
    escape_is_read_as_written(escaper, input, at, char)
    prove done + input.bytes[at..stop] == done
  } else {
    plain_run_is_read(escaper, input, at + size, stop, end, original, done + bytes)
  }
}

// What the encoder writes between the delimiters is content, as src/rules/ defines that.
pub proof fn body_is_content(escaper: Escaper, input: Str, start: Size, text: Str) {
  require input.size <= max_size, text.size <= max_size
  require escaper.is_body_at(input, start, text)

  claim escaper.is_content(input, start, start + escaper.body_from(text, 0).size, text)

  body_stands_for_text(escaper, input, start, text, 0)
}

proof fn body_stands_for_text(escaper: Escaper, input: Str, at: Size, text: Str, index: Size) {
  require input.size <= max_size, text.size <= max_size, text.is_boundary(index)
  require appears_at(input, escaper.body_from(text, index), at)
  decreases text.size - index

  claim escaper.stands_for(input, at, at + escaper.body_from(text, index).size, text.bytes[index..])

  if index == text.size { return }
  char_is_whole(text, index)
  char = char_in(text, index) else return
  next = index + char.utf8_size()
  piece = if escaper.escaped.has(char) { escaper.escape_of(char) } else { text.bytes[index..next] }
  parts_appear(input, piece, escaper.body_from(text, next), at)
  if escaper.escaped.has(char) {
    prove escaper.is_escape_at(input, at, char)
    prove escaper.read_escape(input, at) is some(found)
      and escaper.is_escape(input, at, found.1, found.0)
  }

  body_stands_for_text(escaper, input, at + piece.size, text, next)
}

// This goes by the whole of the next character, where `may_precede` has only its first byte.
pub proof fn encoding_is_quotation(
  escaper: Escaper,
  input: Str,
  start: Size,
  text: Str,
  next: Char,
) {
  require input.size <= max_size, text.size <= max_size
  require input.is_boundary(start), appears_at(input, escaper.encoding(text), start)
  require char_in(input, start + escaper.encoding(text).size) == next
  require escaper.close.size > 0, not escaper.is_escape_start(escaper.close.bytes + bytes_of(next))

  claim escaper.is_quotation(input, start, start + escaper.encoding(text).size, text)

  body = escaper.body_from(text, 0)
  closing_halts(escaper, input, start + escaper.open.size + body.size, next)
  body_is_content(escaper, input, start + escaper.open.size, text)
}

proof fn closing_halts(escaper: Escaper, input: Str, at: Size, next: Char) {
  require input.size <= max_size
  require appears_at(input, escaper.close, at), char_in(input, at + escaper.close.size) == next
  require escaper.close.size > 0, not escaper.is_escape_start(escaper.close.bytes + bytes_of(next))

  claim escaper.halts_at(input, at)

  longer = escaper.close.bytes + bytes_of(next)
  char_has_its_bytes(input, at + escaper.close.size, next)

  // An escape is whole characters, so it's no longer than the delimiter, or has all of `next`.
  prove every end in at + escaper.close.size + 1..at + longer.size { not input.is_boundary(end) }
  prove every end in at..=input.size {
    if escaper.spellings.meaning(input.bytes[at..end]) is not none { input.is_boundary(end) }
  }
}

// Without a numeric escape, each byte of the output is from the text or the table.
pub proof fn byte_stays_out(escaper: Escaper, table: EscapeTable, text: Str, byte: u8) {
  require escaper.is_from(table), table.numeric is none
  require not (table.open.bytes + text.bytes + table.close.bytes).has(byte)
  require every escape in table.escapes { not escape.spelling.bytes.has(byte) }

  claim not escaper.encoding(text).has(byte)

  byte_stays_out_of_body(escaper, text, 0, byte)
}

proof fn byte_stays_out_of_body(escaper: Escaper, text: [u8], at: Int, byte: u8) {
  require not text.has(byte), every char: Char { not escaper.escape_of(char).has(byte) }
  decreases max(text.size - at, 0)

  claim not escaper.body_from(text, at).has(byte)

  if char_in(text, at) is some(char) {
    byte_stays_out_of_body(escaper, text, at + char.utf8_size(), byte)
  }
}

// Without delimiters, an output that holds no escaped character is the text itself.
pub proof fn plain_output_is_the_text(escaper: Escaper, table: EscapeTable, text: Str, plain: Str) {
  require escaper.is_from(table), table.open == "", table.close == ""
  require text.size <= max_size, plain.size <= max_size
  require every at in 0..plain.size {
    not (char_in(plain, at) is some(char) and is_escaped(table, char))
  }

  claim if escaper.encoding(text) == plain.bytes { text == plain }

  if escaper.encoding(text) != plain.bytes { return }
  stop = escaper.escaped.find_or_end(text, 0)
  plain_run_is_copied(escaper, text, 0, stop)

  // The first escape would begin with an escaped character.
  if char_in(text, stop) is some(char) { escape_is_read_as_written(escaper, plain, stop, char) }
}
