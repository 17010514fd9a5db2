// What an Escaper writes and reads. It's proved to keep to these definitions.

part of escaper

// It has the table's delimiters, escaped characters, spellings, numbers and restrictions, and no
// others. So what's claimed of an Escaper holds of the table that it came from.
pub spec fn Escaper.is_from(self, table: EscapeTable) -> Bool {
  readable = table.escapes + table.aliases
  @open == table.open
    and @close == table.close
    and @forbidden.is_from(table.forbidden_texts, table.forbidden_chars)
    and (every char: Char { @escaped.has(char) == is_escaped(table, char) })
    and (every escape in table.escapes {
      @written.get(escape.char) is some(spelling) and spelling == escape.spelling
    })
    and (every char, _ in @written {
      any escape in table.escapes { escape.char == char }
    })
    and (every escape in readable { @spellings.meaning(escape.spelling) == escape.char })
    and (every bytes: List<u8> {
      if @spellings.meaning(bytes) is not none { has_spelling(readable, bytes) }
    })
    and if table.numeric is some(form) {
      @numeric is some(numeric) and numeric.has_form(form)
    } else {
      @numeric is none
    }
}

// Writing: what's written for a text, and what may follow it.

// What the encoder writes for a text.
pub spec fn Escaper.encoding(self, text: Str) -> [u8] {
  @open.bytes + @body_from(text, 0) + @close.bytes
}

// The text from `at` on, with each escaped character replaced.
internal spec fn Escaper.body_from(self, text: [u8], at: Int) -> [u8] {
  decreases max(text.size - at, 0)

  char = char_in(text, at) else return []
  next = at + char.utf8_size()
  (if @escaped.has(char) { @escape_of(char) } else { text[at..next] }) + @body_from(text, next)
}

spec fn Escaper.escape_of(self, char: Char) -> [u8] {
  if @written.get(char) is some(spelling) { return spelling.bytes }
  if @numeric is some(form) { form.spelling(char) } else { [] }
}

// Whether a byte may follow a quotation. It may unless it makes the closing delimiter into the
// start of an escape, as a second quote does in CSV.
pub spec fn Escaper.may_precede(self, next: u8) -> Bool {
  longer = @close.bytes + [next]
  @close.size > 0
    and (every bytes: List<u8> {
      if @spellings.meaning(bytes) is not none { not bytes.starts_with(longer) }
    })
    and if @numeric is some(form) {
      not form.numerals.prefix.bytes.starts_with(longer)
        and not (form.numerals.prefix == @close and form.numerals.is_digit(next))
    } else {
      true
    }
}

internal spec fn Escaper.is_escape_start(self, start: [u8]) -> Bool {
  (any bytes: List<u8> {
    @spellings.meaning(bytes) is not none and bytes.starts_with(start)
  })
    or @numeric is some(form)
      and (form.numerals.prefix.bytes.starts_with(start) or form.numerals.is_begun(start, 0))
}

spec fn Escaper.may_end_at(self, input: [u8], end: Int) -> Bool {
  end == input.size or 0 <= end < input.size and @may_precede(input[end])
}

pub spec fn Escaper.is_written_at(self, input: [u8], start: Int, text: Str) -> Bool {
  appears_at(input, @encoding(text), start) and @may_end_at(input, start + @encoding(text).size)
}

// What the encoder writes between the delimiters is at `start`, and no more content follows it.
internal spec fn Escaper.is_body_at(self, input: [u8], start: Int, text: Str) -> Bool {
  body = @body_from(text, 0)
  appears_at(input, body, start) and @halts_at(input, start + body.size)
}

// Neither plain text nor an escape begins at `at`, even a malformed number.
internal spec fn Escaper.halts_at(self, input: [u8], at: Int) -> Bool {
  (at == input.size or @escaped.is_at(input, at))
    and not (@numeric is some(form) and form.numerals.is_begun(input, at))
    and every end in at..=input.size { @spellings.meaning(input[at..end]) is none }
}

spec fn Escaper.closes_at(self, input: [u8], at: Int) -> Bool {
  appears_at(input, @close, at) and @may_end_at(input, at + @close.size)
}

spec fn Escaper.is_escape_at(self, input: [u8], at: Int, char: Char) -> Bool {
  @escaped.has(char) and appears_at(input, @escape_of(char), at)
}

// Reading: which input is a quotation, and where the first fault of any other is.

// The input from `start` to `end` is a quotation of `text`, however that was escaped.
pub spec fn Escaper.is_quotation(self, input: [u8], start: Int, end: Int, text: [u8]) -> Bool {
  @content_ends(input, start, end - @close.size, text) and @is_closing(input, end - @close.size)
}

// Either the input departs from the opening delimiter at the fault, or all that comes before the
// fault is well formed, and it can neither go on nor close there.
pub spec fn Escaper.is_first_fault(self, input: [u8], start: Int, fault: Fault) -> Bool {
  if not appears_at(input, @open, start) { return is_wrong_opening(input, start, @open, fault) }
  (any text: Text { @content_ends(input, start, fault.at, text) })
    and not @is_closing(input, fault.at)
    and fault.reason == @reason_at(input, fault.at)
}

// The same, for an input that should be one quotation and nothing more.
pub spec fn Escaper.is_fault_of_whole(self, input: [u8], fault: Fault) -> Bool {
  if fault.reason != :trailing_text { return @is_first_fault(input, 0, fault) }
  fault.at < input.size and any text: Text { @is_quotation(input, 0, fault.at, text) }
}

internal spec fn Escaper.reason_at(self, input: [u8], at: Int) -> Reason {
  char = char_in(input, at) else return :not_closed
  if @numeric is some(form) and form.numerals.has_whole_number_at(input, at) {
    return :not_a_character
  }

  if @is_lead(char) { :bad_escape } else { :unescaped(char) }
}

// Some escape begins with this character.
internal spec fn Escaper.is_lead(self, char: Char) -> Bool {
  (any bytes: List<u8> {
    @spellings.meaning(bytes) is not none and char_in(bytes, 0) == char
  }) or @numeric is some(form) and char_in(form.numerals.prefix, 0) == char
}

// After the opening delimiter, the input stands for `text` up to `stop`, and has no piece there.
spec fn Escaper.content_ends(self, input: [u8], start: Int, stop: Int, text: [u8]) -> Bool {
  appears_at(input, @open, start) and @is_content(input, start + @open.size, stop, text)
}

internal spec fn Escaper.is_content(self, input: [u8], start: Int, stop: Int, text: [u8]) -> Bool {
  @stands_for(input, start, stop, text) and not @has_piece_at(input, stop)
}

// The input from `at` to `end` is one piece for each character of `text`.
spec fn Escaper.stands_for(self, input: [u8], at: Int, end: Int, text: [u8]) -> Bool {
  decreases text.size

  char = char_in(text, 0) else return text.size == 0 and at == end
  any next: Size {
    @is_piece(input, at, next, char) and @stands_for(input, next, end, text[char.utf8_size()..])
  }
}

spec fn Escaper.has_piece_at(self, input: [u8], at: Int) -> Bool {
  any char: Char {
    any end: Size { @is_piece(input, at, end, char) }
  }
}

// A piece is an escape, or a character that doesn't need one.
spec fn Escaper.is_piece(self, input: [u8], at: Int, end: Int, char: Char) -> Bool {
  @is_escape(input, at, end, char)
    or char_in(input, at) == char and end == at + char.utf8_size() and not @escaped.has(char)
}

spec fn Escaper.is_escape(self, input: [u8], at: Int, end: Int, char: Char) -> Bool {
  0 <= at < end <= input.size
    and (@spellings.meaning(input[at..end]) == char
      or @numeric is some(form) and form.spells(input, at, end, char))
}

// What begins as a number does is never the closing delimiter, even if the number is malformed.
spec fn Escaper.is_closing(self, input: [u8], at: Int) -> Bool {
  if @close.size == 0 { return at == input.size }
  appears_at(input, @close, at)
    and not (@numeric is some(form) and form.numerals.is_begun(input, at))
}

// A number's prefix and a digit are at `at`, whether or not the rest of the number is.
internal spec fn Escaper.number_begins_at(self, input: Str, at: Size) -> Bool {
  at <= input.size and @numeric is some(form) and form.numerals.begins_at(input, at)
}
