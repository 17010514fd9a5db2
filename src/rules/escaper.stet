// Which input is a quotation, and where the first fault of any other is. The decoder is proved to
// keep to these definitions.

part of escaper

// The input from `start` to `end` is a quotation of `text`, however that was escaped.
pub spec fn Escaper.is_quotation(self, input: [u8], start: Int, end: Int, text: [u8]) -> Bool {
  @content_ends(input, start, end - @close.size, text) and @is_closing(input, end - @close.size)
}

// Either the input departs from the opening delimiter at the fault, or all that comes before the
// fault is well formed, and it can neither go on nor close there.
pub spec fn Escaper.is_first_fault(self, input: [u8], start: Int, fault: Fault) -> Bool {
  if not appears_at(input, @open, start) { return is_wrong_opening(input, start, @open, fault) }
  (any text: Text { @content_ends(input, start, fault.at, text) })
    and not @is_closing(input, fault.at)
    and fault.reason == @reason_at(input, fault.at)
}

// The same, for an input that should be one quotation and nothing more.
pub spec fn Escaper.is_fault_of_whole(self, input: [u8], fault: Fault) -> Bool {
  if fault.reason != :trailing_text { return @is_first_fault(input, 0, fault) }
  fault.at < input.size and any text: Text { @is_quotation(input, 0, fault.at, text) }
}

internal spec fn Escaper.reason_at(self, input: [u8], at: Int) -> Reason {
  char = char_in(input, at) else return :not_closed
  if @numeric is some(form) and form.numerals.has_whole_number_at(input, at) {
    return :not_a_character
  }

  if @is_lead(char) { :bad_escape } else { :unescaped(char) }
}

// Some escape begins with this character.
internal spec fn Escaper.is_lead(self, char: Char) -> Bool {
  (any bytes: List<u8> {
    @spellings.meaning(bytes) is not none and char_in(bytes, 0) == char
  }) or @numeric is some(form) and char_in(form.numerals.prefix, 0) == char
}

// After the opening delimiter, the input stands for `text` up to `stop`, and has no piece there.
spec fn Escaper.content_ends(self, input: [u8], start: Int, stop: Int, text: [u8]) -> Bool {
  appears_at(input, @open, start) and @is_content(input, start + @open.size, stop, text)
}

internal spec fn Escaper.is_content(self, input: [u8], start: Int, stop: Int, text: [u8]) -> Bool {
  @stands_for(input, start, stop, text) and not @has_piece_at(input, stop)
}

// The input from `at` to `end` is one piece for each character of `text`.
spec fn Escaper.stands_for(self, input: [u8], at: Int, end: Int, text: [u8]) -> Bool {
  decreases text.size

  char = char_in(text, 0) else return text.size == 0 and at == end
  any next: Size {
    @is_piece(input, at, next, char) and @stands_for(input, next, end, text[char.utf8_size()..])
  }
}

spec fn Escaper.has_piece_at(self, input: [u8], at: Int) -> Bool {
  any char: Char {
    any end: Size { @is_piece(input, at, end, char) }
  }
}

// A piece is an escape, or a character that doesn't need one.
spec fn Escaper.is_piece(self, input: [u8], at: Int, end: Int, char: Char) -> Bool {
  @is_escape(input, at, end, char)
    or char_in(input, at) == char and end == at + char.utf8_size() and not @escaped.has(char)
}

spec fn Escaper.is_escape(self, input: [u8], at: Int, end: Int, char: Char) -> Bool {
  0 <= at < end <= input.size
    and (@spellings.meaning(input[at..end]) == char
      or @numeric is some(form) and form.spells(input, at, end, char))
}

// What begins as a number does is never the closing delimiter, even if the number is malformed.
spec fn Escaper.is_closing(self, input: [u8], at: Int) -> Bool {
  if @close.size == 0 { return at == input.size }
  appears_at(input, @close, at)
    and not (@numeric is some(form) and form.numerals.is_begun(input, at))
}
