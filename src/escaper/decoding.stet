// Reads a quotation, or finds its first fault.

part of escaper

// Returns the content of an input that's exactly one quotation.
pub fn Escaper.decode(self, input: Str) -> Text fails Fault {
  claim never panics
  claim terminates
  claim if succeeds { @is_quotation(input, 0, input.size, result) }
  claim if fails Fault(fault) {
    input.is_boundary(fault.at) and @is_fault_of_whole(input, fault)
  }

  claim every content: Text {
    if @is_quotation(input, 0, input.size, content) { succeeds and result == content }
  }

  claim every original: Text {
    if input == @encoding(original) { succeeds and result == original }
  }

  (text, end) = @decode_at(input, 0)
  expect_end(input, end)
  text
}

// Reads the quotation that begins at byte `start`, and returns its content and where it ends.
//
// If an escape begins with the closing delimiter, as `""` does in CSV, the escape wins. So what
// follows a quotation mustn't turn its closing delimiter into an escape.
pub fn Escaper.decode_at(self, input: Str, start: Size) -> (Text, Size) fails Fault {
  require input.is_boundary(start)

  claim never panics
  claim terminates
  claim if succeeds { start <= result.1 and input.is_boundary(result.1) }
  claim if fails Fault(fault) { start <= fault.at and input.is_boundary(fault.at) }
  claim if succeeds { @is_quotation(input, start, result.1, result.0) }
  claim if fails Fault(fault) { @is_first_fault(input, start, fault) }
  claim every content: Text {
    every end: Size {
      if @is_quotation(input, start, end, content) {
        succeeds and result.0 == content and result.1 == end
      }
    }
  }

  claim every original: Text {
    if @is_written_at(input, start, original) {
      succeeds and result.0 == original and result.1 == start + @encoding(original).size
    }
  }

  (text, stop) = @read_content(input, pass_opening(input, start, @open))
  (text, @pass_closing(input, stop))
}

// Reads plain text and escapes for as long as there are any, and returns what they stand for and
// where they stop.
internal fn Escaper.read_content(self, input: Str, start: Size) -> (Text, Size) fails Fault {
  require input.is_boundary(start)

  claim if succeeds {
    start <= result.1 <= input.size and input.is_boundary(result.1)
  }

  claim if fails Fault(fault) { start <= fault.at and input.is_boundary(fault.at) }
  claim if succeeds {
    @is_content(input, start, result.1, result.0) and not @number_begins_at(input, result.1)
  }

  // It only fails for a malformed number.
  claim if fails Fault(fault) {
    (any text: Text { @is_content(input, start, fault.at, text) })
      and @number_begins_at(input, fault.at)
      and fault.reason == @reason_at(input, fault.at)
  }

  claim every content: Text {
    every stop: Size {
      if @is_content(input, start, stop, content) and not @number_begins_at(input, stop) {
        succeeds and result.0 == content and result.1 == stop
      }
    }
  }

  claim every original: Text {
    if @is_body_at(input, start, original) {
      succeeds and result.0 == original and result.1 == start + @body_from(original, 0).size
    }
  }

  var text = "", at = start
  loop {
    decreases input.size - at
    invariant start <= at <= input.size and input.is_boundary(at)

    // Whoever wrote this input, it has no fault before `at`, and can't be read another way.
    invariant @has_read(input, start, at, text)

    // If the encoder wrote this input, `text` is how its content begins, and the rest is at `at`.
    invariant every original: Text {
      if @is_body_at(input, start, original) {
        @remains(input, at, start + @body_from(original, 0).size, original, text)
      }
    }

    stop = @escaped.find_or_end(input, at)
    prove every original: Text {
      if @is_body_at(input, start, original) {
        @stops(
          input,
          stop,
          start + @body_from(original, 0).size,
          original,
          text.bytes + input.bytes[at..stop],
        )
      }
    } by {
      plain_run_is_read(self, input, at, stop, start + @body_from(original, 0).size, original, text)
    }

    proof plain_text_is_read(self, input, start, at, stop, text)
    text.add(input[at..stop])
    (char, end) = @read_escape(input, stop) else return (text, stop)
    proof piece_is_read(self, input, start, stop, end, text, char)
    text.push_char(char)
    at = end
  }
}

// If an escape begins at `at`, returns its character and where it ends.
fn Escaper.read_escape(self, input: Str, at: Size) -> (Char, Size)? fails Fault {
  require at <= input.size

  claim never panics
  claim terminates
  claim if succeeds and result is some((_, end)) {
    at < end <= input.size and input.is_boundary(end)
  }

  claim if succeeds and result is some((char, end)) { @is_escape(input, at, end, char) }
  claim if succeeds and result is none { not @number_begins_at(input, at) }
  claim if fails Fault(fault) {
    fault.at == at and fault.reason == @reason_at(input, at) and @number_begins_at(input, at)
  }

  claim every char: Char {
    every end: Size {
      if @is_escape(input, at, end, char) {
        succeeds and result is some(found) and found.0 == char and found.1 == end
      }
    }
  }

  claim if @halts_at(input, at) { succeeds and result is none }
  claim every char: Char {
    if @is_escape_at(input, at, char) {
      succeeds
        and result is some(found)
        and found.0 == char
        and found.1 == at + @escape_of(char).size
    }
  }

  prove every char: Char {
    if @is_escape_at(input, at, char) { @is_read_as_written(input, at, char) }
  } by {
    escape_is_read_as_written(self, input, at, char)
  }

  if @numeric is some(numeric) and numeric.numerals.begins_at(input, at) {
    prove every char: Char {
      every end: Size {
        if at < end <= input.size and @spellings.meaning(input.bytes[at..end]) == char {
          numeric.spells(input, at, end, char)
        }
      }
    } by {
      spelling_agrees_with_number(self, input, at, end, char)
    }

    return numeric.read(input, at)
  }

  @spellings.read(input, at)
}

// Returns where the quotation ends, given a place that has neither plain text nor an escape.
fn Escaper.pass_closing(self, input: Str, at: Size) -> Size fails Fault {
  require input.is_boundary(at)
  proved require not @number_begins_at(input, at)

  claim succeeds == @is_closing(input, at)
  claim if succeeds { result == at + @close.size }
  claim if fails Fault(fault) { fault.at == at and fault.reason == @reason_at(input, at) }
  claim if @closes_at(input, at) { succeeds and result == at + @close.size }

  is_closed = if @close.is_empty() { at == input.size } else { input[at..].starts_with(@close) }
  if is_closed { at + @close.size } else { fail @fault_at(input, at) }
}

// Describes a place where the content stops, and shouldn't.
internal fn Escaper.fault_at(self, input: Str, at: Size) -> Fault {
  require input.is_boundary(at)
  proved require not @number_begins_at(input, at)

  claim result.at == at and result.reason == @reason_at(input, at)

  char = char_at(input, at) else return Fault { at, reason: :not_closed }
  Fault { at, reason: if @leads.has(char) { :bad_escape } else { :unescaped(char) } }
}
