// Why any input has just one reading, so that the decoder's fault is its first.

part of escaper

// This piece is at `at`, and no other is.
spec fn Escaper.is_only_piece(self, input: [u8], at: Int, end: Int, char: Char) -> Bool {
  @is_piece(input, at, end, char) and every other: Char {
    every next: Size {
      if @is_piece(input, at, next, other) { other == char and next == end }
    }
  }
}

// The input from `start` to `at` stands for `done`, and any reading that goes as far as it can
// begins that way.
spec fn Escaper.has_read(self, input: [u8], start: Int, at: Int, done: [u8]) -> Bool {
  @stands_for(input, start, at, done) and every whole: Text {
    every stop: Size {
      if @stands_for(input, start, stop, whole) and not @has_piece_at(input, stop) {
        whole.bytes.starts_with(done) and @stands_for(input, at, stop, whole.bytes[done.size..])
      }
    }
  }
}

proof fn one_more_piece(
  escaper: Escaper,
  input: Str,
  start: Size,
  at: Size,
  end: Size,
  done: [u8],
  char: Char,
) {
  require escaper.stands_for(input, start, at, done), escaper.is_piece(input, at, end, char)
  decreases done.size

  claim escaper.stands_for(input, start, end, done + bytes_of(char))

  longer = done + bytes_of(char)
  first = char_in(done, 0) else {
    prove longer == bytes_of(char)
    prove escaper.stands_for(input, end, end, longer[char.utf8_size()..])
    return
  }

  rest = done[first.utf8_size()..]
  prove every next: Size {
    if escaper.stands_for(input, next, at, rest) {
      escaper.stands_for(input, next, end, rest + bytes_of(char))
    }
  } by {
    one_more_piece(escaper, input, next, at, end, rest, char)
  }
}

proof fn char_has_its_bytes(bytes: [u8], at: Int, char: Char) {
  require char_in(bytes, at) == char

  claim appears_at(bytes, bytes_of(char), at)
}

proof fn piece_is_read(
  escaper: Escaper,
  input: Str,
  start: Size,
  at: Size,
  end: Size,
  done: [u8],
  char: Char,
) {
  require escaper.has_read(input, start, at, done), escaper.is_only_piece(input, at, end, char)

  claim escaper.has_read(input, start, end, done + bytes_of(char))

  longer = done + bytes_of(char)
  one_more_piece(escaper, input, start, at, end, done, char)
  prove every whole: Text {
    every stop: Size {
      if escaper.stands_for(input, start, stop, whole) and not escaper.has_piece_at(input, stop) {
        whole.bytes.starts_with(longer)
          and escaper.stands_for(input, end, stop, whole.bytes[longer.size..])
      }
    }
  } by {
    prove char_in(whole.bytes[done.size..], 0) == char
    char_has_its_bytes(whole.bytes[done.size..], 0, char)
  }
}

proof fn plain_text_is_read(
  escaper: Escaper,
  input: Str,
  start: Size,
  at: Size,
  stop: Size,
  done: [u8],
) {
  require escaper.has_read(input, start, at, done)
  require at <= stop <= input.size <= max_size, input.is_boundary(at), input.is_boundary(stop)
  require every index in at..stop { not escaper.escaped.is_at(input, index) }
  decreases stop - at

  claim escaper.has_read(input, start, stop, done + input.bytes[at..stop])

  if at == stop { return }

  char_is_whole(input, at)
  char = char_in(input, at) else return
  end = at + char.utf8_size()

  // An escape can't be taken for plain text.
  prove every other: Char {
    every next: Size {
      if escaper.is_escape(input, at, next, other) { escaper.escaped.is_at(input, at) }
    }
  }

  piece_is_read(escaper, input, start, at, end, done, char)
  plain_text_is_read(escaper, input, start, end, stop, done + bytes_of(char))
}
