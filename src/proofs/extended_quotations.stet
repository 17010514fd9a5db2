// Why a quotation means the same when the input goes on, and which byte it can't end with.

part of escaper

// The table has no numbers, and nothing that it reads ends with LF.
internal spec fn Escaper.never_ends_line(self) -> Bool {
  if @numeric is not none { return false }
  if @close.size > 0 { return @close.bytes.last() != '\n' }
  @escaped.has('\n') and every bytes: List<u8> {
    if @spellings.meaning(bytes) is not none { bytes.last() != '\n' }
  }
}

pub proof fn content_stays(
  escaper: Escaper,
  input: [u8],
  longer: [u8],
  at: Int,
  stop: Int,
  text: [u8],
) {
  require escaper.never_ends_line(), longer.starts_with(input), longer.size <= max_size
  require 0 <= at <= input.size, escaper.stands_for(input, at, stop, text)
  decreases text.size

  claim at <= stop <= input.size and escaper.stands_for(longer, at, stop, text)
  claim if escaper.close.size == 0 and at < stop { input[stop - 1] != '\n' }

  first = char_in(text, 0) else return
  rest = text[first.utf8_size()..]
  prove every next: Size {
    if escaper.is_piece(input, at, next, first) and escaper.stands_for(input, next, stop, rest) {
      at < stop <= input.size
        and escaper.stands_for(longer, at, stop, text)
        and (escaper.close.size > 0 or input[stop - 1] != '\n')
    }
  } by {
    content_stays(escaper, input, longer, next, stop, rest)
  }
}

pub proof fn quotation_ends_no_line(escaper: Escaper, input: [u8], at: Int, end: Int, text: [u8]) {
  require escaper.never_ends_line(), escaper.close.size > 0, input.size <= max_size
  require escaper.is_quotation(input, at, end, text)

  claim at < end <= input.size and input[end - 1] != '\n'

  content_stays(escaper, input, input, at + escaper.open.size, end - escaper.close.size, text)
}

pub proof fn quotation_stays(
  escaper: Escaper,
  input: [u8],
  longer: Str,
  at: Int,
  end: Int,
  text: [u8],
  next: Char,
) {
  require escaper.never_ends_line(), longer.bytes.starts_with(input), longer.size <= max_size
  require escaper.is_quotation(input, at, end, text), char_in(longer, end) == next
  require escaper.close.size > 0, not escaper.is_escape_start(escaper.close.bytes + bytes_of(next))

  claim escaper.is_quotation(longer, at, end, text)

  stop = end - escaper.close.size
  closing_halts(escaper, longer, stop, next)
  content_stays(escaper, input, longer, at + escaper.open.size, stop, text)
}
