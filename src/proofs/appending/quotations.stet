// Why a quotation doesn't end with LF, and means the same when the input goes on. The promise
// `row_presets_keep_rows_apart` in proved.stet needs both of each field.

part of escaper

// No quotation ends with LF. A table with a numeric escape is left out, since a number's suffix
// could end with one, and no preset for rows has numbers that would call for the longer proof.
internal spec fn Escaper.never_ends_line(self) -> Bool {
  if @numeric is not none { return false }
  if @close.size > 0 { return @close.bytes.last() != '\n' }
  @escaped.has('\n') and every bytes: List<u8> {
    if @spellings.meaning(bytes) is not none { bytes.last() != '\n' }
  }
}

// Content lies inside the input. Where no closing delimiter comes after it, it doesn't end with LF.
pub proof fn content_ends_no_line(escaper: Escaper, input: [u8], at: Int, stop: Int, text: [u8]) {
  require escaper.never_ends_line(), 0 <= at <= input.size <= max_size
  require escaper.stands_for(input, at, stop, text)
  decreases text.size

  claim at <= stop <= input.size
  claim if escaper.close.size == 0 and at < stop { input[stop - 1] != '\n' }

  first = char_in(text, 0) else return
  rest = text[first.utf8_size()..]
  prove every next: Size {
    if escaper.is_piece(input, at, next, first) and escaper.stands_for(input, next, stop, rest) {
      at < stop <= input.size and (escaper.close.size > 0 or input[stop - 1] != '\n')
    }
  } by {
    content_ends_no_line(escaper, input, next, stop, rest)
  }
}

pub proof fn quotation_ends_no_line(escaper: Escaper, input: [u8], at: Int, end: Int, text: [u8]) {
  require escaper.never_ends_line(), escaper.close.size > 0, input.size <= max_size
  require escaper.is_quotation(input, at, end, text)

  claim at < end <= input.size and input[end - 1] != '\n'

  content_ends_no_line(escaper, input, at + escaper.open.size, end - escaper.close.size, text)
}

// Content stands for the same text in a longer input.
pub proof fn content_stays(
  escaper: Escaper,
  input: [u8],
  longer: [u8],
  at: Int,
  stop: Int,
  text: [u8],
) {
  require longer.starts_with(input), longer.size <= max_size
  require 0 <= at <= input.size, escaper.stands_for(input, at, stop, text)
  decreases text.size

  claim at <= stop <= input.size and escaper.stands_for(longer, at, stop, text)

  first = char_in(text, 0) else return
  rest = text[first.utf8_size()..]
  prove every next: Size {
    if escaper.is_piece(input, at, next, first) and escaper.stands_for(input, next, stop, rest) {
      at < stop <= input.size and escaper.stands_for(longer, at, stop, text)
    }
  } by {
    if escaper.numeric is some(form) and form.spells(input, at, next, first) {
      numbers_move(form, input, longer, at, 0, next, first)
    }

    content_stays(escaper, input, longer, next, stop, rest)
  }
}

// A quotation ends in the same place in a longer input, unless `next` makes its closing delimiter
// the start of an escape.
pub proof fn quotation_stays(
  escaper: Escaper,
  input: [u8],
  longer: Str,
  at: Int,
  end: Int,
  text: [u8],
  next: Char,
) {
  require longer.bytes.starts_with(input), longer.size <= max_size
  require escaper.is_quotation(input, at, end, text), char_in(longer, end) == next
  require escaper.close.size > 0, not escaper.is_escape_start(escaper.close.bytes + bytes_of(next))

  claim escaper.is_quotation(longer, at, end, text)

  stop = end - escaper.close.size
  closing_halts(escaper, longer, stop, next)
  content_stays(escaper, input, longer, at + escaper.open.size, stop, text)
}
