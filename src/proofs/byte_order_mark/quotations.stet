// Why a quotation means the same, whatever comes before it. The promise
// `byte_order_mark_changes_no_rows` in proved.stet needs this of each field.

part of escaper

proof fn piece_moves(
  escaper: Escaper,
  input: [u8],
  other: [u8],
  at: Int,
  shift: Int,
  end: Int,
  char: Char,
) {
  require is_moved(input, other, at, shift), escaper.is_piece(input, at, end, char)

  claim at < end <= input.size and escaper.is_piece(other, at + shift, end + shift, char)

  if escaper.numeric is some(form) and form.spells(input, at, end, char) {
    numbers_move(form, input, other, at, shift, end, char)
  }
}

pub proof fn content_moves(
  escaper: Escaper,
  input: [u8],
  other: [u8],
  at: Int,
  shift: Int,
  stop: Int,
  text: [u8],
) {
  require is_moved(input, other, at, shift), escaper.is_content(input, at, stop, text)
  decreases text.size

  claim at <= stop <= input.size and escaper.is_content(other, at + shift, stop + shift, text)

  first = char_in(text, 0) else {
    prove every char: Char {
      every end: Size {
        if escaper.is_piece(other, at + shift, end, char) { escaper.has_piece_at(input, at) }
      }
    } by {
      piece_moves(escaper, other, input, at + shift, -shift, end, char)
    }

    return
  }

  rest = text[first.utf8_size()..]
  prove every next: Size {
    if escaper.is_piece(input, at, next, first) and escaper.stands_for(input, next, stop, rest) {
      at <= stop <= input.size and escaper.is_content(other, at + shift, stop + shift, text)
    }
  } by {
    piece_moves(escaper, input, other, at, shift, next, first)
    content_moves(escaper, input, other, next, shift, stop, rest)
  }
}

pub proof fn quotation_moves(
  escaper: Escaper,
  input: [u8],
  other: [u8],
  at: Int,
  shift: Int,
  end: Int,
  text: [u8],
) {
  require is_moved(input, other, at, shift), escaper.is_quotation(input, at, end, text)

  claim at <= end <= input.size and escaper.is_quotation(other, at + shift, end + shift, text)

  stop = end - escaper.close.size
  content_moves(escaper, input, other, at + escaper.open.size, shift, stop, text)
}
