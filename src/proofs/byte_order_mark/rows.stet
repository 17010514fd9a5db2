// Why a file has the same rows with a byte order mark as without, as proved.stet promises in
// `byte_order_mark_changes_no_rows`. It only moves the rows by three bytes, and rows mean the same
// whatever comes before them.

part of rows

proof fn field_moves(
  format: Rows,
  input: [u8],
  other: [u8],
  at: Int,
  shift: Int,
  stop: Int,
  text: [u8],
) {
  require is_moved(input, other, at, shift), format.is_field(input, at, stop, text)

  claim at <= stop <= input.size and format.is_field(other, at + shift, stop + shift, text)

  prove every index in at..=input.size { char_in(input, index) == char_in(other, index + shift) }

  if format.opener is none {
    content_moves(format.escaper, input, other, at, shift, stop, text)
  } else if char_in(input, at) == format.opener {
    quotation_moves(format.escaper, input, other, at, shift, stop, text)
  }
}

proof fn row_moves(
  format: Rows,
  input: [u8],
  other: [u8],
  at: Int,
  shift: Int,
  end: Int,
  row: [Text],
) {
  require is_moved(input, other, at, shift), format.is_row(input, at, end, row)
  decreases row.size

  claim at <= end <= input.size and format.is_row(other, at + shift, end + shift, row)

  width = format.separator.utf8_size()
  prove every stop: Size {
    if format.is_field(input, at, stop, row[0])
        and if row.size == 1 {
          format.is_ending(input, stop, end)
        } else {
          char_in(input, stop) == format.separator
            and format.is_row(input, stop + width, end, row[1..])
        } {
      at <= end <= input.size and format.is_row(other, at + shift, end + shift, row)
    }
  } by {
    field_moves(format, input, other, at, shift, stop, row[0])
    if row.size == 1 {
      prove format.is_ending(other, stop + shift, end + shift)
    } else {
      prove char_in(other, stop + shift) == format.separator
      row_moves(format, input, other, stop + width, shift, end, row[1..])
    }
  }
}

pub proof fn rows_move(
  format: Rows,
  input: [u8],
  other: [u8],
  at: Int,
  shift: Int,
  rows: [List<Text>],
) {
  require is_moved(input, other, at, shift), format.are_rows(input, at, input.size, rows)
  decreases rows.size

  claim format.are_rows(other, at + shift, other.size, rows)

  if rows.size == 0 { return }
  prove every next: Size {
    if format.is_row(input, at, next, rows[0])
        and format.are_rows(input, next, input.size, rows[1..]) {
      format.are_rows(other, at + shift, other.size, rows)
    }
  } by {
    row_moves(format, input, other, at, shift, next, rows[0])
    rows_move(format, input, other, next, shift, rows[1..])
  }
}
