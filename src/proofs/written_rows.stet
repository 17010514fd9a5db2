// Why what's written for some rows is those rows, whatever their fields hold.

part of rows

proof fn field_is_written(
  format: Rows,
  input: Str,
  start: Size,
  field: Str,
  count: Size,
  is_first: Bool,
  stop: Size,
) {
  require input.size <= max_size, field.size <= max_size, input.is_boundary(start)
  require appears_at(input, format.field_text(field, count, is_first), start)
  require stop == start + format.field_text(field, count, is_first).size
  require stop < input.size, format.is_field_end(input, stop)

  claim format.is_field(input, start, stop, field)

  field_end_stops(format, input, stop)
  if format.opener is none {
    body_is_content(format.escaper, input, start, field)
  } else if format.is_written_bare(field, count, is_first) {
    prove every at in start..stop { char_in(input, at) == char_in(field, at - start) }
    prove char_in(input, start) != format.opener
  } else if char_in(input, stop) is some(next) {
    encoding_is_quotation(format.escaper, input, start, field, next)
  }
}

pub proof fn line_is_row(
  format: Rows,
  input: Str,
  start: Size,
  row: [Text],
  index: Size,
  is_first: Bool,
) {
  require input.size <= max_size, input.is_boundary(start), index < row.size <= max_size
  require appears_at(input, format.line_from(row, index, is_first), start)
  decreases row.size - index

  spec end = start + format.line_from(row, index, is_first).size
  claim start < end and input.is_boundary(end) and format.is_row(input, start, end, row[index..])

  is_first_field = is_first and index == 0
  field = format.field_text(row[index], row.size, is_first_field)
  stop = start + field.size
  if index == row.size - 1 {
    parts_appear(input, field, format.ending, start)
    utf8_match(input, format.ending, stop)
    field_is_written(format, input, start, row[index], row.size, is_first_field, stop)
  } else {
    separator = bytes_of(format.separator)
    parts_appear(input, field, separator, start)
    prove char_in(input, stop) == format.separator
    field_is_written(format, input, start, row[index], row.size, is_first_field, stop)
    line_is_row(format, input, stop + separator.size, row, index + 1, is_first)
  }
}

pub proof fn lines_are_rows(
  format: Rows,
  input: Str,
  start: Size,
  rows: [List<Text>],
  index: Size,
) {
  require input.size <= max_size, input.is_boundary(start), index <= rows.size <= max_size
  require every row in rows { row.size > 0 }
  require appears_at(input, format.lines_from(rows, index), start)
  decreases rows.size - index

  claim format.are_rows(input, start, start + format.lines_from(rows, index).size, rows[index..])

  if index == rows.size { return }
  line = format.line_from(rows[index], 0, index == 0)
  line_is_row(format, input, start, rows[index], 0, index == 0)
  lines_are_rows(format, input, start + line.size, rows, index + 1)
}
