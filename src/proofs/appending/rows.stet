// Why an appended row follows those that were there, as proved.stet promises in
// `row_presets_keep_rows_apart`. A text has the same rows after it's given its last ending,
// whatever then follows.

part of rows

// Every ending ends with LF, and no field or separator does. So the end of a text tells whether its
// last row has an ending.
pub spec fn Rows.only_endings_end_lines(self) -> Bool {
  (every ending in @endings { ending.bytes.last() == '\n' })
    and @separator != '\n'
    and @needs_quotes.has('\n')
    and @escaper.never_ends_line()
}

// With such a table, the input has a row, and `longer` begins with the input and its last ending.
spec fn Rows.is_extended(self, input: [u8], longer: [u8]) -> Bool {
  @only_endings_end_lines()
    and @row_start(input, 0) < input.size
    and longer.size <= max_size
    and longer.starts_with(input)
    and longer.starts_with(@with_last_ending(input))
}

proof fn ending_is_added(format: Rows, input: [u8], longer: [u8]) {
  require format.is_extended(input, longer), input.last() != '\n'

  claim appears_at(longer, format.ending, input.size)
  claim format.with_last_ending(input).size == input.size + format.ending.size
}

proof fn field_ends_no_line(format: Rows, input: [u8], at: Int, stop: Int, text: [u8]) {
  require format.only_endings_end_lines(), 0 <= at <= input.size <= max_size
  require format.is_field(input, at, stop, text)

  claim at <= stop <= input.size
  claim if at < stop { input[stop - 1] != '\n' }

  if format.opener is none {
    content_ends_no_line(format.escaper, input, at, stop, text)
  } else if char_in(input, at) == format.opener {
    quotation_ends_no_line(format.escaper, input, at, stop, text)
  } else if at < stop {
    prove not format.needs_quotes.is_at(input, stop - 1)
  }
}

proof fn field_stays(format: Rows, input: Str, longer: Str, at: Int, stop: Int, text: [u8]) {
  require format.is_extended(input, longer), format.is_field(input, at, stop, text)
  require 0 <= at <= stop <= input.size, stop < input.size or input.bytes.last() != '\n'

  claim format.is_field(longer, at, stop, text)

  prove every index in 0..input.size { char_in(input, index) == char_in(longer, index) }

  // A field that stopped at the input's end now stops at the added ending.
  if stop == input.size { ending_is_added(format, input, longer) }
  field_end_stops(format, longer, stop)
  if format.opener is none {
    content_stays(format.escaper, input, longer, at, stop, text)
  } else if char_in(input, at) != format.opener {
    prove format.is_bare(longer, at, stop)
  } else if char_in(longer, stop) is some(next) {
    quotation_stays(format.escaper, input, longer, at, stop, text, next)
  }
}

// Where a row that ended at `end` ends, once the input has its last ending.
spec fn Rows.extended_end(self, input: [u8], end: Int) -> Int {
  if end == input.size { @with_last_ending(input).size } else { end }
}

proof fn ending_stays(format: Rows, input: [u8], longer: [u8], stop: Int, end: Int) {
  require format.is_extended(input, longer), format.is_ending(input, stop, end)
  require stop < input.size or input.last() != '\n'

  claim stop <= end <= input.size
    and format.is_ending(longer, stop, format.extended_end(input, end))
}

proof fn row_stays(format: Rows, input: Str, longer: Str, at: Int, end: Int, row: [Text]) {
  require format.is_extended(input, longer), format.is_row(input, at, end, row)
  require 0 <= at <= input.size, at < input.size or input.bytes.last() != '\n'
  decreases row.size

  claim at <= end <= input.size and format.is_row(longer, at, format.extended_end(input, end), row)

  width = format.separator.utf8_size()
  prove every stop: Size {
    if format.is_field(input, at, stop, row[0])
        and if row.size == 1 {
          format.is_ending(input, stop, end)
        } else {
          char_in(input, stop) == format.separator
            and format.is_row(input, stop + width, end, row[1..])
        } {
      at <= end <= input.size and format.is_row(longer, at, format.extended_end(input, end), row)
    }
  } by {
    field_ends_no_line(format, input, at, stop, row[0])
    field_stays(format, input, longer, at, stop, row[0])
    if row.size == 1 {
      ending_stays(format, input, longer, stop, end)
    } else {
      // So the input doesn't end with LF, even if its last field is empty.
      prove input[stop + width - 1] != '\n'
      row_stays(format, input, longer, stop + width, end, row[1..])
    }
  }
}

proof fn rows_stay(format: Rows, input: Str, longer: Str, at: Int, rows: [List<Text>]) {
  require format.is_extended(input, longer), 0 <= at, format.are_rows(input, at, input.size, rows)
  decreases rows.size

  spec end = format.with_last_ending(input).size
  claim format.are_rows(longer, format.extended_end(input, at), end, rows)

  if rows.size == 0 { return }
  prove every next: Size {
    if format.is_row(input, at, next, rows[0])
        and format.are_rows(input, next, input.size, rows[1..]) {
      format.are_rows(longer, at, end, rows)
    }
  } by {
    row_stays(format, input, longer, at, next, rows[0])
    rows_stay(format, input, longer, next, rows[1..])
  }
}

pub proof fn appended_row_follows(
  format: Rows,
  before: Str,
  text: Str,
  rows: [List<Text>],
  row: List<Text>,
) {
  require format.only_endings_end_lines(), text.size <= max_size, 0 < row.size <= max_size
  require format.are_rows(before, format.row_start(before, 0), before.size, rows)
  require text == format.appended(before, row)

  claim format.are_rows(text, format.row_start(text, 0), text.size, rows + [row])

  first = format.row_start(text, 0)
  start = format.row_start(text, format.with_last_ending(before).size)
  if before.size > 0 { prove first == format.row_start(before, 0) }
  if rows.size > 0 { rows_stay(format, before, text, first, rows) }
  line_is_row(format, text, start, row, 0, before.size == 0)
  one_more_row(format, text, first, start, text.size, rows, row)
}
