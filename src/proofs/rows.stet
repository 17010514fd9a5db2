// Why the reader finds just the rows that are there.

part of rows

proof fn one_more_row(
  format: Rows,
  input: [u8],
  start: Int,
  at: Size,
  end: Size,
  done: [List<Text>],
  row: List<Text>,
) {
  require format.are_rows(input, start, at, done),
    at < input.size,
    format.is_row(input, at, end, row)
  decreases done.size

  claim format.are_rows(input, start, end, done + [row])

  if done.size == 0 { return }
  prove every next: Size {
    if format.are_rows(input, next, at, done[1..]) {
      format.are_rows(input, next, end, done[1..] + [row])
    }
  } by {
    one_more_row(format, input, next, at, end, done[1..], row)
  }
}

proof fn fields_join(
  format: Rows,
  input: [u8],
  start: Int,
  at: Size,
  end: Size,
  done: [Text],
  rest: [Text],
) {
  require format.lead_up_to(input, start, at, done), format.is_row(input, at, end, rest)
  decreases done.size

  claim format.is_row(input, start, end, done + rest)

  if done.size == 0 { return }
  last = done.size - 1
  prove every before: Size {
    if format.lead_up_to(input, start, before, done[..last])
        and format.is_field(input, before, at - format.separator.utf8_size(), done[last]) {
      format.is_row(input, start, end, done[..last] + ([done[last]] + rest))
    }
  } by {
    fields_join(format, input, start, before, end, done[..last], [done[last]] + rest)
  }
}

// Neither bare text nor, with no delimiters, any content goes on at `at`.
spec fn Rows.stops_at(self, input: [u8], at: Int) -> Bool {
  (at == input.size or @needs_quotes.is_at(input, at))
    and if @opener is none { @escaper.halts_at(input, at) } else { true }
}

proof fn field_end_stops(format: Rows, input: [u8], at: Int) {
  require format.is_field_end(input, at)

  claim at == input.size or char_in(input, at) is some(char) and format.stops_any_field(char)
  claim format.stops_at(input, at)
}
