// What's written for rows. The writer is proved to keep to these definitions.

part of rows

// What's written for lines that begin an input, so that the reader skips none of them.
pub spec fn Rows.as_input(self, lines: [u8]) -> [u8] {
  if @has_byte_order_mark(lines) { [0xef, 0xbb, 0xbf] + lines } else { lines }
}

// What a text becomes when a row is appended to it.
pub spec fn Rows.appended(self, before: [u8], row: [Text]) -> [u8] {
  if before.size == 0 { return @as_input(@line_from(row, 0, true)) }
  @with_last_ending(before) + @line_from(row, 0, false)
}

// All that comes before a row that's appended to this text.
pub spec fn Rows.with_last_ending(self, text: [u8]) -> [u8] {
  if text.size == 0 or @skips_byte_order_mark and text == [0xef, 0xbb, 0xbf] { return text }
  if (any ending in @endings { text.ends_with(ending) }) { text } else { text + @ending.bytes }
}

// What's written for the rows from `index` on.
pub spec fn Rows.lines_from(self, rows: [List<Text>], index: Int) -> [u8] {
  decreases max(rows.size - index, 0)

  row = rows.get(index) else return []
  @line_from(row, 0, index == 0) + @lines_from(rows, index + 1)
}

// What's written for a row's fields from `index` on, each followed by a separator or the ending.
// `is_first` says that the row is the input's first.
pub spec fn Rows.line_from(self, row: [Text], index: Int, is_first: Bool) -> [u8] {
  decreases max(row.size - index, 0)

  field = row.get(index) else return []
  after = if index == row.size - 1 { @ending.bytes } else { bytes_of(@separator) }
  text = @field_text(field, row.size, is_first and index == 0)
  text + after + @line_from(row, index + 1, is_first)
}

// What's written for a field in a row of `count` fields. `is_first` says that it's the input's
// first.
spec fn Rows.field_text(self, field: Str, count: Int, is_first: Bool) -> [u8] {
  if @is_written_bare(field, count, is_first) { field.bytes } else { @escaper.encoding(field) }
}

// Each field is written as its table encodes it, whatever it holds and wherever it is.
pub spec fn Rows.encodes_every_field(self) -> Bool {
  every field: Text {
    every count: Size {
      every is_first: Bool {
        @field_text(field, count, is_first) == @escaper.encoding(field)
      }
    }
  }
}

spec fn Rows.is_written_bare(self, field: Str, count: Int, is_first: Bool) -> Bool {
  @escaper.open.size > 0
    and @quoting == :when_needed
    and (field.size > 0 or count != 1)
    and not (is_first and @has_byte_order_mark(field))
    and every at in 0..field.size { not @needs_quotes.is_at(field, at) }
}
