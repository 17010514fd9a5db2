// What Rows write and read. They're proved to keep to these definitions.

part of rows

// It has the table's parts, and no others. So what's claimed of Rows holds of their table.
pub spec fn Rows.is_from(self, table: RowTable) -> Bool {
  @escaper.is_from(table.fields)
    and @separator == table.separator
    and @ending == table.ending
    and @endings == endings_of(table)
    and @quoting == table.quoting
    and @skips_byte_order_mark == table.skips_byte_order_mark
    and every char: Char { @needs_quotes.has(char) == needs_quotes(table, char) }
}

// No ending can be taken for the separator, for another ending, or for nothing.
spec fn are_distinct(endings: [Text], separator: Char) -> Bool {
  every ending in endings {
    ending.size > 0 and char_in(ending, 0) != separator and every other in endings {
      if other.bytes.starts_with(ending) { other == ending }
    }
  }
}

// After a field that isn't bare, this character can't be taken for more of it. Nor can it open one.
spec fn stops_field(escaper: Escaper, char: Char) -> Bool {
  if escaper.open.size == 0 { return escaper.escapes(char) and not escaper.is_lead(char) }
  char_in(escaper.open, 0) != char
    and not escaper.is_escape_start(escaper.close.bytes + bytes_of(char))
}

spec fn Rows.stops_any_field(self, char: Char) -> Bool {
  stops_field(@escaper, char) and @needs_quotes.has(char)
}

// Writing: the text for some rows, or for one that's appended.

// What's written for lines that begin an input, so that the reader skips none of them.
pub spec fn Rows.as_input(self, lines: [u8]) -> [u8] {
  if @has_byte_order_mark(lines) { [0xef, 0xbb, 0xbf] + lines } else { lines }
}

// What a text becomes when a row is appended to it.
pub spec fn Rows.appended(self, before: [u8], row: [Text]) -> [u8] {
  if before.size == 0 { return @as_input(@line_from(row, 0, true)) }
  @with_last_ending(before) + @line_from(row, 0, false)
}

// All that comes before a row that's appended to this text.
pub spec fn Rows.with_last_ending(self, text: [u8]) -> [u8] {
  if text.size == 0 or @skips_byte_order_mark and text == [0xef, 0xbb, 0xbf] { return text }
  if (any ending in @endings { text.ends_with(ending) }) { text } else { text + @ending.bytes }
}

// What's written for the rows from `index` on.
pub spec fn Rows.lines_from(self, rows: [List<Text>], index: Int) -> [u8] {
  decreases max(rows.size - index, 0)

  row = rows.get(index) else return []
  @line_from(row, 0, index == 0) + @lines_from(rows, index + 1)
}

// What's written for a row's fields from `index` on, each followed by a separator or the ending.
// `is_first` says that the row is the input's first.
pub spec fn Rows.line_from(self, row: [Text], index: Int, is_first: Bool) -> [u8] {
  decreases max(row.size - index, 0)

  field = row.get(index) else return []
  after = if index == row.size - 1 { @ending.bytes } else { bytes_of(@separator) }
  text = @field_text(field, row.size, is_first and index == 0)
  text + after + @line_from(row, index + 1, is_first)
}

// What's written for a field in a row of `count` fields. `is_first` says that it's the input's
// first.
spec fn Rows.field_text(self, field: Str, count: Int, is_first: Bool) -> [u8] {
  if @is_written_bare(field, count, is_first) { field.bytes } else { @escaper.encoding(field) }
}

// Each field is written as its table encodes it, whatever it holds and wherever it is.
pub spec fn Rows.encodes_every_field(self) -> Bool {
  every field: Text {
    every count: Size {
      every is_first: Bool {
        @field_text(field, count, is_first) == @escaper.encoding(field)
      }
    }
  }
}

spec fn Rows.is_written_bare(self, field: Str, count: Int, is_first: Bool) -> Bool {
  @escaper.open.size > 0
    and @quoting == :when_needed
    and (field.size > 0 or count != 1)
    and not (is_first and @has_byte_order_mark(field))
    and every at in 0..field.size { not @needs_quotes.is_at(field, at) }
}

// Reading: which input is rows, and where the first fault of any other is.

// Where a row begins, if it's read from `at`. That's after a byte order mark that's skipped.
pub spec fn Rows.row_start(self, input: [u8], at: Int) -> Int {
  if at == 0 and @has_byte_order_mark(input) { 3 } else { at }
}

// The input begins with the three bytes of U+FEFF, and the table skips them.
spec fn Rows.has_byte_order_mark(self, input: [u8]) -> Bool {
  @skips_byte_order_mark and input.starts_with([0xef, 0xbb, 0xbf])
}

// The input from `start` to `end` is these rows. None begins at the end of the input.
pub spec fn Rows.are_rows(self, input: [u8], start: Int, end: Int, rows: [List<Text>]) -> Bool {
  decreases rows.size

  if rows.size == 0 { return start == end }
  start < input.size and any next: Size {
    @is_row(input, start, next, rows[0]) and @are_rows(input, next, end, rows[1..])
  }
}

// The input from `start` to `end` is these fields, with separators between them, and an ending.
pub spec fn Rows.is_row(self, input: [u8], start: Int, end: Int, row: [Text]) -> Bool {
  decreases row.size

  row.size > 0 and any stop: Size {
    @is_field(input, start, stop, row[0])
      and if row.size == 1 {
        @is_ending(input, stop, end)
      } else {
        char_in(input, stop) == @separator
          and @is_row(input, stop + @separator.utf8_size(), end, row[1..])
      }
  }
}

// The input from `start` to `stop` is a field that stands for `text`.
spec fn Rows.is_field(self, input: [u8], start: Int, stop: Int, text: [u8]) -> Bool {
  opaque

  @is_field_end(input, stop)
    and if @escaper.open.size == 0 {
      @escaper.is_content(input, start, stop, text)
    } else if char_in(input, start) == char_in(@escaper.open, 0) {
      @escaper.is_quotation(input, start, stop, text)
    } else {
      @is_bare(input, start, stop) and text == input[start..stop]
    }
}

spec fn Rows.is_bare(self, input: [u8], start: Int, stop: Int) -> Bool {
  0 <= start <= stop <= input.size
    and every at in start..stop { not @needs_quotes.is_at(input, at) }
}

spec fn Rows.is_field_end(self, input: [u8], at: Int) -> Bool {
  at == input.size
    or char_in(input, at) == @separator
    or any ending in @endings { appears_at(input, ending, at) }
}

// The last row's ending may be missing.
spec fn Rows.is_ending(self, input: [u8], at: Int, end: Int) -> Bool {
  at == end == input.size
    or any ending in @endings { appears_at(input, ending, at) and end == at + ending.size }
}

// As many whole rows come first as the fault says, and it's the first fault of the next.
pub spec fn Rows.is_first_fault(self, input: [u8], fault: RowFault) -> Bool {
  any start: Size {
    start < input.size
      and (any rows: List<List<Text>> {
        rows.size == fault.row and @are_rows(input, @row_start(input, 0), start, rows)
      })
      and @is_fault_of_row(input, start, fault)
  }
}

// As many whole fields come first as the fault says, and it's the first fault of the next.
pub spec fn Rows.is_fault_of_row(self, input: [u8], start: Int, fault: RowFault) -> Bool {
  any at: Size {
    (any fields: List<Text> {
      fields.size == fault.field and @lead_up_to(input, start, at, fields)
    }) and @is_fault_of_field(input, at, Fault { at: fault.at, reason: fault.reason })
  }
}

// The input from `start` to `end` is these fields, with a separator after each.
spec fn Rows.lead_up_to(self, input: [u8], start: Int, end: Int, fields: [Text]) -> Bool {
  decreases fields.size

  if fields.size == 0 { return start == end }
  stop = end - @separator.utf8_size()
  char_in(input, stop) == @separator and any at: Size {
    @lead_up_to(input, start, at, fields[..fields.size - 1])
      and @is_field(input, at, stop, fields[fields.size - 1])
  }
}

// The field is well formed up to the fault, and can neither go on nor end there.
spec fn Rows.is_fault_of_field(self, input: [u8], start: Int, fault: Fault) -> Bool {
  opaque

  if @escaper.open.size == 0 {
    (any text: Text { @escaper.is_content(input, start, fault.at, text) })
      and not @is_field_end(input, fault.at)
      and fault.reason == @escaper.reason_at(input, fault.at)
  } else if char_in(input, start) != char_in(@escaper.open, 0) {
    @is_bare(input, start, fault.at)
      and not @is_field_end(input, fault.at)
      and fault.reason is :unquoted(char)
      and char_in(input, fault.at) == char
      and @needs_quotes.has(char)
  } else if fault.reason == :trailing_text {
    (any text: Text { @escaper.is_quotation(input, start, fault.at, text) })
      and not @is_field_end(input, fault.at)
  } else {
    @escaper.is_first_fault(input, start, fault)
  }
}
