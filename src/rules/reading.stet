// Which input is rows, and where the first fault of any other is. The reader is proved to keep to
// these definitions.

part of rows

// Where a row begins, if it's read from `at`. That's after a byte order mark that's skipped.
pub spec fn Rows.row_start(self, input: [u8], at: Int) -> Int {
  if at == 0 and @has_byte_order_mark(input) { 3 } else { at }
}

// The input begins with the three bytes of U+FEFF, and the table skips them.
spec fn Rows.has_byte_order_mark(self, input: [u8]) -> Bool {
  @skips_byte_order_mark and input.starts_with([0xef, 0xbb, 0xbf])
}

// The input from `start` to `end` is these rows. None begins at the end of the input.
pub spec fn Rows.are_rows(self, input: [u8], start: Int, end: Int, rows: [List<Text>]) -> Bool {
  decreases rows.size

  if rows.size == 0 { return start == end }
  start < input.size and any next: Size {
    @is_row(input, start, next, rows[0]) and @are_rows(input, next, end, rows[1..])
  }
}

// The input from `start` to `end` is these fields, with separators between them, and an ending.
pub spec fn Rows.is_row(self, input: [u8], start: Int, end: Int, row: [Text]) -> Bool {
  decreases row.size

  row.size > 0 and any stop: Size {
    @is_field(input, start, stop, row[0])
      and if row.size == 1 {
        @is_ending(input, stop, end)
      } else {
        char_in(input, stop) == @separator
          and @is_row(input, stop + @separator.utf8_size(), end, row[1..])
      }
  }
}

// The input from `start` to `stop` is a field that stands for `text`.
spec fn Rows.is_field(self, input: [u8], start: Int, stop: Int, text: [u8]) -> Bool {
  opaque

  @is_field_end(input, stop)
    and if @escaper.open.size == 0 {
      @escaper.is_content(input, start, stop, text)
    } else if char_in(input, start) == char_in(@escaper.open, 0) {
      @escaper.is_quotation(input, start, stop, text)
    } else {
      @is_bare(input, start, stop) and text == input[start..stop]
    }
}

spec fn Rows.is_bare(self, input: [u8], start: Int, stop: Int) -> Bool {
  0 <= start <= stop <= input.size
    and every at in start..stop { not @needs_quotes.is_at(input, at) }
}

spec fn Rows.is_field_end(self, input: [u8], at: Int) -> Bool {
  at == input.size
    or char_in(input, at) == @separator
    or any ending in @endings { appears_at(input, ending, at) }
}

// The last row's ending may be missing.
spec fn Rows.is_ending(self, input: [u8], at: Int, end: Int) -> Bool {
  at == end == input.size
    or any ending in @endings { appears_at(input, ending, at) and end == at + ending.size }
}

// As many whole rows come first as the fault says, and it's the first fault of the next.
pub spec fn Rows.is_first_fault(self, input: [u8], fault: RowFault) -> Bool {
  any start: Size {
    start < input.size
      and (any rows: List<List<Text>> {
        rows.size == fault.row and @are_rows(input, @row_start(input, 0), start, rows)
      })
      and @is_fault_of_row(input, start, fault)
  }
}

// As many whole fields come first as the fault says, and it's the first fault of the next.
pub spec fn Rows.is_fault_of_row(self, input: [u8], start: Int, fault: RowFault) -> Bool {
  any at: Size {
    (any fields: List<Text> {
      fields.size == fault.field and @lead_up_to(input, start, at, fields)
    }) and @is_fault_of_field(input, at, Fault { at: fault.at, reason: fault.reason })
  }
}

// The input from `start` to `end` is these fields, with a separator after each.
spec fn Rows.lead_up_to(self, input: [u8], start: Int, end: Int, fields: [Text]) -> Bool {
  decreases fields.size

  if fields.size == 0 { return start == end }
  stop = end - @separator.utf8_size()
  char_in(input, stop) == @separator and any at: Size {
    @lead_up_to(input, start, at, fields[..fields.size - 1])
      and @is_field(input, at, stop, fields[fields.size - 1])
  }
}

// The field is well formed up to the fault, and can neither go on nor end there.
spec fn Rows.is_fault_of_field(self, input: [u8], start: Int, fault: Fault) -> Bool {
  opaque

  if @escaper.open.size == 0 {
    (any text: Text { @escaper.is_content(input, start, fault.at, text) })
      and not @is_field_end(input, fault.at)
      and fault.reason == @escaper.reason_at(input, fault.at)
  } else if char_in(input, start) != char_in(@escaper.open, 0) {
    @is_bare(input, start, fault.at)
      and not @is_field_end(input, fault.at)
      and fault.reason is :unquoted(char)
      and char_in(input, fault.at) == char
      and @needs_quotes.has(char)
  } else if fault.reason == :trailing_text {
    (any text: Text { @escaper.is_quotation(input, start, fault.at, text) })
      and not @is_field_end(input, fault.at)
  } else {
    @escaper.is_first_fault(input, start, fault)
  }
}
