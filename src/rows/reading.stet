// Reads rows, all at once or one at a time, or finds their first fault.

part of rows

// Returns all of the input's rows. The last ending may be missing.
pub fn Rows.read(self, input: Str) -> List<List<Text>> fails RowFault {
  spec first = @row_start(input, 0)

  claim never panics
  claim terminates
  claim if succeeds { @are_rows(input, first, input.size, result) }
  claim if fails RowFault(fault) {
    input.is_boundary(fault.at) and @is_first_fault(input, fault)
  }

  claim every whole: List<List<Text>> {
    if @are_rows(input, first, input.size, whole) { succeeds and result == whole }
  }

  var rows = List<List<Text>>(), at = @pass_byte_order_mark(input, 0)
  while at < input.size {
    decreases input.size - at
    invariant @are_rows(input, first, at, rows)  // Every row before `at` has been read.
    invariant every whole: List<List<Text>> {
      if @are_rows(input, first, input.size, whole) {
        rows.is_prefix_of(whole) and @are_rows(input, at, input.size, whole[rows.size..])
      }
    }

    (row, next) = @read_row(input, at, rows.size)
    proof one_more_row(self, input, first, at, next, rows, row)
    rows.push(row)
    at = next
  }

  rows
}

// Reads the row that begins at byte `start`, and returns its fields and where the next row begins.
// At the end of the input there's no row. A byte order mark is only skipped if `start` is 0.
pub fn Rows.read_at(self, input: Str, start: Size) -> (List<Text>, Size)? fails RowFault {
  require input.is_boundary(start)

  spec first = @row_start(input, start)

  claim never panics
  claim terminates
  claim (succeeds and result is none) == (first == input.size)
  claim if succeeds and result is some((row, end)) {
    first < end and input.is_boundary(end) and @is_row(input, first, end, row)
  }

  claim if fails RowFault(fault) {
    input.is_boundary(fault.at) and fault.row == 0 and @is_fault_of_row(input, first, fault)
  }

  claim every row: List<Text> {
    every end: Size {
      if first < input.size and @is_row(input, first, end, row) {
        succeeds and result is some(found) and found.0 == row and found.1 == end
      }
    }
  }

  at = @pass_byte_order_mark(input, start)
  if at == input.size { none } else { @read_row(input, at, 0) }
}

fn Rows.read_row(self, input: Str, start: Size, index: Size) -> (List<Text>, Size) fails RowFault {
  require input.is_boundary(start)

  claim if succeeds {
    (start < result.1 or start == input.size)
      and result.1 <= input.size
      and input.is_boundary(result.1)
  }

  claim if succeeds { @is_row(input, start, result.1, result.0) }
  claim if fails RowFault(fault) {
    input.is_boundary(fault.at) and fault.row == index and @is_fault_of_row(input, start, fault)
  }

  claim every row: List<Text> {
    every end: Size {
      if @is_row(input, start, end, row) { succeeds and result.0 == row and result.1 == end }
    }
  }

  var fields = List<Text>(), at = start
  loop {
    decreases input.size - at
    invariant start <= at <= input.size and input.is_boundary(at)
    invariant @lead_up_to(input, start, at, fields)
    invariant every row: List<Text> {
      every end: Size {
        if @is_row(input, start, end, row) {
          fields.is_prefix_of(row) and @is_row(input, at, end, row[fields.size..])
        }
      }
    }

    (field, stop) = @read_field(input, at) catch fault {
      fail RowFault { at: fault.at, reason: fault.reason, row: index, field: fields.size }
    }

    spec count = fields.size
    fields.push(field)
    if @pass_ending(input, stop) is some(next) {
      proof fields_join(self, input, start, at, next, fields[..count], fields[count..])
      return (fields, next)
    }

    at = stop + @separator.utf8_size()
  }
}

// Returns a field and where it stops, which is at a separator, an ending or the end of the input.
fn Rows.read_field(self, input: Str, start: Size) -> (Text, Size) fails Fault {
  require input.is_boundary(start)

  claim if succeeds {
    start <= result.1 <= input.size and input.is_boundary(result.1)
  }

  claim if succeeds {
    @is_field_end(input, result.1) and @is_field(input, start, result.1, result.0)
  }

  claim if fails Fault(fault) {
    input.is_boundary(fault.at) and @is_fault_of_field(input, start, fault)
  }

  claim every text: Text {
    every stop: Size {
      if @is_field(input, start, stop, text) { succeeds and result.0 == text and result.1 == stop }
    }
  }

  prove every stop: Size {
    if @is_field_end(input, stop) { @stops_at(input, stop) }
  } by {
    field_end_stops(self, input, stop)
  }

  opener = @opener else return @read_escaped(input, start)
  if char_at(input, start) == opener {
    @read_quoted(input, start)
  } else {
    @read_bare(input, start)
  }
}

// Every structural character is escaped and begins no escape, so the content stops at the first
// that's outside one.
fn Rows.read_escaped(self, input: Str, start: Size) -> (Text, Size) fails Fault {
  require input.is_boundary(start)

  (text, stop) = @escaper.read_content(input, start)
  if not @ends_field(input, stop) { fail @escaper.fault_at(input, stop) }
  (text, stop)
}

fn Rows.read_quoted(self, input: Str, start: Size) -> (Text, Size) fails Fault {
  require input.is_boundary(start)

  (text, stop) = @escaper.decode_at(input, start)
  if not @ends_field(input, stop) { fail Fault { at: stop, reason: :trailing_text } }
  (text, stop)
}

fn Rows.read_bare(self, input: Str, start: Size) -> (Text, Size) fails Fault {
  require input.is_boundary(start)

  stop = @needs_quotes.find_or_end(input, start)
  if char_at(input, stop) is some(char) and not @ends_field(input, stop) {
    fail Fault { at: stop, reason: :unquoted(char) }
  }

  (input[start..stop], stop)
}

fn Rows.ends_field(self, input: Str, at: Size) -> Bool {
  require input.is_boundary(at)

  claim result == @is_field_end(input, at)

  char_at(input, at) == @separator or @pass_ending(input, at) is not none
}

// If a row can end at `at`, returns where the next begins.
fn Rows.pass_ending(self, input: Str, at: Size) -> Size? {
  require input.is_boundary(at)

  claim if result is some(end) {
    at <= end <= input.size and input.is_boundary(end) and (at < end or at == input.size)
  }

  claim if result is some(end) {
    @is_ending(input, at, end) and char_in(input, at) != @separator
  }

  claim every end: Size {
    if @is_ending(input, at, end) { result == end }
  }

  if at == input.size { return at }
  at + (try @endings.first_where(ending => input[at..].starts_with(ending))).size
}
