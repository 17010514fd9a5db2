// Writes rows, all at once or by appending one to a text.

part of rows

// Returns the rows, each with its ending, or fails at the first that can't be written.
pub fn Rows.write(self, rows: [List<Text>]) -> Text fails Unwritable {
  claim never panics except ["deep recursion"]
  claim terminates
  claim if succeeds {
    result == @as_input(@lines_from(rows, 0)) and every row in rows { row.size > 0 }
  }

  claim every table: RowTable {
    if @is_from(table) {
      succeeds == every row in rows { is_writable(table, row) }
    }
  }

  claim every table: RowTable {
    if @is_from(table) and fails Unwritable(found) {
      found.row < rows.size
        and (every earlier in 0..found.row { is_writable(table, rows[earlier]) })
        and is_first_obstacle(table, rows[found.row], found.reason)
    }
  }

  var out = ""
  for index, row in rows {
    if @obstacle_in(row) is some(reason) { fail Unwritable { row: index, reason } }
    @write_row(edit out, row, index == 0)
  }

  @protect_start(edit out)
  out
}

// Appends one row and its ending to `out`, or fails and leaves `out` as it was. If `out` is
// empty, the row is written as the first of an input. If `out` lacks its last ending, that's added
// first. Only the end of `out` is looked at, so one that's malformed isn't noticed.
pub fn Rows.append(self, edit out: Text, row: [Text]) fails Unwritable {
  claim never panics except ["deep recursion"]
  claim terminates
  claim if succeeds { out == @appended(old out, row) and row.size > 0 } else { out == old out }
  claim every table: RowTable {
    if @is_from(table) { succeeds == is_writable(table, row) }
  }

  claim every table: RowTable {
    if @is_from(table) and fails Unwritable(found) {
      found.row == 0 and is_first_obstacle(table, row, found.reason)
    }
  }

  if @obstacle_in(row) is some(reason) { fail Unwritable { row: 0, reason } }
  is_first = out.is_empty()
  if @lacks_ending(out) { out.add(@ending) }
  @write_row(edit out, row, is_first)
  if is_first { @protect_start(edit out) }
}

// Whether the text has a last row that another would run into.
fn Rows.lacks_ending(self, text: Str) -> Bool {
  @pass_byte_order_mark(text, 0) < text.size and not @endings.any(ending => text.ends_with(ending))
}

// Where quotes couldn't keep U+FEFF from byte 0, the reader is given another to skip.
fn Rows.protect_start(self, edit text: Text) {
  claim text == @as_input(old text)

  if @finds_byte_order_mark(text) { text.insert(0, byte_order_mark) }
}

fn Rows.obstacle_in(self, row: [Text]) -> Obstacle? {
  claim if result is none { row.size > 0 }
  claim every table: RowTable {
    if @is_from(table) { (result is none) == is_writable(table, row) }
  }

  claim every table: RowTable {
    if @is_from(table) and result is some(obstacle) { is_first_obstacle(table, row, obstacle) }
  }

  if row.is_empty() { return :no_fields }
  for index, field in row {
    if @escaper.first_forbidden(field) is some(found) { return :ruled_out(index, found) }
  }

  none
}

fn Rows.write_row(self, edit out: Text, row: [Text], is_first: Bool) {
  claim out == old out + @line_from(row, 0, is_first)

  for index, field in row {
    invariant out + @line_from(row, index, is_first) == old out + @line_from(row, 0, is_first)

    if @goes_bare(field, row.size, is_first and index == 0) {
      out.add(field)
    } else {
      @escaper.encode_into(edit out, field)
    }

    if index + 1 < row.size { out.push_char(@separator) } else { out.add(@ending) }
  }
}

// A row of one empty field is quoted, since many readers skip an empty line. So is the input's
// first field, if its first character would be skipped as a byte order mark.
fn Rows.goes_bare(self, field: Str, field_count: Size, is_first: Bool) -> Bool {
  claim result == @is_written_bare(field, field_count, is_first)

  @quoting == :when_needed
    and @opener is not none
    and not (field_count == 1 and field.is_empty())
    and not (is_first and @finds_byte_order_mark(field))
    and @needs_quotes.find_or_end(field, 0) == field.size
}
