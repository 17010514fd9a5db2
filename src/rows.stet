// Writes and reads rows of fields, from a table that says how they're quoted and kept apart.

import ./char_set { CharSet, char_at }
import ./escaper { EscapeTable, Escaper }
import ./fault { Fault }
import ./refusal { Refusal }
import ./row_failures { Obstacle, RowFault, Unwritable }

// A format for rows, as plain data. The separator and every character of every ending are called
// structural.
pub data RowTable {
  // It has to have both delimiters, or neither.
  fields: EscapeTable,
  separator: Char,
  // What's written after every row.
  ending: Text,
  // More endings, which are read but never written.
  other_endings: List<Text> = [],
  quoting: Quoting = :always,
}

// Which fields are written between delimiters. Both kinds are read alike.
pub type Quoting = always | when_needed

// The writer and reader for a table that has been checked.
pub type Rows {
  escaper: Escaper,
  separator: Char,
  ending: Text,
  // All that are read, including the one that's written.
  endings: List<Text>,
  quoting: Quoting,
  // The first character of the opening delimiter, if there are delimiters.
  opener: Char?,
  // The characters that a bare field can't hold.
  needs_quotes: CharSet,
}

pub fn Rows.new(table: RowTable) -> Rows fails Refusal {
  escaper = Escaper(table.fields)
  if table.fields.open.is_empty() != table.fields.close.is_empty() { fail :one_delimiter }

  endings = [table.ending] + table.other_endings
  check_endings(endings, table.separator)

  structural = [table.separator] + endings.flat_map(ending => ending.char_list())
  opener = char_at(table.fields.open, 0)
  var reserved = table.fields.escapes.map(escape => escape.char) + structural
  if opener is some(first) {
    if structural.has(first) { fail :structural_opening(first) }
    reserved.push(first)
    for next in [table.separator] + endings.filter_map(ending => char_at(ending, 0)) {
      if escaper.closing_runs_into(next) { fail :closing_runs_on(next) }
    }
  } else {
    for char in structural {
      if not escaper.escapes(char) { fail :unescaped_structural(char) }
      if escaper.begins_escape(char) { fail :structural_begins_escape(char) }
    }
  }

  Rows {
    escaper,
    separator: table.separator,
    ending: table.ending,
    endings,
    quoting: table.quoting,
    opener,
    needs_quotes: CharSet(reserved, table.fields.numeric?.ranges else []),
  }
}

fn check_endings(endings: [Text], separator: Char) fails Refusal {
  for ending in endings {
    if ending.is_empty() { fail :empty_ending }
    if ending.char_list().has(separator) { fail :separator_in_ending(ending) }
    if endings.first_where(other => other != ending and other.starts_with(ending)) is some(longer) {
      fail :ambiguous_endings(ending, longer)
    }
  }
}

// Returns the rows, each with its ending, or fails at the first that can't be written.
pub fn Rows.write(self, rows: [List<Text>]) -> Text fails Unwritable {
  var out = ""
  for index, row in rows {
    if @obstacle_in(row) is some(reason) { fail Unwritable { row: index, reason } }
    @write_row(edit out, row)
  }

  out
}

// Appends one row and its ending to `out`, or fails and leaves `out` as it was.
pub fn Rows.append(self, edit out: Text, row: [Text]) fails Unwritable {
  if @obstacle_in(row) is some(reason) { fail Unwritable { row: 0, reason } }
  @write_row(edit out, row)
}

fn Rows.obstacle_in(self, row: [Text]) -> Obstacle? {
  if row.is_empty() { return :no_fields }
  for index, field in row {
    if @escaper.first_forbidden(field) is some(found) { return :ruled_out(index, found) }
  }

  none
}

fn Rows.write_row(self, edit out: Text, row: [Text]) {
  for index, field in row {
    if index > 0 { out.push_char(@separator) }
    if @goes_bare(field, is_alone: row.size == 1) {
      out.add(field)
    } else {
      @escaper.encode_into(edit out, field)
    }
  }

  out.add(@ending)
}

// A row of one empty field is quoted, since many readers skip an empty line.
fn Rows.goes_bare(self, field: Str, is_alone: Bool) -> Bool {
  @quoting == :when_needed
    and @opener is not none
    and not (is_alone and field.is_empty())
    and @needs_quotes.find_or_end(field, 0) == field.size
}

// Returns all of the input's rows. The last ending may be missing.
pub fn Rows.read(self, input: Str) -> List<List<Text>> fails RowFault {
  var rows = List<List<Text>>(), at: Size = 0
  while at < input.size {
    (row, next) = @read_row(input, at, rows.size)
    rows.push(row)
    at = next
  }

  rows
}

// Reads the row that begins at byte `start`, and returns its fields and where the next row begins.
// At the end of the input there's no row.
pub fn Rows.read_at(self, input: Str, start: Size) -> (List<Text>, Size)? fails RowFault {
  require input.is_boundary(start)

  if start == input.size { none } else { @read_row(input, start, 0) }
}

fn Rows.read_row(self, input: Str, start: Size, index: Size) -> (List<Text>, Size) fails RowFault {
  require input.is_boundary(start)

  var fields = List<Text>(), at = start
  loop {
    decreases input.size - at
    invariant start <= at <= input.size and input.is_boundary(at)

    (field, stop) = @read_field(input, at) catch fault {
      fail RowFault { at: fault.at, reason: fault.reason, row: index, field: fields.size }
    }

    fields.push(field)
    if @pass_ending(input, stop) is some(next) { return (fields, next) }
    at = stop + @separator.utf8_size()
  }
}

// Returns a field and where it stops, which is at a separator, an ending or the end of the input.
fn Rows.read_field(self, input: Str, start: Size) -> (Text, Size) fails Fault {
  require input.is_boundary(start)

  claim if succeeds { start <= result.1 and @ends_field(input, result.1) }

  opener = @opener else return @read_escaped(input, start)
  if char_at(input, start) == opener {
    @read_quoted(input, start)
  } else {
    @read_bare(input, start)
  }
}

// Every structural character is escaped and begins no escape, so the content stops at the first
// that's outside one.
fn Rows.read_escaped(self, input: Str, start: Size) -> (Text, Size) fails Fault {
  require input.is_boundary(start)

  (text, stop) = @escaper.read_content(input, start)
  if not @ends_field(input, stop) { fail @escaper.fault_at(input, stop) }
  (text, stop)
}

fn Rows.read_quoted(self, input: Str, start: Size) -> (Text, Size) fails Fault {
  require input.is_boundary(start)

  (text, stop) = @escaper.decode_at(input, start)
  if not @ends_field(input, stop) { fail Fault { at: stop, reason: :trailing_text } }
  (text, stop)
}

fn Rows.read_bare(self, input: Str, start: Size) -> (Text, Size) fails Fault {
  require input.is_boundary(start)

  stop = @needs_quotes.find_or_end(input, start)
  if char_at(input, stop) is some(char) and not @ends_field(input, stop) {
    fail Fault { at: stop, reason: :unquoted(char) }
  }

  (input[start..stop], stop)
}

fn Rows.ends_field(self, input: Str, at: Size) -> Bool {
  require input.is_boundary(at)

  char_at(input, at) == @separator or @pass_ending(input, at) is not none
}

// If a row can end at `at`, returns where the next begins.
fn Rows.pass_ending(self, input: Str, at: Size) -> Size? {
  require input.is_boundary(at)

  if at == input.size { return at }
  at + (try @endings.first_where(ending => input[at..].starts_with(ending))).size
}
