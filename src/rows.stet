// Writes and reads rows of fields, from a table that says how they're quoted and kept apart.

part rules/rows
part proofs/rows
part proofs/written_rows
part proofs/moved_rows
part proofs/extended_rows

import ./char_set { CharSet, char_at, char_in }
import ./escaper {
  EscapeTable, Escaper, body_is_content, content_moves, content_stays, encoding_is_quotation,
  quotation_ends_no_line, quotation_moves, quotation_stays,
}
import ./fault { Fault }
import ./numeric { bytes_of }
import ./proofs/bytes { is_moved, parts_appear }
import ./refusal { Refusal }
import ./row_failures { Obstacle, RowFault, Unwritable }
import ./rules/restrictions { is_first_obstacle, is_writable }
import ./rules/tables {
  endings_of, follows_field, is_flaw_of_endings, is_flaw_of_rows, is_flaw_of_structure,
  is_structural, needs_quotes,
}

// A format for rows, as plain data. The separator and every character of every ending are called
// structural.
pub data RowTable {
  // It has to have both delimiters, or neither.
  fields: EscapeTable,
  separator: Char,
  // What's written after every row.
  ending: Text,
  // More endings, which are read but never written.
  other_endings: List<Text> = [],
  quoting: Quoting = :always,
  // Whether one U+FEFF at byte 0 of the input is skipped, as a spreadsheet may put one there.
  skips_byte_order_mark: Bool = false,
}

const byte_order_mark = "\u{feff}"

// Which fields are written between delimiters. Both kinds are read alike.
pub type Quoting = always | when_needed

// The writer and reader for a table that has been checked.
pub type Rows {
  escaper: Escaper,
  separator: Char,
  ending: Text,
  // All that are read, including the one that's written.
  endings: List<Text>,
  quoting: Quoting,
  skips_byte_order_mark: Bool,
  // The first character of the opening delimiter, if there are delimiters.
  opener: Char?,
  // The characters that a bare field can't hold.
  needs_quotes: CharSet,
}
  claim @opener == char_in(@escaper.open, 0)
  claim (@opener is none) == @escaper.open.is_empty()
    and (@opener is none) == @escaper.close.is_empty()
  claim if @opener is some(first) { @needs_quotes.has(first) }
  claim @endings.has(@ending) and are_distinct(@endings, @separator)
  claim @stops_any_field(@separator)
  claim every ending in @endings {
    char_in(ending, 0) is some(first) and @stops_any_field(first)
  }

pub fn Rows.new(table: RowTable) -> Rows fails Refusal {
  claim never panics except ["deep recursion"]
  claim terminates
  claim if succeeds { result.is_from(table) }
  claim if fails Refusal(refusal) { is_flaw_of_rows(table, refusal) }
  claim if succeeds {
    every refusal: Refusal { not is_flaw_of_rows(table, refusal) }
  }

  escaper = Escaper(table.fields)
  check_structure(table, escaper)
  Rows {
    escaper,
    separator: table.separator,
    ending: table.ending,
    endings: table.endings(),
    quoting: table.quoting,
    skips_byte_order_mark: table.skips_byte_order_mark,
    opener: char_at(table.fields.open, 0),
    needs_quotes: chars_needing_quotes(table),
  }
}

fn RowTable.endings(self) -> List<Text> {
  claim result == endings_of(self)

  [@ending] + @other_endings
}

fn RowTable.structural_chars(self) -> List<Char> {
  claim every char: Char { result.has(char) == is_structural(self, char) }
  claim every char: Char {
    if follows_field(self, char) { result.has(char) }
  }

  var chars: List<Char> = [@separator]
  for ending in @endings() { chars.append(ending.char_list()) }
  chars
}

fn chars_needing_quotes(table: RowTable) -> CharSet {
  claim every char: Char { result.has(char) == needs_quotes(table, char) }
  claim every char: Char {
    if follows_field(table, char) { result.has(char) }
  }

  var chars = table.fields.escapes.map(escape => escape.char) + table.structural_chars()
  if char_at(table.fields.open, 0) is some(opener) { chars.push(opener) }
  CharSet(chars, table.fields.numeric?.ranges else [])
}

// Refuses a table whose fields could be mistaken for what's between them, or could lose quotes that
// their format needs.
fn check_structure(table: RowTable, escaper: Escaper) fails Refusal {
  proved require escaper.is_from(table.fields)
  claim if fails Refusal(refusal) { is_flaw_of_structure(table, refusal) }
  claim if succeeds {
    every refusal: Refusal { not is_flaw_of_structure(table, refusal) }
  }

  claim if succeeds { are_distinct(endings_of(table), table.separator) }
  claim if succeeds { escaper.open.is_empty() == escaper.close.is_empty() }
  claim if succeeds {
    every char: Char {
      if follows_field(table, char) { stops_field(escaper, char) }
    }
  }

  if table.fields.open.is_empty() != table.fields.close.is_empty() { fail :one_delimiter }
  check_endings(table.endings(), table.separator)

  structural = table.structural_chars()
  if char_at(table.fields.open, 0) is some(opener) {
    if structural.has(opener) { fail :structural_opening(opener) }
    for next in structural {
      if table.may_follow_field(next) and escaper.closing_runs_into(next) {
        fail :closing_runs_on(next)
      }
    }
  } else {
    for char in structural {
      if not escaper.escapes(char) { fail :unescaped_structural(char) }
      if escaper.begins_escape(char) { fail :structural_begins_escape(char) }
    }
  }

  if table.fields.must_be_quoted and table.quoting == :when_needed { fail :bare_fields }
}

fn RowTable.may_follow_field(self, char: Char) -> Bool {
  claim result == follows_field(self, char)

  char == @separator or @endings().any(ending => char_at(ending, 0) == char)
}

fn check_endings(endings: [Text], separator: Char) fails Refusal {
  claim if fails Refusal(refusal) { is_flaw_of_endings(endings, separator, refusal) }
  claim if succeeds {
    every refusal: Refusal { not is_flaw_of_endings(endings, separator, refusal) }
  }

  claim if succeeds { are_distinct(endings, separator) }

  for ending in endings {
    if ending.is_empty() { fail :empty_ending }
    if ending.char_list().has(separator) { fail :separator_in_ending(ending) }
    if endings.first_where(other => other != ending and other.starts_with(ending)) is some(longer) {
      fail :ambiguous_endings(ending, longer)
    }
  }
}

// Returns the rows, each with its ending, or fails at the first that can't be written.
pub fn Rows.write(self, rows: [List<Text>]) -> Text fails Unwritable {
  claim never panics except ["deep recursion"]
  claim terminates
  claim if succeeds {
    result == @as_input(@lines_from(rows, 0)) and every row in rows { row.size > 0 }
  }

  claim every table: RowTable {
    if @is_from(table) {
      succeeds == every row in rows { is_writable(table, row) }
    }
  }

  claim every table: RowTable {
    if @is_from(table) and fails Unwritable(found) {
      found.row < rows.size
        and (every earlier in 0..found.row { is_writable(table, rows[earlier]) })
        and is_first_obstacle(table, rows[found.row], found.reason)
    }
  }

  var out = ""
  for index, row in rows {
    if @obstacle_in(row) is some(reason) { fail Unwritable { row: index, reason } }
    @write_row(edit out, row, index == 0)
  }

  @protect_start(edit out)
  out
}

// Appends one row and its ending to `out`, or fails and leaves `out` as it was. If `out` is
// empty, the row is written as the first of an input. If `out` lacks its last ending, that's added
// first. Only the end of `out` is looked at, so one that's malformed isn't noticed.
pub fn Rows.append(self, edit out: Text, row: [Text]) fails Unwritable {
  claim never panics except ["deep recursion"]
  claim terminates
  claim if succeeds { out == @appended(old out, row) and row.size > 0 } else { out == old out }
  claim every table: RowTable {
    if @is_from(table) { succeeds == is_writable(table, row) }
  }

  claim every table: RowTable {
    if @is_from(table) and fails Unwritable(found) {
      found.row == 0 and is_first_obstacle(table, row, found.reason)
    }
  }

  if @obstacle_in(row) is some(reason) { fail Unwritable { row: 0, reason } }
  is_first = out.is_empty()
  if @lacks_ending(out) { out.add(@ending) }
  @write_row(edit out, row, is_first)
  if is_first { @protect_start(edit out) }
}

// Whether the text has a last row that another would run into.
fn Rows.lacks_ending(self, text: Str) -> Bool {
  @pass_byte_order_mark(text, 0) < text.size and not @endings.any(ending => text.ends_with(ending))
}

// Where quotes couldn't keep U+FEFF from byte 0, the reader is given another to skip.
fn Rows.protect_start(self, edit text: Text) {
  claim text == @as_input(old text)

  if @finds_byte_order_mark(text) { text.insert(0, byte_order_mark) }
}

fn Rows.obstacle_in(self, row: [Text]) -> Obstacle? {
  claim if result is none { row.size > 0 }
  claim every table: RowTable {
    if @is_from(table) { (result is none) == is_writable(table, row) }
  }

  claim every table: RowTable {
    if @is_from(table) and result is some(obstacle) { is_first_obstacle(table, row, obstacle) }
  }

  if row.is_empty() { return :no_fields }
  for index, field in row {
    if @escaper.first_forbidden(field) is some(found) { return :ruled_out(index, found) }
  }

  none
}

fn Rows.write_row(self, edit out: Text, row: [Text], is_first: Bool) {
  claim out == old out + @line_from(row, 0, is_first)

  for index, field in row {
    invariant out + @line_from(row, index, is_first) == old out + @line_from(row, 0, is_first)

    if @goes_bare(field, row.size, is_first and index == 0) {
      out.add(field)
    } else {
      @escaper.encode_into(edit out, field)
    }

    if index + 1 < row.size { out.push_char(@separator) } else { out.add(@ending) }
  }
}

// A row of one empty field is quoted, since many readers skip an empty line. So is the input's
// first field, if its first character would be skipped as a byte order mark.
fn Rows.goes_bare(self, field: Str, field_count: Size, is_first: Bool) -> Bool {
  claim result == @is_written_bare(field, field_count, is_first)

  @quoting == :when_needed
    and @opener is not none
    and not (field_count == 1 and field.is_empty())
    and not (is_first and @finds_byte_order_mark(field))
    and @needs_quotes.find_or_end(field, 0) == field.size
}

// Returns all of the input's rows. The last ending may be missing.
pub fn Rows.read(self, input: Str) -> List<List<Text>> fails RowFault {
  spec first = @row_start(input, 0)

  claim never panics
  claim terminates
  claim if succeeds { @are_rows(input, first, input.size, result) }
  claim if fails RowFault(fault) {
    input.is_boundary(fault.at) and @is_first_fault(input, fault)
  }

  claim every whole: List<List<Text>> {
    if @are_rows(input, first, input.size, whole) { succeeds and result == whole }
  }

  var rows = List<List<Text>>(), at = @pass_byte_order_mark(input, 0)
  while at < input.size {
    decreases input.size - at
    invariant @are_rows(input, first, at, rows)  // Every row before `at` has been read.
    invariant every whole: List<List<Text>> {
      if @are_rows(input, first, input.size, whole) {
        rows.is_prefix_of(whole) and @are_rows(input, at, input.size, whole[rows.size..])
      }
    }

    (row, next) = @read_row(input, at, rows.size)
    proof one_more_row(self, input, first, at, next, rows, row)
    rows.push(row)
    at = next
  }

  rows
}

// Reads the row that begins at byte `start`, and returns its fields and where the next row begins.
// At the end of the input there's no row. A byte order mark is only skipped if `start` is 0.
pub fn Rows.read_at(self, input: Str, start: Size) -> (List<Text>, Size)? fails RowFault {
  require input.is_boundary(start)

  spec first = @row_start(input, start)

  claim never panics
  claim terminates
  claim (succeeds and result is none) == (first == input.size)
  claim if succeeds and result is some((row, end)) {
    first < end and input.is_boundary(end) and @is_row(input, first, end, row)
  }

  claim if fails RowFault(fault) {
    input.is_boundary(fault.at) and fault.row == 0 and @is_fault_of_row(input, first, fault)
  }

  claim every row: List<Text> {
    every end: Size {
      if first < input.size and @is_row(input, first, end, row) {
        succeeds and result is some(found) and found.0 == row and found.1 == end
      }
    }
  }

  at = @pass_byte_order_mark(input, start)
  if at == input.size { none } else { @read_row(input, at, 0) }
}

// Returns where a row begins, if it's read from `at`.
fn Rows.pass_byte_order_mark(self, input: Str, at: Size) -> Size {
  require input.is_boundary(at)

  claim result == @row_start(input, at) and input.is_boundary(result)

  if at == 0 and @finds_byte_order_mark(input) { byte_order_mark.size } else { at }
}

// Whether the reader would skip the first character, if this text began its input.
fn Rows.finds_byte_order_mark(self, text: Str) -> Bool {
  claim result == @has_byte_order_mark(text)

  @skips_byte_order_mark and text.starts_with(byte_order_mark)
}

fn Rows.read_row(self, input: Str, start: Size, index: Size) -> (List<Text>, Size) fails RowFault {
  require input.is_boundary(start)

  claim if succeeds {
    (start < result.1 or start == input.size)
      and result.1 <= input.size
      and input.is_boundary(result.1)
  }

  claim if succeeds { @is_row(input, start, result.1, result.0) }
  claim if fails RowFault(fault) {
    input.is_boundary(fault.at) and fault.row == index and @is_fault_of_row(input, start, fault)
  }

  claim every row: List<Text> {
    every end: Size {
      if @is_row(input, start, end, row) { succeeds and result.0 == row and result.1 == end }
    }
  }

  var fields = List<Text>(), at = start
  loop {
    decreases input.size - at
    invariant start <= at <= input.size and input.is_boundary(at)
    invariant @lead_up_to(input, start, at, fields)
    invariant every row: List<Text> {
      every end: Size {
        if @is_row(input, start, end, row) {
          fields.is_prefix_of(row) and @is_row(input, at, end, row[fields.size..])
        }
      }
    }

    (field, stop) = @read_field(input, at) catch fault {
      fail RowFault { at: fault.at, reason: fault.reason, row: index, field: fields.size }
    }

    spec count = fields.size
    fields.push(field)
    if @pass_ending(input, stop) is some(next) {
      proof fields_join(self, input, start, at, next, fields[..count], fields[count..])
      return (fields, next)
    }

    at = stop + @separator.utf8_size()
  }
}

// Returns a field and where it stops, which is at a separator, an ending or the end of the input.
fn Rows.read_field(self, input: Str, start: Size) -> (Text, Size) fails Fault {
  require input.is_boundary(start)

  claim if succeeds {
    start <= result.1 <= input.size and input.is_boundary(result.1)
  }

  claim if succeeds {
    @is_field_end(input, result.1) and @is_field(input, start, result.1, result.0)
  }

  claim if fails Fault(fault) {
    input.is_boundary(fault.at) and @is_fault_of_field(input, start, fault)
  }

  claim every text: Text {
    every stop: Size {
      if @is_field(input, start, stop, text) { succeeds and result.0 == text and result.1 == stop }
    }
  }

  prove every stop: Size {
    if @is_field_end(input, stop) { @stops_at(input, stop) }
  } by {
    field_end_stops(self, input, stop)
  }

  opener = @opener else return @read_escaped(input, start)
  if char_at(input, start) == opener {
    @read_quoted(input, start)
  } else {
    @read_bare(input, start)
  }
}

// Every structural character is escaped and begins no escape, so the content stops at the first
// that's outside one.
fn Rows.read_escaped(self, input: Str, start: Size) -> (Text, Size) fails Fault {
  require input.is_boundary(start)

  (text, stop) = @escaper.read_content(input, start)
  if not @ends_field(input, stop) { fail @escaper.fault_at(input, stop) }
  (text, stop)
}

fn Rows.read_quoted(self, input: Str, start: Size) -> (Text, Size) fails Fault {
  require input.is_boundary(start)

  (text, stop) = @escaper.decode_at(input, start)
  if not @ends_field(input, stop) { fail Fault { at: stop, reason: :trailing_text } }
  (text, stop)
}

fn Rows.read_bare(self, input: Str, start: Size) -> (Text, Size) fails Fault {
  require input.is_boundary(start)

  stop = @needs_quotes.find_or_end(input, start)
  if char_at(input, stop) is some(char) and not @ends_field(input, stop) {
    fail Fault { at: stop, reason: :unquoted(char) }
  }

  (input[start..stop], stop)
}

fn Rows.ends_field(self, input: Str, at: Size) -> Bool {
  require input.is_boundary(at)

  claim result == @is_field_end(input, at)

  char_at(input, at) == @separator or @pass_ending(input, at) is not none
}

// If a row can end at `at`, returns where the next begins.
fn Rows.pass_ending(self, input: Str, at: Size) -> Size? {
  require input.is_boundary(at)

  claim if result is some(end) {
    at <= end <= input.size and input.is_boundary(end) and (at < end or at == input.size)
  }

  claim if result is some(end) {
    @is_ending(input, at, end) and char_in(input, at) != @separator
  }

  claim every end: Size {
    if @is_ending(input, at, end) { result == end }
  }

  if at == input.size { return at }
  at + (try @endings.first_where(ending => input[at..].starts_with(ending))).size
}
