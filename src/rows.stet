// Writes and reads rows of fields, from a table that says how they're quoted and kept apart.

import ./char_set { CharSet, char_at }
import ./escaper { EscapeTable, Escaper }
import ./refusal { Refusal }
import ./row_failures { Obstacle, Unwritable }

// A format for rows, as plain data. The separator and every character of every ending are called
// structural.
pub data RowTable {
  // It has to have both delimiters, or neither.
  fields: EscapeTable,
  separator: Char,
  // What's written after every row.
  ending: Text,
  // More endings, which are read but never written.
  other_endings: List<Text> = [],
  quoting: Quoting = :always,
}

// Which fields are written between delimiters. Both kinds are read alike.
pub type Quoting = always | when_needed

// The writer and reader for a table that has been checked.
pub type Rows {
  escaper: Escaper,
  separator: Char,
  ending: Text,
  quoting: Quoting,
  // The first character of the opening delimiter, if there are delimiters.
  opener: Char?,
  // The characters that a bare field can't hold.
  needs_quotes: CharSet,
}

pub fn Rows.new(table: RowTable) -> Rows fails Refusal {
  escaper = Escaper(table.fields)
  if table.fields.open.is_empty() != table.fields.close.is_empty() { fail :one_delimiter }

  endings = [table.ending] + table.other_endings
  check_endings(endings, table.separator)

  structural = [table.separator] + endings.flat_map(ending => ending.char_list())
  opener = char_at(table.fields.open, 0)
  var reserved = table.fields.escapes.map(escape => escape.char) + structural
  if opener is some(first) {
    if structural.has(first) { fail :structural_opening(first) }
    reserved.push(first)
    for next in [table.separator] + endings.filter_map(ending => char_at(ending, 0)) {
      if escaper.closing_runs_into(next) { fail :closing_runs_on(next) }
    }
  } else {
    for char in structural {
      if not escaper.escapes(char) { fail :unescaped_structural(char) }
      if escaper.begins_escape(char) { fail :structural_begins_escape(char) }
    }
  }

  Rows {
    escaper,
    separator: table.separator,
    ending: table.ending,
    quoting: table.quoting,
    opener,
    needs_quotes: CharSet(reserved, table.fields.numeric?.ranges else []),
  }
}

fn check_endings(endings: [Text], separator: Char) fails Refusal {
  for ending in endings {
    if ending.is_empty() { fail :empty_ending }
    if ending.char_list().has(separator) { fail :separator_in_ending(ending) }
    if endings.first_where(other => other != ending and other.starts_with(ending)) is some(longer) {
      fail :ambiguous_endings(ending, longer)
    }
  }
}

// Returns the rows, each with its ending, or fails at the first that can't be written.
pub fn Rows.write(self, rows: [List<Text>]) -> Text fails Unwritable {
  var out = ""
  for index, row in rows {
    if @obstacle_in(row) is some(reason) { fail Unwritable { row: index, reason } }
    @write_row(edit out, row)
  }

  out
}

// Appends one row and its ending to `out`, or fails and leaves `out` as it was.
pub fn Rows.append(self, edit out: Text, row: [Text]) fails Unwritable {
  if @obstacle_in(row) is some(reason) { fail Unwritable { row: 0, reason } }
  @write_row(edit out, row)
}

fn Rows.obstacle_in(self, row: [Text]) -> Obstacle? {
  if row.is_empty() { return :no_fields }
  for index, field in row {
    if @escaper.first_forbidden(field) is some(found) { return :ruled_out(index, found) }
  }

  none
}

fn Rows.write_row(self, edit out: Text, row: [Text]) {
  for index, field in row {
    if index > 0 { out.push_char(@separator) }
    if @goes_bare(field, is_alone: row.size == 1) {
      out.add(field)
    } else {
      @escaper.encode_into(edit out, field)
    }
  }

  out.add(@ending)
}

// A row of one empty field is quoted, since many readers skip an empty line.
fn Rows.goes_bare(self, field: Str, is_alone: Bool) -> Bool {
  @quoting == :when_needed
    and @opener is not none
    and not (is_alone and field.is_empty())
    and @needs_quotes.find_or_end(field, 0) == field.size
}
