// Writes and reads rows of fields, from a table that says how they're quoted and kept apart.

part rows/checking, rows/writing, rows/reading
part rules/rows
part proofs/rows
part proofs/written_rows
part proofs/byte_order_mark/rows
part proofs/appending/rows

import ./char_set { CharSet, char_at, char_in }
import ./escaper {
  EscapeTable, Escaper, body_is_content, content_ends_no_line, content_moves, content_stays,
  encoding_is_quotation, quotation_ends_no_line, quotation_moves, quotation_stays,
}
import ./fault { Fault }
import ./numeric { bytes_of }
import ./proofs/bytes { is_moved, max_size, parts_appear }
import ./refusal { Refusal }
import ./row_failures { Obstacle, RowFault, Unwritable }
import ./rules/restrictions { is_first_obstacle, is_writable }
import ./rules/tables {
  endings_of, follows_field, is_flaw_of_endings, is_flaw_of_rows, is_flaw_of_structure,
  is_structural, needs_quotes,
}

// A format for rows, as plain data. The separator and every character of every ending are called
// structural.
pub data RowTable {
  // It has to have both delimiters, or neither.
  fields: EscapeTable,
  separator: Char,
  // What's written after every row.
  ending: Text,
  // More endings, which are read but never written.
  other_endings: List<Text> = [],
  quoting: Quoting = :always,
  // Whether one U+FEFF at byte 0 of the input is skipped, as a spreadsheet may put one there.
  skips_byte_order_mark: Bool = false,
}

// Which fields are written between delimiters. Both kinds are read alike.
pub type Quoting = always | when_needed

// The writer and reader for a table that has been checked.
pub type Rows {
  escaper: Escaper,
  separator: Char,
  ending: Text,
  // All that are read, including the one that's written.
  endings: List<Text>,
  quoting: Quoting,
  skips_byte_order_mark: Bool,
  // The first character of the opening delimiter, if there are delimiters.
  opener: Char?,
  // The characters that a bare field can't hold.
  needs_quotes: CharSet,
}
  claim @opener == char_in(@escaper.open, 0)
  claim (@opener is none) == @escaper.open.is_empty()
    and (@opener is none) == @escaper.close.is_empty()
  claim if @opener is some(first) { @needs_quotes.has(first) }
  claim @endings.has(@ending) and are_distinct(@endings, @separator)
  claim @stops_any_field(@separator)
  claim every ending in @endings {
    char_in(ending, 0) is some(first) and @stops_any_field(first)
  }

// The reader skips this, and the writer has to know when it will.
const byte_order_mark = "\u{feff}"

// Returns where a row begins, if it's read from `at`.
fn Rows.pass_byte_order_mark(self, input: Str, at: Size) -> Size {
  require input.is_boundary(at)

  claim result == @row_start(input, at) and input.is_boundary(result)

  if at == 0 and @finds_byte_order_mark(input) { byte_order_mark.size } else { at }
}

// Whether the reader would skip the first character, if this text began its input.
fn Rows.finds_byte_order_mark(self, text: Str) -> Bool {
  claim result == @has_byte_order_mark(text)

  @skips_byte_order_mark and text.starts_with(byte_order_mark)
}
