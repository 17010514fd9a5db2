// The package's promises, each stated of the real calls. This file is only here for its proofs.

import ./presets
import ./quoting { EscapeTable, Escaper, Fence, RowTable, Rows }
import ./src/escaper { byte_stays_out, plain_output_is_the_text }
import ./src/rows { appended_row_follows, line_is_row, lines_are_rows, rows_move }
import ./src/rules/tables { is_flaw_of_rows, runs_into_escape }

// Any text comes back from any table that was accepted.
pub proof fn escaper_round_trips(escaper: Escaper, text: Str) {
  claim escaper.decode(escaper.encode(text)) == text
}

// The decoder stops exactly where the encoder did, unless the next byte turns the closing delimiter
// into the start of an escape.
pub fn quotation_ends_where_written(escaper: Escaper, before: Str, text: Str, after: Str) -> Bool {
  claim never panics except ["deep recursion"]
  claim if after.is_empty() or escaper.may_precede(after[0]) { succeeds and result }

  var line: Text = before
  escaper.encode_into(edit line, text)
  end = line.size
  line.add(after)
  (decoded, decoded_end) = escaper.decode_at(line, before.size)
  decoded == text and decoded_end == end
}

// That exception is no wider than the table makes it.
pub proof fn only_an_escape_runs_on(escaper: Escaper, table: EscapeTable, next: u8) {
  require escaper.is_from(table)

  claim escaper.may_precede(next) == (table.close.size > 0 and not runs_into_escape(table, next))
}

// So anything may follow a JSON string.
pub fn json_ends_where_written(before: Str, text: Str, after: Str) -> Bool {
  claim succeeds and result

  quotation_ends_where_written(Escaper(presets.json), before, text, after)
}

// Anything but a quote may follow a CSV field.
pub fn csv_ends_where_written(before: Str, text: Str, after: Str) -> Bool {
  claim if after.get(0) != '"' { succeeds and result }

  quotation_ends_where_written(Escaper(presets.csv), before, text, after)
}

// Anything but a backslash may follow a word for the shell.
pub fn shell_ends_where_written(before: Str, text: Str, after: Str) -> Bool {
  claim if after.get(0) != '\\' { succeeds and result }

  quotation_ends_where_written(Escaper(presets.shell), before, text, after)
}

// Any text comes back from any fence that was accepted.
pub proof fn fence_round_trips(fence: Fence, text: Str) {
  claim fence.decode(fence.encode(text)) == text
}

// The decoder stops exactly where the encoder did, whatever is inside the fence or around it.
pub fn fence_ends_where_written(fence: Fence, before: Str, text: Str, after: Str) -> Bool {
  claim never panics
  claim succeeds and result

  var line: Text = before
  fence.encode_into(edit line, text)
  end = line.size
  line.add(after)
  fence.decode_at(line, before.size) == (text, end)
}

// Any rows that can be written come back, from any table that was accepted.
pub fn rows_round_trip(format: Rows, rows: [List<Text>]) -> Bool {
  claim never panics except ["deep recursion"]
  claim succeeds and result

  text = format.write(rows) catch _ { return true }
  proof lines_are_rows(format, text, format.row_start(text, 0), rows, 0)
  format.read(text) == rows
}

// From where an appended row begins, the reader finds that row and stops exactly where the writer
// did, whatever is in the row or around it.
pub fn row_ends_where_written(
  format: Rows,
  before: Str,
  start: Size,
  row: [Text],
  after: Str,
) -> Bool {
  proved require start == format.with_last_ending(before).size

  claim never panics except ["deep recursion"]
  claim succeeds and result

  var text: Text = before
  format.append(edit text, row) catch _ { return text == before }
  end = text.size
  text.add(after)
  proof line_is_row(format, text, format.row_start(text, start), row, 0, before.is_empty())
  format.read_at(text, start) is some((found, next)) and found == row and next == end
}

spec fn is_row_preset(table: RowTable) -> Bool {
  table == presets.csv_rows or table == presets.tsv_rows or table == presets.spreadsheet_tsv_rows
}

// The presets for rows are accepted, and carry any rows that have fields.
pub fn row_presets_carry_any_rows(table: RowTable, rows: [List<Text>]) -> Bool {
  proved require is_row_preset(table)

  claim if every row in rows { row.size > 0 } { succeeds and result }

  format = Rows(table)
  text = format.write(rows)
  proof lines_are_rows(format, text, format.row_start(text, 0), rows, 0)
  format.read(text) == rows
}

// With a preset for rows, a text that reads as some rows then reads as those and the appended one.
pub fn row_presets_keep_rows_apart(table: RowTable, before: Str, row: List<Text>) -> Bool {
  proved require is_row_preset(table)

  claim if row.size > 0 { succeeds and result }

  format = Rows(table)
  rows = format.read(before) catch _ { return true }
  var text: Text = before
  format.append(edit text, row)
  proof appended_row_follows(format, before, text, rows, row)
  expected = rows + [row]
  format.read(text) == expected
}

// A file gives the same rows with a byte order mark as without, or else it fails both ways. One
// that begins with U+FEFF has one already.
pub fn byte_order_mark_changes_no_rows(table: RowTable, file: Str) -> Bool {
  require table.skips_byte_order_mark, not file.starts_with("\u{feff}")

  claim never panics except ["deep recursion"]
  claim result

  format = Rows(table) catch _ { return true }
  with_bom = "\u{feff}" + file
  rows = format.read(file) catch _ {
    found = format.read(with_bom) catch _ { return true }
    proof rows_move(format, with_bom, file, 3, -3, found)
    return false
  }

  proof rows_move(format, file, with_bom, 0, 3, rows)
  (format.read(with_bom) == rows) catch _ { false }
}

// The rest are about the harm that the presets' restrictions are there to prevent. Each is in terms
// of the output, which is all that another program sees.

// A checked segment never leads to another path.
pub fn url_segment_stays_in_place(text: Str) -> Text {
  claim if succeeds { result != "" and result != "." and result != ".." }

  segment = Escaper(presets.url_segment)
  proof plain_output_is_the_text(segment, presets.url_segment, text, "")
  proof plain_output_is_the_text(segment, presets.url_segment, text, ".")
  proof plain_output_is_the_text(segment, presets.url_segment, text, "..")
  segment.encode_checked(text)
}

// A checked word has nothing for a shell to drop.
pub fn shell_word_has_no_nul(text: Str) -> Text {
  claim if succeeds { not result.bytes.has(0) }

  shell = Escaper(presets.shell)
  word = shell.encode_checked(text)
  proof byte_stays_out(shell, presets.shell, text, 0)
  word
}

// No rows of words have one outside quotes for a shell to run, whatever the rest of their table is.
pub fn shell_rows_have_no_bare_word(table: RowTable) -> Rows {
  claim if succeeds { result.encodes_every_field() }

  words = RowTable { ..table, fields: presets.shell }
  prove words.quoting == :always or is_flaw_of_rows(words, :bare_fields)
  Rows(words)
}

// A checked raw string has no CR for Rust to drop, and doesn't open with 256 marks.
pub fn rust_keeps_raw_string(text: Str) -> Text {
  claim if succeeds { not result.bytes.has('\r') }
  claim if succeeds { not appears_at(result, repeated_byte('#', 256), 1) }

  Fence(presets.rust_raw).encode_checked(text)
}

// A checked block has nothing for Markdown to replace, unless its language does.
pub fn markdown_keeps_block(language: Str, text: Str) -> Text {
  claim if succeeds { not result.bytes.has('\r') }
  claim if succeeds and not language.bytes.has(0) { not result.bytes.has(0) }

  Fence(presets.markdown_block(language)).encode_checked(text)
}

// Checked inline code stays on one line, and has nothing for Markdown to replace.
pub fn markdown_keeps_inline_code(text: Str) -> Text {
  claim if succeeds { not result.bytes.has('\n') and not result.bytes.has('\r') }
  claim if succeeds { not result.bytes.has(0) }

  Fence(presets.markdown_inline).encode_checked(text)
}
