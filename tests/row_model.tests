// A slow checker, writer and reader of rows, which work straight from a table.

import quoting { EscapeTable, Escaper, Fault, RowFault, RowTable }
import ./escape_model { first_pieces, has_first_digit, is_escaped, reason_for }
import ./helpers { Reading, bom }

fn endings_of(table: RowTable) -> List<Text> { [table.ending] + table.other_endings }

fn structural_chars(table: RowTable) -> List<Char> {
  "{table.separator}{endings_of(table).join("")}".char_list()
}

fn starts_an_escape(fields: EscapeTable, text: Str) -> Bool {
  (fields.escapes + fields.aliases).any(row => row.spelling.starts_with(text))
    or fields.numeric is some(form) and form.prefix.starts_with(text)
    or has_first_digit(fields, text)
}

// The escape table is taken to be a good one.
pub fn model_accepts(table: RowTable) -> Bool {
  fields = table.fields
  endings = endings_of(table)
  if (fields.open == "") != (fields.close == "") { return false }
  if fields.must_be_quoted and table.quoting == :when_needed { return false }
  for ending in endings {
    if ending == "" or ending.contains("{table.separator}") { return false }
    if endings.any(other => other.size > ending.size and other.starts_with(ending)) { return false }
  }

  if fields.open == "" {
    return structural_chars(table)
      .all(char => is_escaped(fields, char) and not starts_an_escape(fields, "{char}"))
  }

  followers = endings.map(ending => ending.char_list()[0]) + [table.separator]
  not structural_chars(table).any(char => fields.open.starts_with("{char}"))
    and not followers.any(char => starts_an_escape(fields, "{fields.close}{char}"))
}

fn needs_quotes(table: RowTable, char: Char) -> Bool {
  structural_chars(table).has(char)
    or is_escaped(table.fields, char)
    or table.fields.open.starts_with("{char}")
}

pub fn model_line(table: RowTable, escaper: Escaper, row: [Text], is_first: Bool) -> Text {
  may_be_bare = table.fields.open != "" and table.quoting == :when_needed and row != [""]
  var written = row.map(field => {
    is_bare = may_be_bare and not field.char_list().any(char => needs_quotes(table, char))
    if is_bare { field } else { escaper.encode(field) }
  })

  if is_first and is_skipped(table, row[0]) { written[0] = escaper.encode(row[0]) }
  written.join("{table.separator}") + table.ending
}

pub fn model_write(table: RowTable, rows: [List<Text>]) -> Text {
  escaper = Escaper(table.fields)
  var text = ""
  for row in rows { text.add(model_line(table, escaper, row, text == "")) }
  if is_skipped(table, text) { bom + text } else { text }
}

// All that comes before a row that's appended to this text.
pub fn model_lead_in(table: RowTable, text: Str) -> Text {
  if text == "" or text == bom and table.skips_byte_order_mark { return text }
  if endings_of(table).any(ending => text.ends_with(ending)) { text } else { text + table.ending }
}

// The text begins with a byte order mark that the table skips.
fn is_skipped(table: RowTable, text: Str) -> Bool {
  table.skips_byte_order_mark and text.starts_with(bom)
}

fn is_field_end(table: RowTable, rest: Str) -> Bool {
  rest == ""
    or rest.starts_with("{table.separator}")
    or endings_of(table).any(ending => rest.starts_with(ending))
}

// Takes a character or an escape at a time, until the field ends.
fn model_field(table: RowTable, input: Str, edit at: Int) -> Text fails Fault {
  fields = table.fields
  is_quoted = fields.open != "" and input[at..].starts_with("{fields.open.char_list()[0]}")
  if is_quoted { return model_quotation(table, input, edit at) }

  var text = ""
  while not is_field_end(table, input[at..]) {
    char = input[at..].char_list()[0]
    if fields.open != "" and needs_quotes(table, char) {
      fail Fault { at, reason: :unquoted(char) }
    }

    piece = first_pieces(fields, input[at..]).first()
      else fail Fault { at, reason: reason_for(fields, input[at..]) }

    text.push_char(piece.char)
    at += piece.size
  }

  text
}

fn model_quotation(table: RowTable, input: Str, edit at: Int) -> Text fails Fault {
  fields = table.fields
  for char in fields.open.chars {
    if not input[at..].starts_with("{char}") { fail Fault { at, reason: :not_opened } }
    at += char.utf8_size()
  }

  var text = ""
  while first_pieces(fields, input[at..]).first() is some(piece) {
    text.push_char(piece.char)
    at += piece.size
  }

  if not input[at..].starts_with(fields.close) or has_first_digit(fields, input[at..]) {
    fail Fault { at, reason: reason_for(fields, input[at..]) }
  }

  at += fields.close.size
  if not is_field_end(table, input[at..]) { fail Fault { at, reason: :trailing_text } }
  text
}

pub fn model_read(table: RowTable, input: Str) -> Reading {
  var rows = List<List<Text>>(), row = List<Text>(), at = 0
  if is_skipped(table, input) { at = 3 }
  while at < input.size or not row.is_empty() {
    field = model_field(table, input, edit at) catch fault {
      return :fault(RowFault {
        at: fault.at,
        reason: fault.reason,
        row: rows.size,
        field: row.size,
      })
    }

    row.push(field)
    if input[at..].starts_with("{table.separator}") {
      at += table.separator.utf8_size()
    } else {
      at += endings_of(table).first_where(ending => input[at..].starts_with(ending))?.size else 0
      rows.push(replace(edit row, []))
    }
  }

  :rows(rows)
}
